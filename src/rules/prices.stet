// The rules on trades and their prices.
part of state

fn trade_only_changes_in_price(before: State, after: State, edit tx: Tx) {
  holds = after.trades.all_changes(before.trades, (_, was, now) => {
    earlier = was else return true
    later = now else return false
    tx.role == marketplace_role and later == Trade { ..earlier, price: later.price }
  })

  is_kept = tx.keeps_rule("a trade only changes in its price, by the marketplace", holds)
  proved require is_kept
}

fn dispute_follows_its_trade(before: State, after: State, edit tx: Tx) {
  holds = all_saved_disputes(before, after, (was, dispute) => {
    earlier = was else return after.trades.get(dispute.trade_id) == dispute.trade
    price = dispute.trade.price
    dispute.trade_id == earlier.trade_id
      and dispute.trade == Trade { ..earlier.trade, price }
      and (price == earlier.trade.price or after.trades.get(dispute.trade_id)?.price == price)
  })

  is_kept = tx.keeps_rule("a dispute has its trade's parties and price", holds)
  proved require is_kept
}

fn correction_reaches_its_dispute(before: State, after: State, edit tx: Tx) {
  holds = after.trades.all_changes(before.trades, (id, was, now) => {
    if was is none { return true }
    (_, dispute) = after.disputes.find(it => it.trade, id) else return true
    now == dispute.trade
  })

  tx.guard_rule("a trade's price is corrected in its dispute too", holds)
}

// Each dispute has its trade as that is now, so no correction misses one.
spec fn State.prices_agree(self) -> Bool {
  every id: Text {
    if @disputes.row(id) is some(dispute) { @trades.row(dispute.trade_id) == dispute.trade }
  }
}

// A juror is shown the price when they're seated, and may never look again.
fn new_price_clears_the_panel(before: State, after: State, edit tx: Tx) {
  holds = all_edited_disputes(before, after, (earlier, later) => {
    later.trade.price == earlier.trade.price
      or (later.panel.award is none
        and later.panel.seats.all(seat => seat.status is :expired | :struck))
  })

  is_kept = tx.keeps_rule("a new price leaves no seat, vote or award", holds)
  proved require is_kept
}
