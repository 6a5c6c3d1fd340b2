// The marketplace's changes to its trades and keys, and what each does to the disputes that are
// open.
import ./dispute { Dispute }
import ./history { Trade }
import ./state { State }
import ./terms { Cents }

// Saves a new trade. If either of its members is judging the other, they lose that seat and vote.
pub fn add_trade(edit state: State, id: Str, trade: Trade) {
  state.trades.insert(id, trade)
  stop_judging(edit state, trade.buyer, trade.seller)
  stop_judging(edit state, trade.seller, trade.buyer)
}

fn stop_judging(edit state: State, juror: Str, party: Str) {
  claim every id: Text {
    state.changed_as(old state, id, (earlier, later) => {
      later == earlier
        or (earlier.trade.side_of(party) is not none
          and earlier.stage is not :settled(_)
          and dispute.has_struck(earlier, later, juror)
          and later.offers == earlier.offers)
    })
  }

  claim every id: Text { not is_judging(state, id, juror, party) }

  ids = state.disputes.all_with_key(it => it.judging, (juror, party)).keys()
  take_away(edit state, ids, juror, :seat)
}

spec fn is_judging(state: State, id: Str, juror: Str, party: Str) -> Bool {
  state.disputes.row(id) is some(dispute)
    and dispute.gives_say(juror)
    and dispute.trade.side_of(party) is not none
}

// Gives a trade that has been reported, and any dispute about it, that price.
pub fn correct_price(edit state: State, id: Str, price: Cents) {
  spec was = (old state).trades.row(id)

  claim if fails or was?.price == price { identical(state, old state) }
  claim if succeeds and was is some(earlier) { state.trades.row(id) == Trade { ..earlier, price } }
  claim state.trades.differs_only_at(old state.trades, id) and identical(state.keys, old state.keys)

  // Only its own dispute can refuse it.
  claim if fails {
    any other: Text {
      state.disputes.row(other) is some(own) and own.trade_id == id and not own.may_cost(price)
    }
  }

  claim if succeeds and was?.price != price {
    every other: Text {
      state.changed_as(old state, other, (earlier, later) => {
        if earlier.trade_id == id {
          earlier.may_cost(price) and dispute.has_new_price(earlier, later, price)
        } else {
          later == earlier
        }
      })
    }
  }

  trade = state.trades.get(id) else panic("the trade was found first")
  if trade.price == price { return }

  if state.disputes.find(it => it.trade, id) is some((dispute_id, _)) {
    _ = state.disputes.update(dispute_id, dispute => dispute.correct_price(price))
  }

  state.trades.put(id, Trade { ..trade, price })
}

// Ends the member's key. They lose every seat and vote that they have on an undecided panel, and
// their offers are withdrawn, since a thief may have made them.
pub fn end_key(edit state: State, member: Str) {
  claim identical(state.trades, old state.trades) and not state.keys.has(member)
  claim state.keys.differs_only_at(old state.keys, member)
  claim every id: Text {
    state.changed_as(old state, id, (earlier, later) => {
      has_lost_say(earlier, later, member) and dispute.has_dropped_offer(earlier, later, member)
    })
  }

  state.keys.remove(member)

  sitting_on = state.disputes.all_with_key(it => it.sitting, member).keys()
  take_away(edit state, sitting_on, member, :seat)

  offering_on = state.disputes.all_with_key(it => it.offering, member).keys()
  take_away(edit state, offering_on, member, :offer)
}

// What a member can hold in a dispute. A seat includes its vote.
type Holding = seat | offer

fn take_away(edit state: State, ids: [Text], member: Str, holding: Holding) {
  claim every id: Text {
    state.changed_as(old state, id, (earlier, later) => {
      if ids.has(id) { has_lost(earlier, later, member, holding) } else { later == earlier }
    })
  }

  for done, id in ids {
    invariant every other: Text {
      state.changed_as(old state, other, (earlier, later) => {
        if ids[..done].has(other) {
          has_lost(earlier, later, member, holding)
        } else {
          later == earlier
        }
      })
    }

    _ = state.disputes.update(id, dispute => match holding {
      :seat => dispute.strike(member)
      :offer => dispute.drop_offer(member)
    })
  }
}

// Whether the member has lost any such holding in the dispute, and nothing else has changed.
spec fn has_lost(earlier: Dispute, later: Dispute, member: Str, holding: Holding) -> Bool {
  match holding {
    :seat => has_lost_say(earlier, later, member) and later.offers == earlier.offers
    :offer =>
      dispute.has_dropped_offer(earlier, later, member) and dispute.differ_in_offers(earlier, later)
  }
}

spec fn has_lost_say(earlier: Dispute, later: Dispute, member: Str) -> Bool {
  not later.gives_say(member)
    and (dispute.differ_in_offers(earlier, later)
      or (earlier.panel.award is none
        and earlier.stage is not :settled(_)
        and dispute.has_struck(earlier, later, member)))
}
