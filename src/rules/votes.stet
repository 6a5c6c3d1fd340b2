// The rule on what may become of a seat once it's given.
part of state

fn seat_only_changes_fairly(before: State, after: State, edit tx: Tx) {
  holds = all_edited_disputes(before, after, (earlier, later) => {
    is_fair_to_seats(before, after, earlier, later, tx)
  })

  is_kept = tx.keeps_rule(
    "only its juror's vote, its deadline, a trade, an ended key or a new price changes a seat",
    holds,
  )
  proved require is_kept
}

fn is_fair_to_seats(before: State, after: State, earlier: Dispute, later: Dispute, tx: Tx) -> Bool {
  // An appeal moves the panel that was sitting.
  seats = if earlier.appeal is none and later.appeal is some(appeal) {
    appeal.first_panel.seats
  } else {
    later.panel.seats
  }

  has_new_price = later.trade.price != earlier.trade.price
  seats.size >= earlier.panel.seats.size and every at, was in earlier.panel.seats {
    is_fair_to_seat(before, after, earlier, was, seats[at], tx)
      or (has_new_price and seats[at] == Seat { ..was, status: :struck })
  }
}

fn is_fair_to_seat(
  before: State,
  after: State,
  dispute: Dispute,
  was: Seat,
  now: Seat,
  tx: Tx,
) -> Bool {
  if now.juror != was.juror or now.side != was.side { return false }
  if now.status == was.status { return true }

  match now.status {
    :voted(vote) => was.status is :due_by(due)
      and tx.now < due
      and is_made_by(tx, was.juror)
      and vote.refund <= dispute.trade.price
    :expired => was.status is :due_by(due) and due <= tx.now
    :struck => has_traded_with_party(after.trades, was.juror, dispute)
      or ends_key(before, after, was.juror, tx)
    :due_by(_) => false
  }
}

// A vote is only above the price if it was already, as an earlier build could leave it.
spec fn puts_no_vote_above_price(before: State, after: State) -> Bool {
  every id: Text {
    if after.disputes.row(id) is some(now) {
      every seat in now.panel.seats {
        if seat.status is :voted(vote) and vote.refund > now.trade.price {
          before.disputes.row(id) is some(earlier)
            and earlier.trade.price == now.trade.price
            and earlier.panel.seats.has(seat)
        }
      }
    }
  }
}
