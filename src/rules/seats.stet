// The rules on who may sit on a dispute.
part of state

fn new_juror_is_a_stranger(before: State, after: State, edit tx: Tx) {
  holds = all_new_seats(before, after, (dispute, seat) => {
    not has_traded_with_party(after.trades, seat.juror, dispute)
  })

  is_kept = tx.keeps_rule("nobody is seated to judge a party they have traded with", holds)
  proved require is_kept
}

// Finding partners in common is slow, so this rule is only proved, and not run again.
spec fn seats_nobody_close(before: State, after: State) -> Bool {
  every id: Text {
    if after.disputes.row(id) is some(now) {
      every seat in now.panel.seats {
        (before.disputes.row(id) is some(earlier) and earlier.has_seated(seat.juror))
          or (not history.is_close(after.trades, seat.juror, now.trade.buyer)
            and not history.is_close(after.trades, seat.juror, now.trade.seller))
      }
    }
  }
}

fn new_seat_is_its_callers(before: State, after: State, edit tx: Tx) {
  holds = all_new_seats(before, after, (_, seat) => {
    is_made_by(tx, seat.juror)
      and seat.status is :due_by(_)
      and seat.side == history.experience(after.trades, seat.juror).side
  })

  is_kept = tx.keeps_rule("a new seat is its caller's, unused, and on their own side", holds)
  proved require is_kept
}

// This says what the test of a juror's side is for, in terms of the stored trades alone.
spec fn seats_nobody_inexperienced(before: State, after: State) -> Bool {
  every id: Text {
    if after.disputes.row(id) is some(now) {
      every seat in now.panel.seats {
        (before.disputes.row(id) is some(earlier) and earlier.has_seated(seat.juror))
          or history.has_three_paid_partners(after.trades, seat.juror, seat.side)
      }
    }
  }
}

// Tests each seat whose juror hadn't sat on that dispute before.
inline fn all_new_seats(before: State, after: State, rule: fn(Dispute, Seat) -> Bool) -> Bool {
  all_saved_disputes(before, after, (was, dispute) => {
    dispute.panel.seats.all(seat => {
      (was is some(earlier) and earlier.has_seated(seat.juror)) or rule(dispute, seat)
    })
  })
}

fn trade_with_a_party_ends_judging(before: State, after: State, edit tx: Tx) {
  holds = after.trades.all_changes(before.trades, (_, _, now) => {
    trade = now else return true
    after.disputes.count_by(it => it.judging, (trade.buyer, trade.seller)) == 0
      and after.disputes.count_by(it => it.judging, (trade.seller, trade.buyer)) == 0
  })

  tx.guard_rule("a juror who trades with a party stops judging them", holds)
}

// What's true of every stored dispute, including those that a change doesn't touch.
pub spec fn State.is_valid(self) -> Bool {
  every id: Text {
    if @disputes.row(id) is some(dispute) { has_only_strangers(@trades, dispute) }
  }
}

// Nobody has a say in an award that's still to be made if they have traded with a party.
spec fn has_only_strangers(trades: Trades, dispute: Dispute) -> Bool {
  every juror: Text {
    if dispute.gives_say(juror) {
      not history.are_partners(trades, juror, dispute.trade.buyer)
        and not history.are_partners(trades, juror, dispute.trade.seller)
    }
  }
}

fn ended_key_ends_judging(before: State, after: State, edit tx: Tx) {
  holds = after.keys.all_changes(before.keys, (member, _, now) => {
    now is not none or after.disputes.count_by(it => it.sitting, member) == 0
  })

  tx.guard_rule("a member whose key is ended stops judging", holds)
}

// The change that ends a key makes no award with that member's vote, and leaves them no say in one.
spec fn ended_keys_have_no_say(before: State, after: State) -> Bool {
  every member: Text {
    every id: Text {
      if before.keys.has(member)
          and not after.keys.has(member)
          and after.disputes.row(id) is some(now) {
        not now.gives_say(member)
          and (now.panel.award is none or before.disputes.row(id)?.panel == now.panel)
      }
    }
  }
}

// A Dispute can't list a juror twice, so with this nobody sits twice.
fn dispute_remembers_its_jurors(before: State, after: State, edit tx: Tx) {
  holds = after.disputes.all_changes(before.disputes, (_, was, now) => {
    earlier = was else return true
    later = now else return false
    earlier.panel.seats.all(seat => later.has_seated(seat.juror))
      and (earlier.appeal is none or later.appeal == earlier.appeal)
  })

  is_kept = tx.keeps_rule("a dispute remembers everyone who has sat on it", holds)
  proved require is_kept
}
