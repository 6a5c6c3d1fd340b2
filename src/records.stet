// The marketplace's changes to its trades and keys, and what each does to the disputes that are
// open.
import ./dispute { Dispute }
import ./history { Trade }
import ./state { State }
import ./terms { Cents }

// Saves a new trade. If either of its members is judging the other, they lose that seat and vote.
pub fn add_trade(edit state: State, id: Str, trade: Trade) {
  state.trades.insert(id, trade)
  strike(edit state, trade.buyer, trade.seller)
  strike(edit state, trade.seller, trade.buyer)
}

fn strike(edit state: State, juror: Str, party: Str) {
  claim every id: Text {
    is_at_most_struck((old state).disputes.row(id), state.disputes.row(id), juror, party)
  }

  claim every id: Text { not is_judging(state, id, juror, party) }

  ids = state.disputes.all_with_key(it => it.judging, (juror, party)).keys()
  for done, id in ids {
    invariant every other: Text {
      if is_judging(state, other, juror, party) { ids[done..].has(other) }
    }

    invariant every other: Text {
      is_at_most_struck((old state).disputes.row(other), state.disputes.row(other), juror, party)
    }

    _ = state.disputes.update(id, dispute => dispute.strike(juror))
  }
}

// Gives a trade that has been reported, and any dispute about it, that price.
pub fn correct_price(edit state: State, id: Str, price: Cents) {
  spec was = (old state).trades.row(id)

  claim if fails or was?.price == price { identical(state, old state) }
  claim if succeeds and was is some(earlier) { state.trades.row(id) == Trade { ..earlier, price } }
  claim state.trades.differs_only_at(old state.trades, id) and identical(state.keys, old state.keys)

  // Only its own dispute can refuse it.
  claim if fails {
    any other: Text {
      state.disputes.row(other) is some(own) and own.trade_id == id and not own.may_cost(price)
    }
  }

  claim if succeeds and was?.price != price {
    every other: Text {
      match ((old state).disputes.row(other), state.disputes.row(other)) {
        (some(earlier), some(later)) => if earlier.trade_id == id {
          earlier.may_cost(price) and dispute.has_new_price(earlier, later, price)
        } else {
          later == earlier
        }
        (none, none) => true
        else => false
      }
    }
  }

  trade = state.trades.get(id) else panic("the trade was found first")
  if trade.price == price { return }

  if state.disputes.find(it => it.trade, id) is some((dispute_id, _)) {
    _ = state.disputes.update(dispute_id, dispute => dispute.correct_price(price))
  }

  state.trades.put(id, Trade { ..trade, price })
}

// Ends the member's key. They lose every seat and vote that they have on an undecided panel, and
// their offers are withdrawn, since a thief may have made them.
pub fn end_key(edit state: State, member: Str) {
  claim identical(state.trades, old state.trades) and not state.keys.has(member)
  claim state.keys.differs_only_at(old state.keys, member)
  claim every id: Text {
    is_key_ended((old state).disputes.row(id), state.disputes.row(id), member)
  }

  state.keys.remove(member)
  unseat(edit state, member)
  drop_offers(edit state, member)
}

fn unseat(edit state: State, member: Str) {
  claim every id: Text {
    is_unseated((old state).disputes.row(id), state.disputes.row(id), member)
  }

  ids = state.disputes.all_with_key(it => it.sitting, member).keys()
  for done, id in ids {
    invariant every other: Text {
      is_unseated((old state).disputes.row(other), state.disputes.row(other), member)
        or (ids[done..].has(other) and state.disputes.row(other) == (old state).disputes.row(other))
    }

    _ = state.disputes.update(id, dispute => dispute.strike(member))
  }
}

fn drop_offers(edit state: State, member: Str) {
  claim every id: Text {
    is_withdrawn((old state).disputes.row(id), state.disputes.row(id), member)
  }

  ids = state.disputes.all_with_key(it => it.offering, member).keys()
  for done, id in ids {
    invariant every other: Text {
      is_withdrawn((old state).disputes.row(other), state.disputes.row(other), member)
        or (ids[done..].has(other) and state.disputes.row(other) == (old state).disputes.row(other))
    }

    _ = state.disputes.update(id, dispute => dispute.drop_offer(member))
  }
}

// Whether the member has lost any say or offer that they had in the dispute, and nothing else has
// changed.
spec fn is_key_ended(was: Dispute?, now: Dispute?, member: Str) -> Bool {
  match (was, now) {
    (some(earlier), some(later)) =>
      has_lost_say(earlier, later, member) and dispute.has_dropped_offer(earlier, later, member)
    (none, none) => true
    else => false
  }
}

spec fn has_lost_say(earlier: Dispute, later: Dispute, member: Str) -> Bool {
  not later.gives_say(member)
    and (dispute.differ_in_offers(earlier, later)
      or (earlier.panel.award is none
        and earlier.stage is not :settled(_)
        and dispute.has_struck(earlier, later, member)))
}

spec fn is_unseated(was: Dispute?, now: Dispute?, member: Str) -> Bool {
  match (was, now) {
    (some(earlier), some(later)) =>
      has_lost_say(earlier, later, member) and later.offers == earlier.offers
    (none, none) => true
    else => false
  }
}

spec fn is_withdrawn(was: Dispute?, now: Dispute?, member: Str) -> Bool {
  match (was, now) {
    (some(earlier), some(later)) =>
      dispute.has_dropped_offer(earlier, later, member) and dispute.differ_in_offers(earlier, later)
    (none, none) => true
    else => false
  }
}

spec fn is_at_most_struck(was: Dispute?, now: Dispute?, juror: Str, party: Str) -> Bool {
  match (was, now) {
    (some(earlier), some(later)) => later == earlier
      or (earlier.trade.side_of(party) is not none
        and earlier.stage is not :settled(_)
        and dispute.has_struck(earlier, later, juror)
        and later.offers == earlier.offers)
    (none, none) => true
    else => false
  }
}

spec fn is_judging(state: State, id: Str, juror: Str, party: Str) -> Bool {
  state.disputes.row(id) is some(dispute)
    and dispute.gives_say(juror)
    and dispute.trade.side_of(party) is not none
}
