// Which dispute a volunteer is given, and when a silent juror's seat goes back in the queue.
import ./dispute { Dispute }
import ./history { Trades }
import ./state { State }
import ./terms { Refusal, Side }

// Returns the id of the dispute that's waiting for this member's vote.
pub fn awaiting_vote(state: State, member: Str) -> Text? {
  (id, _) = try state.disputes.find(it => it.awaited, member)
  id
}

// Seats the member on the oldest dispute that they may judge, and returns its id. They can't pick a
// case, and one who already owes a vote gets that same case again.
pub fn volunteer(edit state: State, member: Str, now: Moment) -> Text? {
  if awaiting_vote(state, member) is some(held) {
    catch_up(edit state, held, now)  // The seat may have run out just now.
    if awaiting_vote(state, member) is not none { return held }
  }

  side = history.experience(state.trades, member).side() else fail Refusal.inexperienced
  id = try oldest_for(state, member, side)
  _ = state.disputes.update(id, dispute => dispute.seat(member, side, now))
  id
}

fn oldest_for(state: State, member: Str, side: Side) -> Text? {
  claim if result is some(id) {
    state.disputes.row(id) is some(dispute) and may_judge(state.trades, dispute, member, side)
  }

  for row in state.disputes.all_with_key(it => it.vacancy, side.name) {
    if may_judge(state.trades, row.value(), member, side) { return row.key() }
  }

  none
}

fn may_judge(trades: Trades, dispute: Dispute, member: Str, side: Side) -> Bool {
  dispute.can_seat(member, side)
    and not history.are_closely_linked(trades, member, dispute.trade.buyer)
    and not history.are_closely_linked(trades, member, dispute.trade.seller)
}

pub fn catch_up(edit state: State, id: Str, now: Moment) {
  _ = state.disputes.update(id, dispute => dispute.catch_up(now))
}
