// Which dispute a volunteer is given, and when a juror's seat goes back in the queue.
import ./dispute { Dispute }
import ./history { Trades }
import ./panel { Seat }
import ./state { State }
import ./terms { Refusal, Side }

// Returns the id of the dispute that's waiting for this member's vote.
pub fn awaiting_vote(state: State, member: Str) -> Text? {
  (id, _) = try state.disputes.find(it => it.awaited, member)
  id
}

// Every dispute's id sorts after this.
const front = ""

// What's found for a volunteer before the change that seats them. Finding a case can mean comparing
// many long histories, which is too slow for a change.
pub type Lead = owes_vote | case(Text) | no_case

// Where in the queue to go on from, if the seat that the lead was about has gone.
fn Lead.start(self) -> Str {
  if self is :case(id) { id } else { front }
}

// A member who owes a vote is spared the search.
pub fn first_lead(state: State, member: Str) -> Lead {
  claim if succeeds {
    if awaiting_vote(state, member) is none {
      is_oldest_case(state, member, front, result)
    } else {
      result is :owes_vote
    }
  }

  if awaiting_vote(state, member) is not none { return :owes_vote }
  search(state, member, front)
}

// This goes on from the case that was lost, so that a slow search isn't beaten to every case in
// turn.
pub fn next_lead(state: State, member: Str, lost: Lead) -> Lead {
  claim if succeeds { is_oldest_case(state, member, lost.start(), result) }

  search(state, member, lost.start())
}

fn search(state: State, member: Str, start: Str) -> Lead {
  spec own_side = history.experience(state.trades, member).side

  claim succeeds == (own_side is not none)
  claim if succeeds { is_oldest_case(state, member, start, result) }

  :case(oldest_for(state, member, side_of(state, member), start) else return :no_case)
}

// Whether the lead is the oldest dispute from `start` on that the member may judge, or rightly says
// that there's none.
spec fn is_oldest_case(state: State, member: Str, start: Str, lead: Lead) -> Bool {
  history.experience(state.trades, member).side is some(own) and match lead {
    :case(id) => is_oldest_for(state, id, member, own, start)
    :no_case => has_none_for(state, member, own, start)
    :owes_vote => false
  }
}

fn side_of(state: State, member: Str) -> Side {
  history.experience(state.trades, member).side else fail Refusal.inexperienced
}

// What came of asking for a seat. A Text is the dispute's id.
pub type Seating = seated(Text) | already_seated(Text) | no_case | needs_search

// Seats the member on the first dispute from the lead's on that they may judge, which is usually
// the lead's own. One who owes a vote gets that same case again.
pub fn volunteer(edit state: State, member: Str, lead: Lead, now: Moment) -> Seating {
  spec side = history.experience((old state).trades, member).side
  spec held = awaiting_vote(old state, member)

  // No experienced member is turned away while they may judge a dispute from there on.
  claim if side is some(own) {
    succeeds
      and if result is :no_case and lead is not :no_case {
        has_none_for(state, member, own, lead.start())
      }
  }

  // They only have to search again if what they found is no longer open to them.
  claim if succeeds and result is :needs_search and side is some(own) {
    lead is not :no_case and not is_open_to(state, lead.start(), member, own)
  }

  claim if succeeds and result is :already_seated(id) { held == id }

  // Unless they owe a vote, they're seated on the first such dispute, and on none before it.
  claim if succeeds and held is none and result is :seated(id) {
    side is some(own)
      and lead is not :no_case
      and is_oldest_for(old state, id, member, own, lead.start())
      and state.disputes.row(id)?.panel.seats.last()
        == Seat { juror: member, side: own, status: :due_by(now + 24h) }
  }

  claim before seat_on_oldest(_, _, start, _) { lead is not :no_case and start == lead.start() }

  // However long the queue is, they're only compared with the two parties of one dispute.
  claim history.are_closely_linked.calls.size <= 2

  claim if (old state).is_valid() { state.is_valid() }

  // This is all that it changes, which the proofs of `State.rules` rely on.
  claim identical(state.trades, old state.trades) and identical(state.keys, old state.keys)
  claim every id: Text {
    state.changed_as(old state, id, (earlier, later) => {
      has_only_aged(earlier, later, now)
        and every at in earlier.panel.seats.size..later.panel.seats.size {
          is_fair_seat(state.trades, earlier, later.panel.seats[at], member)
        }
    })
  }

  if awaiting_vote(state, member) is some(id) {
    catch_up(edit state, id, now)  // The seat may have run out just now.
    if awaiting_vote(state, member) is not none { return :already_seated(id) }
  }

  if lead is :no_case { return :no_case }
  seat_on_oldest(edit state, member, lead.start(), now)
}

// Whether nothing but its deadlines has changed the dispute, leaving aside any new seats.
spec fn has_only_aged(was: Dispute, dispute: Dispute, now: Moment) -> Bool {
  (dispute.trade_id, dispute.trade, dispute.appeal, dispute.panel.award)
      == (was.trade_id, was.trade, was.appeal, was.panel.award)
    and (was.panel.award is none or dispute.panel == was.panel)
    and (was.panel.award is none
      or dispute.stage == was.stage
      or was.stage is :appealable(due) and due <= now and dispute.stage is :final)
    and (if was.stage is :settled(_) { dispute == was } else { dispute.stage is not :settled(_) })
    and dispute.offers == (if dispute.stage is :final { was.offers.ended() } else { was.offers })
    and dispute.panel.seats.size >= was.panel.seats.size
    and every at, seat in was.panel.seats {
      dispute.panel.seats[at] == seat
        or (seat.status is :due_by(due)
          and due <= now
          and dispute.panel.seats[at] == Seat { ..seat, status: :expired })
    }
}

spec fn is_fair_seat(trades: Trades, dispute: Dispute, seat: Seat, member: Str) -> Bool {
  seat.juror == member
    and seat.status is :due_by(_)
    and seat.side == history.experience(trades, member).side
    and not history.is_close(trades, member, dispute.trade.buyer)
    and not history.is_close(trades, member, dispute.trade.seller)
}

fn seat_on_oldest(edit state: State, member: Str, start: Str, now: Moment) -> Seating {
  spec own_side = history.experience((old state).trades, member).side

  claim succeeds == (own_side is not none)
  claim if fails { identical(state, old state) }
  claim if succeeds and own_side is some(own) {
    match result {
      :seated(id) => is_oldest_for(old state, id, member, own, start)
        and state.disputes.differs_only_at(old state.disputes, id)
        and state.disputes.row(id)?.panel.seats.last()
          == Seat { juror: member, side: own, status: :due_by(now + 24h) }
      :no_case => identical(state, old state) and has_none_for(state, member, own, start)
      :needs_search => identical(state, old state) and not is_open_to(state, start, member, own)
      :already_seated(_) => false
    }
  }

  claim if succeeds and result is :seated(id) and (old state).disputes.row(id) is some(earlier) {
    state.disputes.row(id) is some(later) and has_one_more_seat(earlier, later)
  }

  claim if (old state).is_valid() { state.is_valid() }

  side = side_of(state, member)
  id = next_vacancy(state, side, start) else return :no_case
  next = state.disputes.get(id) else panic("it's in the queue")
  (buyer, seller) = (next.trade.buyer, next.trade.seller)

  // In a rush, most volunteers find their case filled, and sending each back to search would be
  // slow. So the next case is tried too, unless that would hold up other writes.
  is_worth_trying = id == start
    or (history.are_quick_to_compare(state.trades, member, buyer)
      and history.are_quick_to_compare(state.trades, member, seller))

  if not is_worth_trying
      or not next.can_seat(member, side)
      or history.are_closely_linked(state.trades, member, buyer)
      or history.are_closely_linked(state.trades, member, seller) {
    return :needs_search
  }

  _ = state.disputes.update(id, dispute => dispute.seat(member, side, now))
  :seated(id)
}

// Returns the id of the oldest dispute from `start` on that has a free seat on that side.
fn next_vacancy(state: State, side: Side, start: Str) -> Text? {
  claim if result is some(id) { start <= id }
  claim every other: Text {
    if start <= other and state.disputes.row(other) is some(dispute) and dispute.has_vacancy(side) {
      result is some(id) and id <= other
    }
  }

  for row in state.disputes.all_with_key(it => it.vacancy, side.name).from(start) {
    invariant every id: Text {
      if start <= id and state.disputes.row(id) is some(dispute) and dispute.has_vacancy(side) {
        _rest.rows_left().has(id)
      }
    }

    return row.key()
  }

  none
}

spec fn has_one_more_seat(was: Dispute, dispute: Dispute) -> Bool {
  (dispute.trade_id, dispute.trade, dispute.stage, dispute.appeal, dispute.offers)
      == (was.trade_id, was.trade, was.stage, was.appeal, was.offers)
    and was.stage is :deliberating
    and dispute.panel.award is none
    and dispute.panel.seats.size == was.panel.seats.size + 1
    and every at, seat in was.panel.seats { dispute.panel.seats[at] == seat }
}

fn oldest_for(state: State, member: Str, side: Side, start: Str) -> Text? {
  claim match result {
    some(id) => is_oldest_for(state, id, member, side, start)
    none => has_none_for(state, member, side, start)
  }

  // A dealer may be a party to much of the queue, and it's slow to compare two long histories.
  var known_links = Map<Text, Bool>()

  for row in state.disputes.all_with_key(it => it.vacancy, side.name).from(start) {
    invariant every party, known in known_links {
      known == history.is_close(state.trades, member, party)
    }

    invariant every id: Text {
      if start <= id and is_open_to(state, id, member, side) { _rest.rows_left().has(id) }
    }

    dispute = row.value()
    if not dispute.can_seat(member, side) { continue }
    if is_close_cached(edit known_links, state.trades, member, dispute.trade.buyer) { continue }
    if is_close_cached(edit known_links, state.trades, member, dispute.trade.seller) { continue }
    return row.key()
  }

  none
}

fn is_close_cached(
  edit known_links: Map<Text, Bool>,
  trades: Trades,
  member: Str,
  party: Str,
) -> Bool {
  if known_links.get(party) is some(known) { return known }

  found = history.are_closely_linked(trades, member, party)
  known_links[party] = found
  found
}

spec fn is_open_to(state: State, id: Str, member: Str, side: Side) -> Bool {
  state.disputes.row(id) is some(dispute)
    and dispute.can_seat(member, side)
    and not history.is_close(state.trades, member, dispute.trade.buyer)
    and not history.is_close(state.trades, member, dispute.trade.seller)
}

// The store makes ids that sort by age.
spec fn is_oldest_for(state: State, id: Str, member: Str, side: Side, start: Str) -> Bool {
  start <= id and is_open_to(state, id, member, side) and every other: Text {
    if start <= other and is_open_to(state, other, member, side) { id <= other }
  }
}

spec fn has_none_for(state: State, member: Str, side: Side, start: Str) -> Bool {
  every id: Text {
    if start <= id { not is_open_to(state, id, member, side) }
  }
}

pub fn catch_up(edit state: State, id: Str, now: Moment) {
  claim if (old state).disputes.row(id) is some(earlier) {
    state.disputes.row(id) is some(later) and dispute.has_freed_late_seats(earlier, later, now)
  }

  claim state.disputes.differs_only_at(old state.disputes, id)
  claim state.changed_as(old state, id, (earlier, later) => {
    has_only_aged(earlier, later, now) and later.panel.seats.size == earlier.panel.seats.size
  })

  claim if (old state).is_valid() { state.is_valid() }

  _ = state.disputes.update(id, dispute => dispute.catch_up(now))
}
