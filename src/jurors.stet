// The routes for volunteers.
import error
import json { Json }
import server/http { Body, Later, Request, Response, SignedIn }
import server/saved_state { Tx }
import server/verbs { Verbs }
import ./access
import ./bodies { NoFields }
import ./dispute { Dispute, Problem }
import ./panel { Seat, Vote }
import ./queue
import ./refusals
import ./roles { member_prefix }
import ./state { State, database }
import ./terms { Cents, Side, Statement }

pub fn add_routes(edit router: http.Router<Text>) {
  router.write("POST /seat", volunteer)
  router.read("GET /seat", show_seat)
  router.write("POST /disputes/:id/vote", vote)
}

// All that a juror is told. It names no party, no other juror and no other vote.
data SeatView {
  dispute: Text,
  sits_as: Side,
  vote_by: Moment,
  item: Text,
  price: Cents,
  problem: Problem,
  complaint: Text,
  answer: Text?,
}

SeatView is Json { writes_null = true }

fn seat_on(state: State, id: Str, juror: Str) -> SeatView {
  view(id, state.disputes.get(id) else panic("a dispute is never removed"), juror)
}

fn view(id: Str, dispute: Dispute, juror: Str) -> SeatView {
  seat = dispute.panel.awaited().first_where(each => each.juror == juror)
    else panic("the dispute was found by its awaited juror")

  SeatView {
    dispute: id,
    sits_as: seat.side,
    vote_by: seat.due,
    item: dispute.trade.item,
    price: dispute.trade.price,
    problem: dispute.complaint.problem,
    complaint: dispute.complaint.statement,
    answer: dispute.answer,
  }
}

// What a juror is told depends only on the evidence and their own seat. The parties, the other
// seats and any first award may all differ.
pub proof fn view_keeps_secrets(id: Str, one: Dispute, other: Dispute, own: Seat) {
  require one.trade.item == other.trade.item and one.trade.price == other.trade.price
  require one.complaint == other.complaint and one.answer == other.answer
  require own.status is :due_by(_) and one.panel.award is none and other.panel.award is none
  require one.panel.seats.has(own) and other.panel.seats.has(own)

  claim view(id, one, own.juror) == view(id, other, own.juror)
}

fn volunteer(
  caller: SignedIn<Text>,
  request: Request,
  body: Body,
  fields: Later<NoFields>,
) -> Response {
  // Each change starts from what the search before it found, or it could pass over the oldest case.
  claim before queue.volunteer(_, _, first, _) {
    any where_to_start(_, searcher, _) returned found {
      found == first and caller.id.strip_prefix(member_prefix) == searcher
    }
  }

  // So does each search after the first.
  claim before where_to_start(_, _, lost) {
    lost is none or any where_to_start(_, _, _) returned found { found == lost }
  }

  // The reply shows the case that they were given.
  claim before seat_on(_, shown, _) {
    any queue.volunteer(_, _, _, _) returned found { found == shown }
  }

  bodies.require_empty(body, fields)

  // This only goes round again if another request took their case, or their seat has gone.
  var lost: Text? = none
  loop {
    start = database.read(request, state => where_to_start(state, access.member(caller), lost))
    return take_seat(caller, request, start) catch e {
      if e.client_code() != "needs_search" { fail e }
      lost = start
      continue
    }
  }
}

// A member who owes a vote is spared the first search, and starts from the front of the queue if
// that seat has gone. A later search goes on from the case that was `lost`, so that a slow one
// isn't beaten to every case in turn.
fn where_to_start(state: State, member: Str, lost: Text?) -> Text? {
  claim if succeeds {
    if lost is none and queue.awaiting_vote(state, member) is not none {
      result == ""
    } else {
      queue.is_oldest_case(state, member, lost else "", result)
    }
  }

  if lost is none and queue.awaiting_vote(state, member) is not none { return "" }
  queue.search(state, member, lost else "") catch e { fail refusals.to_error(e) }
}

fn take_seat(caller: SignedIn<Text>, request: Request, start: Text?) -> Response {
  database.write(request, caller, (state, tx) => {
    member = copy access.acting_member(tx)
    held = queue.awaiting_vote(state, member)
    found = queue.volunteer(edit state, member, start, tx.now) catch e {
      tx.rollback()  // This lets the request write again.
      fail refusals.to_error(e)
    }

    // A member can ask without end, so only a new seat is saved, with its idempotency key.
    if found is none or found == held { tx.rollback() }

    id = found else return http.empty(204)
    http.json_of(200, seat_on(state, id, member))
  })
}

fn show_seat(caller: SignedIn<Text>) -> SeatView {
  (member, state) = (access.member(caller), database.state())
  seat_on(state, error.found(queue.awaiting_vote(state, member)), member)
}

data Ballot is Json { refund: Cents, reason: Statement }

// The path names the dispute, so that a late or repeated vote can't land on the juror's next case.
fn vote(caller: SignedIn<Text>, request: Request, id: Str, ballot: Ballot) -> Response {
  claim before save_vote(_, _, saved_id, saved) { saved_id == id and saved == ballot }

  database.write(request, caller, (state, tx) => {
    save_vote(edit state, tx, id, ballot)
    http.empty(204)
  })
}

fn save_vote(edit state: State, tx: Tx, id: Str, ballot: Ballot) {
  spec sent = Vote { refund: ballot.refund, reason: ballot.reason }
  spec caller = tx.user_id.strip_prefix(member_prefix)
  spec was = (old state).disputes.row(id)

  // Every valid vote is saved as it was sent, on the caller's seat in that dispute.
  claim succeeds
    == (was is some(earlier)
      and earlier.stage is not :settled(_)
      and caller is some(juror)
      and panel.may_cast(earlier.panel, juror, sent, tx.now))
  claim if succeeds and was is some(earlier) and caller is some(juror) {
    state.disputes.row(id) is some(later)
      and panel.has_cast(earlier.panel, later.panel, juror, sent, tx.now)
      and later.offers
        == if later.panel.award is none { earlier.offers } else { earlier.offers.ended() }
  }

  claim if succeeds { state.disputes.differs_only_at(old state.disputes, id) }

  var dispute = error.found(state.disputes.get(id))
  juror = access.juror(tx, dispute)
  dispute.vote(juror, Vote { refund: ballot.refund, reason: ballot.reason }, tx.now) catch e {
    fail refusals.to_error(e)
  }

  state.disputes.put(id, dispute)
}
