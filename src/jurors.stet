// The routes for volunteers.
import error
import json { Json }
import server/http { Body, Later, Request, Response, SignedIn }
import server/saved_state { Tx }
import server/verbs { Verbs }
import ./access
import ./bodies { NoFields }
import ./dispute { Dispute, Problem }
import ./panel { Seat, Vote }
import ./queue { Lead }
import ./refusals
import ./roles { member_prefix }
import ./state { State, database }
import ./terms { Cents, Refusal, Side, Statement }

pub fn add_routes(edit router: http.Router<Text>) {
  router.write("POST /seat", volunteer)
  router.read("GET /seat", show_seat)
  router.write("POST /disputes/:id/vote", vote)
}

// All that a juror is told. It names no party, no other juror and no other vote.
data SeatView {
  dispute: Text,
  sits_as: Side,
  vote_by: Moment,
  item: Text,
  price: Cents,
  problem: Problem,
  complaint: Text,
  answer: Text?,
}

SeatView is Json { writes_null = true }

fn seat_on(state: State, id: Str, juror: Str) -> SeatView {
  view(id, state.disputes.get(id) else panic("a dispute is never removed"), juror)
}

fn view(id: Str, dispute: Dispute, juror: Str) -> SeatView {
  seat = dispute.panel.awaited().first_where(each => each.juror == juror)
    else panic("the dispute was found by its awaited juror")

  SeatView {
    dispute: id,
    sits_as: seat.side,
    vote_by: seat.due,
    item: dispute.trade.item,
    price: dispute.trade.price,
    problem: dispute.complaint.problem,
    complaint: dispute.complaint.statement,
    answer: dispute.answer,
  }
}

// What a juror is told depends only on the evidence and their own seat. The parties, the other
// seats and any first award may all differ.
pub proof fn view_keeps_secrets(id: Str, one: Dispute, other: Dispute, own: Seat) {
  require one.trade.item == other.trade.item and one.trade.price == other.trade.price
  require one.complaint == other.complaint and one.answer == other.answer
  require own.status is :due_by(_) and one.panel.award is none and other.panel.award is none
  require one.panel.seats.has(own) and other.panel.seats.has(own)

  claim view(id, one, own.juror) == view(id, other, own.juror)
}

fn volunteer(
  caller: SignedIn<Text>,
  request: Request,
  body: Body,
  fields: Later<NoFields>,
) -> Response {
  // Each change starts from what the search before it found, or it could pass over the oldest case.
  claim before queue.volunteer(_, _, lead, _) {
    (any queue.first_lead(_, searcher) returned found {
      found == lead and is_caller(caller, searcher)
    })
      or any queue.next_lead(_, searcher, _) returned found {
        found == lead and is_caller(caller, searcher)
      }
  }

  // So does each search after the first.
  claim before queue.next_lead(_, _, lost) {
    (any queue.first_lead(_, _) returned found { found == lost })
      or any queue.next_lead(_, _, _) returned found { found == lost }
  }

  // The reply shows the case that they were given.
  claim before seat_on(_, shown, _) {
    any queue.volunteer(_, _, _, _) returned seating {
      seating is :seated(id) | :already_seated(id) and id == shown
    }
  }

  bodies.require_empty(body, fields)
  member = access.member(caller)
  var lead = read_lead(request, state => queue.first_lead(state, member))

  // This only goes round again if another request took their case, or their seat has gone.
  loop {
    match take_seat(caller, request, lead) {
      :reply(response) => return response
      :needs_search => lead = read_lead(request, state => queue.next_lead(state, member, lead))
    }
  }
}

spec fn is_caller(caller: SignedIn<Text>, member: Str) -> Bool {
  caller.id.strip_prefix(member_prefix) == member
}

fn read_lead(request: Request, find: pure fn(State) -> Lead fails Refusal) -> Lead {
  database.read(request, state => find(state) catch e { fail refusals.to_error(e) })
}

type Attempt = reply(Response) | needs_search

fn take_seat(caller: SignedIn<Text>, request: Request, lead: Lead) -> Attempt {
  response = database.write(request, caller, (state, tx) => {
    member = copy access.acting_member(tx)
    seating = queue.volunteer(edit state, member, lead, tx.now) catch e {
      fail refusals.to_error(e)
    }

    // A member can ask without end, so only a new seat is saved, with its idempotency key.
    if seating is not :seated(_) { tx.rollback() }

    match seating {
      :seated(id) | :already_seated(id) => http.json_of(200, seat_on(state, id, member))
      :no_case => http.empty(204)
      // The store only lets the request write again if this one rolls back and fails.
      :needs_search => fail error.failed("the case has gone", :gone, :app)
    }
  }) catch error.Error { cause: :gone, source: :app, .. } {
    return :needs_search
  }

  :reply(response)
}

fn show_seat(caller: SignedIn<Text>) -> SeatView {
  (member, state) = (access.member(caller), database.state())
  seat_on(state, error.found(queue.awaiting_vote(state, member)), member)
}

data Ballot is Json { refund: Cents, reason: Statement }

// The path names the dispute, so that a late or repeated vote can't land on the juror's next case.
fn vote(caller: SignedIn<Text>, request: Request, id: Str, ballot: Ballot) -> Response {
  claim before save_vote(_, _, saved_id, saved) { saved_id == id and saved == ballot }

  database.write(request, caller, (state, tx) => {
    save_vote(edit state, tx, id, ballot)
    http.empty(204)
  })
}

fn save_vote(edit state: State, tx: Tx, id: Str, ballot: Ballot) {
  spec sent = Vote { refund: ballot.refund, reason: ballot.reason }
  spec caller = tx.user_id.strip_prefix(member_prefix)
  spec was = (old state).disputes.row(id)

  // Every valid vote is saved as it was sent, on the caller's seat in that dispute.
  claim succeeds
    == (was is some(earlier)
      and earlier.stage is not :settled(_)
      and caller is some(juror)
      and panel.may_cast(earlier.panel, juror, sent, tx.now))
  claim if succeeds and was is some(earlier) and caller is some(juror) {
    state.disputes.row(id) is some(later)
      and panel.has_cast(earlier.panel, later.panel, juror, sent, tx.now)
      and later.offers
        == if later.panel.award is none { earlier.offers } else { earlier.offers.ended() }
  }

  claim if succeeds { state.disputes.differs_only_at(old state.disputes, id) }

  var dispute = error.found(state.disputes.get(id))
  juror = access.juror(tx, dispute)
  dispute.vote(juror, Vote { refund: ballot.refund, reason: ballot.reason }, tx.now) catch e {
    fail refusals.to_error(e)
  }

  state.disputes.put(id, dispute)
}
