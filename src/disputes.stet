// The routes for a dispute's two parties. The marketplace may use those that read.
import error
import json { Json }
import server/http { Body, Later, Request, Response, SignedIn }
import server/saved_state { Tx }
import server/verbs { Verbs }
import ./access
import ./bodies { NoFields }
import ./dispute { Complaint, Dispute, Problem }
import ./party_view { DisputeView, view }
import ./refusals
import ./roles { marketplace_role, member_prefix }
import ./state { State, database }
import ./terms { Cents, Id, Refusal, Side, Statement }

pub fn add_routes(edit router: http.Router<Text>) {
  router.write("POST /disputes", open)
  router.read("GET /disputes", list)
  router.read("GET /disputes/:id", show)
  router.write("POST /disputes/:id/answer", answer)
  router.write("POST /disputes/:id/appeal", appeal)
  router.write("POST /disputes/:id/offer", offer)
  router.write("DELETE /disputes/:id/offer", withdraw)
  router.write("POST /disputes/:id/accept", accept)
  router.write("POST /disputes/:id/concede", concede)
}

data NewDispute is Json { trade: Id, problem: Problem, statement: Statement }

fn open(caller: SignedIn<Text>, request: Request, new: NewDispute) -> Response {
  complaint = Complaint { problem: new.problem, statement: new.statement }

  database.write(request, caller, (state, tx) => {
    trade = error.found(state.trades.get(new.trade))
    access.require_party(tx, trade, :buyer)
    if state.disputes.count_by(it => it.trade, new.trade) > 0 {
      fail error.conflict("That trade already has a dispute.", code: "already_disputed")
    }

    id = tx.new_id()
    dispute = Dispute(new.trade, trade, complaint, tx.now) catch e { fail refusals.to_error(e) }
    state.disputes.insert(id, dispute)
    http.json_of(201, view(id, dispute))
  })
}

type PageSize = Int where 1 <= it <= 200
data Wanted is http.Query { from: Text = "", limit: PageSize = 50 }

data DisputeList { disputes: List<DisputeView>, next: Text? }
DisputeList is Json { writes_null = true }

fn list(caller: SignedIn<Text>, request: Request, wanted: Wanted) -> DisputeList {
  database.read(request, state => page_for(state, caller, wanted))
}

fn page_for(state: State, caller: SignedIn<Text>, wanted: Wanted) -> DisputeList {
  claim if succeeds {
    every shown in result.disputes { may_see(caller, shown) }
  }

  page = if access.is_marketplace(caller) {
    state.disputes.all().reversed().page(wanted.from, wanted.limit, view)
  } else {
    own = state.disputes.all_with_key(it => it.party, access.member(caller))
    own.reversed().page(wanted.from, wanted.limit, view)
  }

  DisputeList { disputes: page.items, next: page.next }
}

fn show(caller: SignedIn<Text>, id: Str) -> DisputeView {
  claim if succeeds { may_see(caller, result) }

  dispute = error.found(database.state().disputes.get(id))
  access.require_reader(caller, dispute.trade)
  view(id, dispute)
}

spec fn may_see(caller: SignedIn<Text>, shown: DisputeView) -> Bool {
  caller.role == marketplace_role
    or (caller.id.strip_prefix(member_prefix) is some(member)
      and (member == shown.buyer or member == shown.seller))
}

data Answer is Json { statement: Statement }

fn answer(caller: SignedIn<Text>, request: Request, id: Str, sent: Answer) -> Response {
  database.write(request, caller, (state, tx) => {
    act_as_party(edit state, tx, id, (dispute, _) => {
      access.require_party(tx, dispute.trade, :seller)
      dispute.give_answer(sent.statement, tx.now)
    })
  })
}

fn appeal(
  caller: SignedIn<Text>,
  request: Request,
  id: Str,
  body: Body,
  fields: Later<NoFields>,
) -> Response {
  bodies.require_empty(body, fields)
  database.write(request, caller, (state, tx) => {
    act_as_party(edit state, tx, id, (dispute, side) => dispute.lodge_appeal(side, tx.now))
  })
}

data Amount is Json { refund: Cents }

fn offer(caller: SignedIn<Text>, request: Request, id: Str, sent: Amount) -> Response {
  claim before Dispute.offer(_, _, refund, _) { refund == sent.refund }

  database.write(request, caller, (state, tx) => {
    negotiate(edit state, tx, id, (dispute, side) => dispute.offer(side, sent.refund, tx.now))
  })
}

fn withdraw(
  caller: SignedIn<Text>,
  request: Request,
  id: Str,
  body: Body,
  fields: Later<NoFields>,
) -> Response {
  bodies.require_empty(body, fields)
  database.write(request, caller, (state, tx) => {
    negotiate(edit state, tx, id, (dispute, side) => dispute.withdraw(side, tx.now))
  })
}

fn accept(caller: SignedIn<Text>, request: Request, id: Str, sent: Amount) -> Response {
  claim before Dispute.accept(_, _, refund, _) { refund == sent.refund }

  database.write(request, caller, (state, tx) => {
    negotiate(edit state, tx, id, (dispute, side) => dispute.accept(side, sent.refund, tx.now))
  })
}

fn concede(caller: SignedIn<Text>, request: Request, id: Str, sent: Amount) -> Response {
  claim before Dispute.concede(_, _, refund, _) { refund == sent.refund }

  database.write(request, caller, (state, tx) => {
    negotiate(edit state, tx, id, (dispute, side) => dispute.concede(side, sent.refund, tx.now))
  })
}

// The four routes for settling differ from an answer and an appeal in one way. They give the
// marketplace its 403 first, even if there's no such dispute.
fn negotiate(
  edit state: State,
  tx: Tx,
  id: Str,
  step: fn(edit Dispute, Side) fails Refusal,
) -> Response {
  _ = access.acting_member(tx)
  act_as_party(edit state, tx, id, step)
}

// Has the caller take a step as their own side of the dispute. An unknown dispute is 404. Then the
// marketplace gets 403, anyone else who isn't a party gets 404, and the step may refuse a party.
fn act_as_party(
  edit state: State,
  tx: Tx,
  id: Str,
  step: fn(edit Dispute, Side) fails Refusal | error.Error,
) -> Response {
  var dispute = error.found(state.disputes.get(id))
  side = access.party(access.acting_member(tx), dispute.trade)
  step(edit dispute, side) catch Refusal(e) { fail refusals.to_error(e) }
  state.disputes.put(id, dispute)
  http.json_of(200, view(id, dispute))
}
