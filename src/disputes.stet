// The routes for a dispute's two parties. The marketplace may use those that read.
import error
import json { Json }
import server/http { Body, Later, Request, Response, SignedIn }
import server/saved_state { Tx }
import server/verbs { Verbs }
import ./access
import ./award { Split }
import ./bodies { NoFields }
import ./dispute { Complaint, Dispute, How, Problem, Settlement }
import ./panel { Panel }
import ./refusals
import ./roles { marketplace_role, member_prefix }
import ./state { State, database }
import ./terms { Cents, Id, Refusal, Side, Statement }

pub fn add_routes(edit router: http.Router<Text>) {
  router.write("POST /disputes", open)
  router.read("GET /disputes", list)
  router.read("GET /disputes/:id", show)
  router.write("POST /disputes/:id/answer", answer)
  router.write("POST /disputes/:id/appeal", appeal)
  router.write("POST /disputes/:id/offer", offer)
  router.write("DELETE /disputes/:id/offer", withdraw)
  router.write("POST /disputes/:id/accept", accept)
  router.write("POST /disputes/:id/concede", concede)
}

type Status = awaiting_answer | deliberating | appealable | final | settled

data Opinion { refund: Cents, reason: Text }
data AwardView { refund: Cents, seller_keeps: Cents, opinions: List<Opinion> }
data AppealView { by: Side, first_award: AwardView? }

data OffersView { buyer: Cents?, seller: Cents? }
OffersView is Json { writes_null = true }

data SettlementView { refund: Cents, seller_keeps: Cents, how: How }

fn award_view(panel: Panel) -> AwardView? {
  claim (result is none) == (panel.award is none)
  claim if result is some(shown) {
    panel.award == shown.refund and shown.refund + shown.seller_keeps == panel.price
  }

  claim if result is some(shown) {
    shown.opinions
      == panel.opinions().map(vote => Opinion { refund: vote.refund, reason: vote.reason })
  }

  Split { refund, remainder } = award.split(panel.price, try panel.award)
  opinions = panel.opinions().map(vote => Opinion { refund: vote.refund, reason: vote.reason })
  AwardView { refund, seller_keeps: remainder, opinions }
}

fn settlement_view(dispute: Dispute) -> SettlementView? {
  :settled(settlement) = dispute.stage else return none
  Split { refund, remainder } = award.split(dispute.trade.price, settlement.refund)
  SettlementView { refund, seller_keeps: remainder, how: settlement.how }
}

// All that a party is told. It mustn't say who the jurors are, or which side gave an opinion.
data DisputeView {
  id: Text,
  trade: Text,
  buyer: Text,
  seller: Text,
  item: Text,
  price: Cents,
  problem: Problem,
  complaint: Text,
  answer: Text?,
  status: Status,
  deadline: Moment?,
  award: AwardView?,
  appeal: AppealView?,
  offers: OffersView,
  settlement: SettlementView?,
}

DisputeView is Json { writes_null = true }

fn view(id: Str, dispute: Dispute) -> DisputeView {
  claim if result.award is some(shown) { shown.refund + shown.seller_keeps == result.price }
  claim result.price == dispute.trade.price and result.award?.refund == dispute.panel.award
  claim result.buyer == dispute.trade.buyer and result.seller == dispute.trade.seller
  claim result.award == award_view(dispute.panel)

  // After an appeal, the first award is shown just as it was before.
  claim (result.appeal is none) == (dispute.appeal is none)
  claim if result.appeal is some(shown) and dispute.appeal is some(appeal) {
    shown.by == appeal.by
      and shown.first_award == award_view(appeal.first_panel)
      and shown.first_award is some(first)
      and first.refund + first.seller_keeps == result.price
  }

  // The marketplace pays by the status, so a settlement is shown just when that says `settled`.
  claim (result.status is :final) == (dispute.stage is :final)
  claim (result.status is :settled) == (result.settlement is not none)
  claim (result.settlement is not none) == (dispute.stage is :settled(_))
  claim if result.settlement is some(shown) {
    dispute.stage == :settled(Settlement { refund: shown.refund, how: shown.how })
      and shown.refund + shown.seller_keeps == result.price
  }

  claim result.offers.buyer == dispute.offers.buyer.standing
  claim result.offers.seller == dispute.offers.seller.standing

  (status, deadline): (Status, Moment?) = match dispute.stage {
    :awaiting_answer(due) => (:awaiting_answer, due)
    :deliberating => (:deliberating, none)
    :appealable(due) => (:appealable, due)
    :final => (:final, none)
    :settled(_) => (:settled, none)
  }

  DisputeView {
    id,
    trade: dispute.trade_id,
    buyer: dispute.trade.buyer,
    seller: dispute.trade.seller,
    item: dispute.trade.item,
    price: dispute.trade.price,
    problem: dispute.complaint.problem,
    complaint: dispute.complaint.statement,
    answer: dispute.answer,
    status,
    deadline,
    award: award_view(dispute.panel),
    appeal: dispute.appeal.map(it => AppealView {
      by: it.by,
      first_award: award_view(it.first_panel),
    }),
    offers: OffersView {
      buyer: dispute.offers.buyer.standing,
      seller: dispute.offers.seller.standing,
    },
    settlement: settlement_view(dispute),
  }
}

// What a party is told doesn't depend on the secrets of either panel.
pub proof fn view_keeps_secrets(id: Str, one: Dispute, other: Dispute) {
  require dispute.differ_in_secrets(one, other)
  claim view(id, one) == view(id, other)

  // Sorting each panel's opinions is what hides the order of its seats.
  panel.opinions_keep_secrets(one.panel, other.panel)
  if one.appeal is some(first) and other.appeal is some(second) {
    panel.opinions_keep_secrets(first.first_panel, second.first_panel)
  }
}

data NewDispute is Json { trade: Id, problem: Problem, statement: Statement }

fn open(caller: SignedIn<Text>, request: Request, new: NewDispute) -> Response {
  complaint = Complaint { problem: new.problem, statement: new.statement }

  database.write(request, caller, (state, tx) => {
    trade = error.found(state.trades.get(new.trade))
    access.require_party(tx, trade, :buyer)
    if state.disputes.count_by(it => it.trade, new.trade) > 0 {
      fail error.conflict("That trade already has a dispute.", code: "already_disputed")
    }

    id = tx.new_id()
    dispute = Dispute(new.trade, trade, complaint, tx.now) catch e { fail refusals.to_error(e) }
    state.disputes.insert(id, dispute)
    http.json_of(201, view(id, dispute))
  })
}

type PageSize = Int where 1 <= it <= 200
data Wanted is http.Query { from: Text = "", limit: PageSize = 50 }

data DisputeList { disputes: List<DisputeView>, next: Text? }
DisputeList is Json { writes_null = true }

fn list(caller: SignedIn<Text>, request: Request, wanted: Wanted) -> DisputeList {
  database.read(request, state => page_for(state, caller, wanted))
}

fn page_for(state: State, caller: SignedIn<Text>, wanted: Wanted) -> DisputeList {
  claim if succeeds {
    every shown in result.disputes { may_see(caller, shown) }
  }

  page = if access.is_marketplace(caller) {
    state.disputes.all().reversed().page(wanted.from, wanted.limit, view)
  } else {
    own = state.disputes.all_with_key(it => it.party, access.member(caller))
    own.reversed().page(wanted.from, wanted.limit, view)
  }

  DisputeList { disputes: page.items, next: page.next }
}

fn show(caller: SignedIn<Text>, id: Str) -> DisputeView {
  claim if succeeds { may_see(caller, result) }

  dispute = error.found(database.state().disputes.get(id))
  access.require_reader(caller, dispute.trade)
  view(id, dispute)
}

spec fn may_see(caller: SignedIn<Text>, shown: DisputeView) -> Bool {
  caller.role == marketplace_role
    or (caller.id.strip_prefix(member_prefix) is some(member)
      and (member == shown.buyer or member == shown.seller))
}

data Answer is Json { statement: Statement }

fn answer(caller: SignedIn<Text>, request: Request, id: Str, sent: Answer) -> Response {
  database.write(request, caller, (state, tx) => {
    var dispute = error.found(state.disputes.get(id))
    access.require_party(tx, dispute.trade, :seller)
    dispute.give_answer(sent.statement, tx.now) catch e { fail refusals.to_error(e) }
    state.disputes.put(id, dispute)
    http.json_of(200, view(id, dispute))
  })
}

fn appeal(
  caller: SignedIn<Text>,
  request: Request,
  id: Str,
  body: Body,
  fields: Later<NoFields>,
) -> Response {
  bodies.require_empty(body, fields)
  database.write(request, caller, (state, tx) => {
    var dispute = error.found(state.disputes.get(id))
    side = access.party(access.acting_member(tx), dispute.trade)
    dispute.lodge_appeal(side, tx.now) catch e { fail refusals.to_error(e) }
    state.disputes.put(id, dispute)
    http.json_of(200, view(id, dispute))
  })
}

data Amount is Json { refund: Cents }

fn offer(caller: SignedIn<Text>, request: Request, id: Str, sent: Amount) -> Response {
  claim before Dispute.offer(_, _, refund, _) { refund == sent.refund }

  database.write(request, caller, (state, tx) => {
    negotiate(edit state, tx, id, (dispute, side) => dispute.offer(side, sent.refund, tx.now))
  })
}

fn withdraw(
  caller: SignedIn<Text>,
  request: Request,
  id: Str,
  body: Body,
  fields: Later<NoFields>,
) -> Response {
  bodies.require_empty(body, fields)
  database.write(request, caller, (state, tx) => {
    negotiate(edit state, tx, id, (dispute, side) => dispute.withdraw(side, tx.now))
  })
}

fn accept(caller: SignedIn<Text>, request: Request, id: Str, sent: Amount) -> Response {
  claim before Dispute.accept(_, _, refund, _) { refund == sent.refund }

  database.write(request, caller, (state, tx) => {
    negotiate(edit state, tx, id, (dispute, side) => dispute.accept(side, sent.refund, tx.now))
  })
}

fn concede(caller: SignedIn<Text>, request: Request, id: Str, sent: Amount) -> Response {
  claim before Dispute.concede(_, _, refund, _) { refund == sent.refund }

  database.write(request, caller, (state, tx) => {
    negotiate(edit state, tx, id, (dispute, side) => dispute.concede(side, sent.refund, tx.now))
  })
}

// Has the caller take a step as their own side of the dispute. The marketplace is refused first,
// whether or not there's such a dispute.
fn negotiate(
  edit state: State,
  tx: Tx,
  id: Str,
  step: fn(edit Dispute, Side) fails Refusal,
) -> Response {
  member = access.acting_member(tx)
  var dispute = error.found(state.disputes.get(id))
  side = access.party(member, dispute.trade)
  step(edit dispute, side) catch e { fail refusals.to_error(e) }
  state.disputes.put(id, dispute)
  http.json_of(200, view(id, dispute))
}
