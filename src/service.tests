// Compares the real server with the slow model, through its routes alone. So the ids are the ones
// that the store makes, and the deadlines are acted on by the background job.
import json { Json }
import server/scenarios { Reply, TestClient, kill, move_clock, start }
import ./model { Move, Outcome, SeatReply, Service, member_count }
import ./scenes {
  Case, ask, complain, juror, marketplace, member, open_dispute, report_trade, with_server,
}

with scenarios

data Opinion { refund: Int }
data Award { refund: Int, seller_keeps: Int, opinions: List<Opinion> }
data Appeal { first_award: Award }
data Offers { buyer: Int?, seller: Int? }
data Settlement { refund: Int, seller_keeps: Int, how: Text }

data Shown {
  id: Text,
  status: Text,
  price: Int,
  award: Award?,
  appeal: Appeal?,
  offers: Offers,
  settlement: Settlement?,
}

data Page is Json { disputes: List<Shown> }

fn outcome(shown: Shown) -> Outcome {
  for award in [shown.award, shown.appeal?.first_award] {
    if award is some(made) { expect made.refund + made.seller_keeps == shown.price }
  }

  if shown.settlement is some(made) { expect made.refund + made.seller_keeps == shown.price }

  Outcome {
    status: shown.status,
    price: shown.price,
    award: shown.award?.refund,
    proposals: (shown.award?.opinions else []).map(opinion => opinion.refund),
    first_award: shown.appeal?.first_award.refund,
    offers: (shown.offers.buyer, shown.offers.seller),
    settlement: shown.settlement.map(made => (made.refund, made.how)),
  }
}

fn is_accepted(reply: Reply, refusal: Str) -> Bool {
  if reply.status() < 300 { return true }
  expect reply.text_at("error") == refusal
  false
}

type Server { members: List<TestClient>, cases: List<Case> = [] }

Server is Service {
  fn trade(edit self, id: Str, buyer: Int, seller: Int, cents: Int) {
    expect report_trade(id, "{buyer}", "{seller}", cents).status() == 201
  }

  fn correct_price(edit self, id: Str, cents: Int) -> Text? {
    reply = scenes.correct_price(id, cents)
    if reply.status() == 200 { none } else { reply.text_at("error") }
  }

  fn open(edit self, trade_id: Str, buyer: Int, seller: Int) {
    id = complain(@members[buyer], trade_id).text_at("id")
    @cases.push(Case { id, buyer: @members[buyer], seller: @members[seller] })
  }

  fn answer(edit self, at: Int) -> Bool {
    case = @cases[at]
    is_accepted(case.answer(case.seller), "answer_closed")
  }

  fn ask(edit self, member: Int) -> SeatReply {
    reply = scenes.ask(@members[member])
    if reply.status() == 204 { return :no_case }
    if not is_accepted(reply, "inexperienced") { return :inexperienced }

    id = reply.text_at("dispute")
    at = @cases.find_where(case => case.id == id) else panic("nobody opened that dispute")
    :seat(at, reply.text_at("sits_as") == "buyer")
  }

  fn vote(edit self, at: Int, member: Int, refund: Int) -> Text? {
    reply = @cases[at].vote(@members[member], refund)
    match reply.status() {
      204 => none
      404 => "not_seated"  // They have never sat on it.
      else => reply.text_at("error")
    }
  }

  fn appeal(edit self, at: Int) -> Bool {
    case = @cases[at]
    party = if at % 2 == 0 { case.buyer } else { case.seller }
    is_accepted(case.appeal(party), "appeal_closed")
  }

  fn negotiate(edit self, at: Int, is_buyer: Bool, move: Move) -> Text? {
    case = @cases[at]
    party = if is_buyer { case.buyer } else { case.seller }
    reply = match move {
      :offer(refund) => case.offer(party, refund)
      :withdraw => case.withdraw(party)
      :accept(refund) => case.accept(party, refund)
      :concede(refund) => case.concede(party, refund)
    }

    if reply.status() == 200 { none } else { reply.text_at("error") }
  }

  fn end_key(edit self, member: Int) { expect scenes.end_key("{member}").status() == 204 }

  fn issue_key(edit self, member: Int) {
    client = scenes.member("{member}")
    @members[member] = client
    for edit case in @cases {
      if case.buyer.name == client.name { case.buyer = client }
      if case.seller.name == client.name { case.seller = client }
    }
  }

  // The job needs a few seconds, and all of those add up to far less than the model's hour.
  fn wait(edit self, hours: Int) {
    move_clock(1h * hours)
    scenarios.wait(5s)
  }

  fn outcomes(self) -> List<Outcome> {
    body = marketplace().get("/disputes?limit=200").body
    page = json.try_decode<Page>(body) else panic("that isn't a page of disputes")
    expect page.disputes.map(shown => shown.id).reversed() == @cases.map(case => case.id)
    page.disputes.reversed().map(outcome)
  }
}

test "the server agrees with the model" (seed: u64) {
  set_time_limit(5m)
  with_server(() => {
    var server = Server { members: List.filled_by(member_count, i => member("{i}")) }
    _ = model.play(edit server, seed)
  })
}

test "the oldest dispute comes first, even after a restart with the clock set back" {
  with_server(() => {
    var cases = List<Case>()
    for i in 0..20 {
      if i % 5 == 4 {
        kill()
        move_clock(-1h)
        start([])
      }

      // These names sort the other way round.
      cases.push(open_dispute("lamp-{99 - i}", "buyer-{99 - i}", "seller-{99 - i}"))
    }

    volunteer = juror("jo", :buyer)
    for case in cases {
      expect ask(volunteer).text_at("dispute") == case.id
      expect case.vote(volunteer, 700).status() == 204
    }
  })
}
