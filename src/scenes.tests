// Helpers for the tests that run the real server on a simulated network, disk and clock.
import json
import server/scenarios { Reply, TestClient, as_user }
import ./main
import ./terms { Side }

const token = "the-marketplace-secret-token"

pub fn with_server(scene: fn()) {
  scenarios.run(main.main, settings: ["MARKETPLACE_TOKEN={token}"], scene)
}

// The scene has to start the server itself.
pub fn with_stopped_server(scene: fn()) {
  scenarios.run(main.main, autostart: false, settings: ["MARKETPLACE_TOKEN={token}"], scene)
}

pub fn marketplace() -> TestClient {
  as_user("marketplace").with_header("authorization", "Bearer {token}")
}

pub fn trade_json(buyer: Str, seller: Str, price: Int = 10_000) -> Text {
  json.object()
    .put("buyer", buyer)
    .put("seller", seller)
    .put("item", "a lamp")
    .put("price", price)
    .finish()
}

pub fn report_trade(id: Str, buyer: Str, seller: Str, price: Int = 10_000) -> Reply {
  marketplace().put("/trades/{id}", trade_json(buyer, seller, price))
}

pub fn correct_price(id: Str, price: Int) -> Reply {
  marketplace().put("/trades/{id}/price", json.object().put("price", price).finish())
}

// Gets the member a new key, and returns a client that sends it.
pub fn member(id: Str) -> TestClient {
  as_user(id).with_login(marketplace().post("/members/{id}/key", ""))
}

pub fn end_key(id: Str) -> Reply { marketplace().delete("/members/{id}/key") }

pub fn complain(buyer: TestClient, trade: Str, problem: Str = "damaged") -> Reply {
  body =
    json.object().put("trade", trade).put("problem", problem).put("statement", "It came in pieces.")
  buyer.post("/disputes", body.finish())
}

pub const answer_json = `{"statement":"I packed it well."}`

pub data Case { id: Text, buyer: TestClient, seller: TestClient }

pub fn Case.path(self) -> Text { "/disputes/{@id}" }

pub fn Case.answer(self, by: TestClient) -> Reply { by.post("{@path()}/answer", answer_json) }

pub fn Case.appeal(self, by: TestClient) -> Reply { by.post("{@path()}/appeal", "") }

pub fn open_unanswered(trade: Str, buyer_id: Str, seller_id: Str, price: Int = 10_000) -> Case {
  (buyer, seller) = (member(buyer_id), member(seller_id))
  expect report_trade(trade, buyer_id, seller_id, price).status() == 201
  Case { id: complain(buyer, trade).text_at("id"), buyer, seller }
}

// Reports a trade, and takes its dispute as far as the queue.
pub fn open_dispute(trade: Str, buyer_id: Str, seller_id: Str, price: Int = 10_000) -> Case {
  case = open_unanswered(trade, buyer_id, seller_id, price)
  expect case.answer(case.seller).status() == 200
  case
}

// A member who has just enough trades on that side, with partners who trade with nobody else.
pub fn juror(id: Str, side: Side) -> TestClient {
  for i in 0..3 {
    partner = "{id}-partner-{i}"
    (buyer, seller) = if side is :buyer { (id, partner[..]) } else { (partner[..], id) }
    expect report_trade("{id}-{i}", buyer, seller).status() == 201
  }

  member(id)
}

pub fn jurors(prefix: Str, side: Side, count: Size) -> List<TestClient> {
  List.filled_by(count, i => juror("{prefix}-{i}", side))
}

pub fn ask(volunteer: TestClient) -> Reply { volunteer.post("/seat", "") }

// Seats `per_side` new buyers and then as many new sellers.
pub fn Case.fill(self, prefix: Str, per_side: Size) -> List<TestClient> {
  panel = jurors("{prefix}-buyer", :buyer, per_side) + jurors("{prefix}-seller", :seller, per_side)
  for volunteer in panel { expect ask(volunteer).text_at("dispute") == @id }
  panel
}

pub fn Case.vote(self, voter: TestClient, refund: Int, reason: Str = "It's fair.") -> Reply {
  voter.post("{@path()}/vote", json.object().put("refund", refund).put("reason", reason).finish())
}

// The volunteer is given this case, and their vote is accepted.
pub fn Case.sit_and_propose(
  self,
  volunteer: TestClient,
  refund: Int,
  reason: Str = "It's fair.",
) -> Reply {
  expect ask(volunteer).text_at("dispute") == @id
  reply = @vote(volunteer, refund, reason)
  expect reply.status() == 204
  reply
}

// The same, with the vote that `expect_award_by` looks for.
pub fn Case.sit_and_vote(self, volunteer: TestClient) {
  _ = @sit_and_propose(volunteer, 8000, "Says {volunteer.name}.")
}

// Expects an award of 8,000, with just these jurors' opinions, in the order of their names.
pub fn Case.expect_award_by(self, names: [Str]) {
  shown = @show()
  expect shown.int_at("award.refund") == 8000 and shown.int_at("award.opinions.size") == names.size
  for i, name in names {
    expect shown.text_at("award.opinions.{i}.reason") == "Says {name}."
  }
}

pub fn Case.show(self) -> Reply { @buyer.get(@path()) }

// Two buyers and two sellers make the first award.
pub fn Case.award(self, refund: Int) {
  for voter in @fill("first", 2) { expect @vote(voter, refund).status() == 204 }
}

pub fn Case.offer(self, by: TestClient, refund: Int) -> Reply {
  by.post("{@path()}/offer", json.object().put("refund", refund).finish())
}

pub fn Case.withdraw(self, by: TestClient) -> Reply { by.delete("{@path()}/offer") }

pub fn Case.accept(self, by: TestClient, refund: Int) -> Reply {
  by.post("{@path()}/accept", json.object().put("refund", refund).finish())
}

pub fn Case.concede(self, by: TestClient, refund: Int) -> Reply {
  by.post("{@path()}/concede", json.object().put("refund", refund).finish())
}

// Calls each of the four routes for settling.
pub fn Case.try_to_settle(self, by: TestClient, refund: Int) -> List<Reply> {
  [@offer(by, refund), @withdraw(by), @accept(by, refund), @concede(by, refund)]
}

pub const no_offers = `{"buyer":null,"seller":null}`

// Returns a refusal's status and code, as in "409 not_seated".
pub fn refusal(reply: Reply) -> Text { "{reply.status()} {reply.text_at("error")}" }
