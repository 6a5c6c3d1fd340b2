// Helpers for the tests that run the real server on a simulated network, disk and clock.
import json
import server/scenarios { Reply, TestClient, as_user }
import ./main

const token = "the-marketplace-secret-token"

pub fn with_server(scene: fn()) {
  scenarios.run(main.main, settings: ["MARKETPLACE_TOKEN={token}"], scene)
}

pub fn marketplace() -> TestClient {
  as_user("marketplace").with_header("authorization", "Bearer {token}")
}

pub fn trade_json(buyer: Str, seller: Str, price: Int = 10_000) -> Text {
  json.object()
    .put("buyer", buyer)
    .put("seller", seller)
    .put("item", "a lamp")
    .put("price", price)
    .finish()
}

pub fn report_trade(id: Str, buyer: Str, seller: Str, price: Int = 10_000) -> Reply {
  marketplace().put("/trades/{id}", trade_json(buyer, seller, price))
}

// Gets the member a new key, and returns a client that sends it.
pub fn member(id: Str) -> TestClient {
  as_user(id).with_login(marketplace().post("/members/{id}/key", ""))
}
