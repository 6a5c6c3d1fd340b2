// What the routes accept in a request's body.
import json
import server/scenarios { Reply, TestClient, anonymous }
import ./scenes { complain, marketplace, member, report_trade, with_server }

with scenarios

fn statuses_for_malformed_body(caller: TestClient) -> List<Int> {
  requests = [
    ("POST", "/members/zed/key"),
    ("DELETE", "/members/zed/key"),
    ("POST", "/seat"),
    ("POST", "/disputes/unknown/appeal"),
    ("DELETE", "/disputes/unknown/offer"),
  ]

  requests.map(((method, path)) => caller.call(method, path, `{`).status())
}

test "a malformed body is refused after the caller's key and role, and before anything else" {
  with_server(() => {
    expect statuses_for_malformed_body(anonymous()) == [401, 401, 401, 401, 401]
    expect statuses_for_malformed_body(member("ann")) == [403, 403, 400, 400, 400]
    expect statuses_for_malformed_body(marketplace()) == [400, 400, 400, 400, 400]
  })
}

fn report_item(id: Str, item: Str) -> Reply {
  trade = json.object().put("buyer", "ann").put("seller", "bo").put("item", item).put("price", 8000)
  marketplace().put("/trades/{id}", trade.finish())
}

fn complain_of_lamp(buyer: TestClient, statement: Str) -> Reply {
  body = json.object().put("trade", "lamp").put("problem", "damaged").put("statement", statement)
  buyer.post("/disputes", body.finish())
}

test "the limits on an item and a statement count bytes" {
  with_server(() => {
    (ann, item, statement) = (member("ann"), "é".repeat(250), "é".repeat(2000))
    expect report_item("lamp", item).status() == 201
    long_item = report_item("vase", "{item}x")
    expect long_item.status() == 400 and long_item.text_at("field") == "item"

    long_statement = complain_of_lamp(ann, "{statement}x")
    expect long_statement.status() == 400 and long_statement.text_at("field") == "statement"
    opened = complain_of_lamp(ann, statement)
    expect opened.status() == 201 and opened.text_at("complaint") == statement
    expect ann.get("/disputes/{opened.text_at("id")}").text_at("complaint") == statement
  })
}

test "an id has up to 64 letters, and their case matters" {
  with_server(() => {
    expect report_trade("lamp", "a".repeat(64), "bo").status() == 201
    expect report_trade("vase", "a".repeat(65), "bo").status() == 400
    expect report_trade("rug", "Ann", "bo").status() == 201
    expect complain(member("ann"), "rug").status() == 404
  })
}
