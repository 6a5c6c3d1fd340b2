// What the routes accept in a request's body.
import json
import server/scenarios { Reply, TestClient, anonymous, fill_in_path, served_routes, stored_rows }
import ./scenes {
  ask, complain, juror, marketplace, member, open_dispute, report_trade, with_server,
}

with scenarios

// A caller whose body was ignored would believe that it had counted.
test "every write refuses a body that it doesn't take, and saves nothing" {
  body = each(`{`, ` `, `null`, `[]`, `""`, `{}{}`, `{"unknown":1}`, `{"unknown":null}`, `a=1`)
  with_server(() => {
    case = open_dispute("lamp", "ann", "bo")
    stored = stored_rows()
    for (method, pattern) in served_routes() {
      if method == "GET" { continue }

      is_for_staff = pattern.starts_with("/trades/") or pattern.starts_with("/members/")
      caller = if is_for_staff { marketplace() } else { case.buyer }
      for path in fill_in_path(pattern, [case.id]) {
        expect (method, pattern, caller.call(method, path, body).status()) == (method, pattern, 400)
      }
    }

    expect stored_rows() == stored
  })
}

test "an appeal, a withdrawal and the routes for keys and seats take no body but an empty object" {
  with_server(() => {
    lamp = open_dispute("lamp", "ann", "bo", 8000)
    (ann, bo, staff) = (lamp.buyer, lamp.seller, marketplace())
    lamp.award(2500)
    shown = lamp.offer(bo, 3000).body

    for body in [`{"statement": "New photos."}`, `{`] {
      expect ann.post("{lamp.path()}/appeal", body).status() == 400
    }

    expect bo.call("DELETE", "{lamp.path()}/offer", `{"refund": 3000}`).status() == 400
    for method in ["POST", "DELETE"] {
      expect staff.call(method, "/members/bo/key", `{`).status() == 400
    }

    expect bo.get(lamp.path()).body == shown

    expect lamp.withdraw(bo).status() == 200
    expect ann.post("{lamp.path()}/appeal", `{}`).status() == 200

    jo = juror("jo", :buyer)
    expect jo.post("/seat", `{"side": "buyer"}`).status() == 400 and jo.get("/seat").status() == 404
    expect ask(jo).text_at("dispute") == lamp.id
  })
}

test "an empty object is as good as no body" {
  with_server(() => {
    lamp = open_dispute("lamp", "ann", "bo")
    expect juror("jo", :buyer).post("/seat", `{}`).text_at("dispute") == lamp.id
    expect lamp.offer(lamp.seller, 700).status() == 200
    expect lamp.seller.call("DELETE", "{lamp.path()}/offer", `{ }`).status() == 200
    expect marketplace().post("/members/cy/key", `{}`).status() == 201
    expect marketplace().call("DELETE", "/members/cy/key", `{}`).status() == 204
  })
}

fn statuses_for_malformed_body(caller: TestClient) -> List<Int> {
  requests = [
    ("POST", "/members/zed/key"),
    ("DELETE", "/members/zed/key"),
    ("POST", "/seat"),
    ("POST", "/disputes/unknown/appeal"),
    ("DELETE", "/disputes/unknown/offer"),
  ]

  requests.map(((method, path)) => caller.call(method, path, `{`).status())
}

test "a malformed body is refused after the caller's key and role, and before anything else" {
  with_server(() => {
    expect statuses_for_malformed_body(anonymous()) == [401, 401, 401, 401, 401]
    expect statuses_for_malformed_body(member("ann")) == [403, 403, 400, 400, 400]
    expect statuses_for_malformed_body(marketplace()) == [400, 400, 400, 400, 400]
  })
}

fn report_item(id: Str, item: Str) -> Reply {
  trade = json.object().put("buyer", "ann").put("seller", "bo").put("item", item).put("price", 8000)
  marketplace().put("/trades/{id}", trade.finish())
}

fn complain_of_lamp(buyer: TestClient, statement: Str) -> Reply {
  body = json.object().put("trade", "lamp").put("problem", "damaged").put("statement", statement)
  buyer.post("/disputes", body.finish())
}

test "the limits on an item and a statement count bytes" {
  with_server(() => {
    (ann, item, statement) = (member("ann"), "é".repeat(250), "é".repeat(2000))
    expect report_item("lamp", item).status() == 201
    long_item = report_item("vase", "{item}x")
    expect long_item.status() == 400 and long_item.text_at("field") == "item"

    long_statement = complain_of_lamp(ann, "{statement}x")
    expect long_statement.status() == 400 and long_statement.text_at("field") == "statement"
    opened = complain_of_lamp(ann, statement)
    expect opened.status() == 201 and opened.text_at("complaint") == statement
    expect ann.get("/disputes/{opened.text_at("id")}").text_at("complaint") == statement
  })
}

test "an id has up to 64 letters, and their case matters" {
  with_server(() => {
    expect report_trade("lamp", "a".repeat(64), "bo").status() == 201
    expect report_trade("vase", "a".repeat(65), "bo").status() == 400
    expect report_trade("rug", "Ann", "bo").status() == 201
    expect complain(member("ann"), "rug").status() == 404
  })
}
