import server/scenarios { TestClient, as_user, kill, start }
import ./scenes {
  ask, marketplace, member, open_dispute, refusal, report_trade, trade_json, with_server,
}

with scenarios

test "only a member's latest key works, until it's ended" {
  with_server(() => {
    (first, second) = (member("ann"), member("ann"))
    expect first.get("/me").status() == 401
    expect second.get("/me").text_at("member") == "ann"

    expect scenes.end_key("ann").status() == 204
    expect second.get("/me").status() == 401
    expect scenes.end_key("ann").status() == 404
  })
}

test "a repeat of the request for a key neither shows its token nor replaces it" {
  with_server(() => {
    once = marketplace().with_header("idempotency-key", "issue")
    issued = once.post("/members/zed/key", "")
    expect issued.status() == 201

    kill()
    start([])
    repeat = once.post("/members/zed/key", "")
    expect refusal(repeat) == "409 already_done"
    expect not repeat.contains(issued.text_at("token")) and not repeat.contains(`"token"`)
    expect as_user("zed").with_login(issued).get("/me").text_at("member") == "zed"
  })
}

test "a member can't act as the marketplace, whatever their id, nor it as a member" {
  with_server(() => {
    impostor = member("MARKETPLACE_TOKEN")
    expect impostor.post("/members/bo/key", "").status() == 403
    expect impostor.put("/trades/lamp", trade_json("ann", "bo")).status() == 403
    expect marketplace().get("/me").text_at("error") == "not_a_member"
  })
}

test "a member's sale to a third buyer lets them sit as a seller" {
  with_server(() => {
    bo = member("bo")
    for i in 0..3 {
      expect bo.get("/me").json_at("sits_as") == "null"
      _ = report_trade("sale-{i}", "customer-{i}", "bo")
    }

    expect bo.get("/me").body == `{"member":"bo","purchases":0,"sales":3,"sits_as":"seller"}`
  })
}

fn record_of(client: TestClient) -> (Int, Int, Text) {
  me = client.get("/me")
  (me.int_at("purchases"), me.int_at("sales"), me.json_at("sits_as"))
}

test "free items aren't experience, and nor are paid ones from fewer than three sellers" {
  with_server(() => {
    (lamp, pat) = (open_dispute("lamp", "ann", "bo"), member("pat"))
    for seller in ["q", "r", "s"] { _ = report_trade("gift-{seller}", "pat", seller, 0) }
    expect record_of(pat) == (0, 0, "null")
    refused = ask(pat)
    expect refusal(refused) == "403 inexperienced"
    expect refused.text_at("message").contains("paid trades with three different members")

    for i in 0..3 { _ = report_trade("q-{i}", "pat", "q", 1) }
    expect record_of(pat) == (3, 0, "null") and ask(pat).status() == 403
    _ = report_trade("r", "pat", "r", 1)
    expect record_of(pat) == (4, 0, "null") and ask(pat).status() == 403
    _ = report_trade("s", "pat", "s", 1)
    expect record_of(pat) == (5, 0, `"buyer"`) and ask(pat).text_at("dispute") == lamp.id
  })
}

test "the three partners have to be on the side with more paid trades" {
  with_server(() => {
    kim = member("kim")
    for i in 0..4 { _ = report_trade("stock-{i}", "kim", "shop") }
    for i in 0..3 { _ = report_trade("sale-{i}", "customer-{i}", "kim") }
    expect record_of(kim) == (4, 3, "null")

    for i in 3..5 { _ = report_trade("sale-{i}", "customer-0", "kim") }
    expect record_of(kim) == (4, 5, `"seller"`)

    for i in 0..10 { _ = report_trade("gift-{i}", "kim", "friend-{i}", 0) }
    expect record_of(kim) == (4, 5, `"seller"`)
  })
}

test "a juror who stops being experienced keeps their seat, but gets no other" {
  with_server(() => {
    (lamp, _) = (open_dispute("lamp", "ann", "bo"), open_dispute("vase", "cy", "di"))
    jo = scenes.juror("jo", :buyer)
    seat = ask(jo)
    for i in 0..4 { _ = report_trade("sale-{i}", "customer", "jo") }
    expect record_of(jo) == (3, 4, "null") and ask(jo).body == seat.body
    expect lamp.vote(jo, 700).status() == 204
    expect ask(jo).text_at("error") == "inexperienced"
  })
}
