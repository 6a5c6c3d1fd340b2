import server/scenarios
import ./scenes { marketplace, member, report_trade, trade_json, with_server }

with scenarios

test "only a member's latest key works, until it's revoked" {
  with_server(() => {
    (first, second) = (member("ann"), member("ann"))
    expect first.get("/me").status() == 401
    expect second.get("/me").text_at("member") == "ann"

    expect marketplace().delete("/members/ann/key").status() == 204
    expect second.get("/me").status() == 401
    expect marketplace().delete("/members/ann/key").status() == 404
  })
}

test "a member can't act as the marketplace, whatever their id, nor it as a member" {
  with_server(() => {
    impostor = member("MARKETPLACE_TOKEN")
    expect impostor.post("/members/bo/key", "").status() == 403
    expect impostor.put("/trades/lamp", trade_json("ann", "bo")).status() == 403
    expect marketplace().get("/me").text_at("error") == "not_a_member"
  })
}

test "a member's third sale lets them sit as a seller" {
  with_server(() => {
    bo = member("bo")
    for i in 0..3 {
      expect bo.get("/me").json_at("sits_as") == "null"
      _ = report_trade("sale-{i}", "ann", "bo")
    }

    expect bo.get("/me").body == `{"member":"bo","purchases":0,"sales":3,"sits_as":"seller"}`
  })
}
