import server/scenarios { anonymous, kill, start }
import ./scenes { ask, juror, open_dispute, report_trade, trade_json, with_server }

with scenarios

test "a trade survives a crash, and can be sent again but not changed" {
  with_server(() => {
    expect report_trade("lamp", "ann", "bo").status() == 201
    kill()
    start([])
    expect report_trade("lamp", "ann", "bo").status() == 200
    expect report_trade("lamp", "ann", "cy").text_at("error") == "trade_differs"
  })
}

test "a trade needs two different members and a price in range" {
  with_server(() => {
    expect report_trade("lamp", "ann", "ann").text_at("error") == "self_trade"
    expect report_trade("lamp", "ann ", "bo").text_at("field") == "buyer"
    expect report_trade("lamp", "ann", "bo", -1).text_at("field") == "price"
    expect report_trade("lamp", "ann", "bo", 1_000_000_000_001).text_at("field") == "price"
    expect report_trade("lamp", "ann", "bo", 1_000_000_000_000).status() == 201
  })
}

test "a stranger can't report a trade" {
  with_server(() => {
    guesser = anonymous().with_header("authorization", "Bearer [REDACTED]")
    for client in [anonymous(), guesser] {
      expect client.put("/trades/lamp", trade_json("ann", "bo")).status() == 401
    }
  })
}

test "a juror who trades with a party loses their seat, and their vote is discarded" {
  (buyer, seller) = each(("juror-buyer-0", "bo"), ("ann", "juror-buyer-0"))
  with_server(() => {
    case = open_dispute("lamp", "ann", "bo")
    panel = case.fill("juror", 3)
    _ = case.vote(panel[0], 700, "I was bribed.")
    _ = report_trade("bribe", buyer, seller)

    for voter in panel[1..4] { _ = case.vote(voter, 700) }
    expect case.show().json_at("award") == "null" and ask(panel[0]).status() == 204

    spare = juror("spare", :buyer)
    expect ask(spare).text_at("dispute") == case.id
    _ = case.vote(spare, 700)
    expect case.show().int_at("award.refund") == 700 and not case.show().contains("bribed")
  })
}

test "a free trade with a party keeps a member off the case, and costs a juror their seat" {
  with_server(() => {
    case = open_dispute("lamp", "ann", "bo")
    (cy, di) = (juror("cy", :buyer), juror("di", :buyer))
    _ = report_trade("gift", "cy", "bo", 0)
    expect ask(cy).status() == 204

    expect ask(di).text_at("dispute") == case.id
    _ = report_trade("favor", "di", "ann", 0)
    expect di.get("/seat").status() == 404 and case.vote(di, 8000).status() == 409
  })
}

test "a trade that's reported after the award leaves it alone" {
  with_server(() => {
    case = open_dispute("lamp", "ann", "bo")
    for voter in case.fill("juror", 2) { _ = case.vote(voter, 700) }
    expect report_trade("later", "juror-buyer-0", "bo").status() == 201
    expect case.show().int_at("award.opinions.size") == 4
  })
}
