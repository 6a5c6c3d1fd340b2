import server/scenarios { anonymous, kill, start }
import ./scenes { report_trade, trade_json, with_server }

with scenarios

test "a trade survives a crash, and can be sent again but not changed" {
  with_server(() => {
    expect report_trade("lamp", "ann", "bo").status() == 201
    kill()
    start([])
    expect report_trade("lamp", "ann", "bo").status() == 200
    expect report_trade("lamp", "ann", "cy").text_at("error") == "trade_differs"
  })
}

test "a trade needs two different members and a price in range" {
  with_server(() => {
    expect report_trade("lamp", "ann", "ann").text_at("error") == "self_trade"
    expect report_trade("lamp", "ann ", "bo").text_at("field") == "buyer"
    expect report_trade("lamp", "ann", "bo", -1).text_at("field") == "price"
    expect report_trade("lamp", "ann", "bo", 1_000_000_000_001).text_at("field") == "price"
    expect report_trade("lamp", "ann", "bo", 1_000_000_000_000).status() == 201
  })
}

test "a stranger can't report a trade" {
  with_server(() => {
    guesser = anonymous().with_header("authorization", "Bearer [REDACTED]")
    for client in [anonymous(), guesser] {
      expect client.put("/trades/lamp", trade_json("ann", "bo")).status() == 401
    }
  })
}
