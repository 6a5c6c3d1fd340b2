// These tests break each rule in `State.rules` on purpose. The routes never do, so nothing else
// would notice if a rule were weakened or removed.
import ./history { Trade }

fn trade(buyer: Str, seller: Str) -> Trade { Trade { buyer, seller, item: "a lamp", price: 1000 } }

fn is_allowed(before: State, make_edit: fn(edit State)) -> Bool {
  var after = copy before, tx = saved_state.fake_tx("", Moment.epoch())
  make_edit(edit after)
  saved_state.run_rules(before, after, edit tx)
  tx.broken_rule is none
}

test "a trade is never edited or removed" {
  var before = State {}
  before.trades.insert("lamp", trade("ann", "bo"))
  expect is_allowed(before, state => state.trades.insert("vase", trade("ann", "bo")))
  expect not is_allowed(before, state => state.trades.put("lamp", trade("cy", "bo")))
  expect not is_allowed(before, state => state.trades.remove("lamp"))
}
