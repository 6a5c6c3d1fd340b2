// Each pair is a buyer and a seller.
fn history_of(pairs: [(Str, Str)]) -> Trades {
  var trades = Trades()
  for at, (buyer, seller) in pairs {
    trades.insert("{at}", Trade { buyer, seller, item: "a lamp", price: 1000 })
  }

  trades
}

expect Experience { purchases: 2, sales: 2 }.side() is none
expect Experience { purchases: 3, sales: 0 }.side() == :buyer
expect Experience { purchases: 0, sales: 3 }.side() == :seller
expect Experience { purchases: 3, sales: 4 }.side() == :seller
expect Experience { purchases: 4, sales: 4 }.side() == :buyer

test "one trade links its two members, whichever of them bought" {
  trades = history_of([("ann", "bo")])
  expect are_closely_linked(trades, "ann", "bo") and are_closely_linked(trades, "bo", "ann")
  expect not are_closely_linked(trades, "an", "bo") and not are_closely_linked(trades, "ann", "cy")
}

test "three partners in common are a close link, and many trades with two aren't" {
  var pairs: List<(Str, Str)> = [("ann", "x"), ("x", "bo"), ("y", "ann"), ("y", "bo"), ("ann", "z")]
  for _ in 0..3 { pairs += [("ann", "x"), ("bo", "x")] }
  expect not are_closely_linked(history_of(pairs), "ann", "bo")

  pairs.push(("bo", "z"))
  expect are_closely_linked(history_of(pairs), "ann", "bo")
}

type Person = ann | bo | cy | di | ed | flo

test "links agree with a plain search of the trades" (drawn: List<(Person, Person)>) {
  pairs = drawn.filter(((buyer, seller)) => buyer != seller)
  trades = history_of(pairs.map(((buyer, seller)) => (buyer.name, seller.name)))

  for one in Person.all {
    for other in Person.all {
      in_common = Person.all.count(third => met(pairs, one, third) and met(pairs, other, third))
      expected = one == other or met(pairs, one, other) or in_common >= 3
      expect are_closely_linked(trades, one.name, other.name) == expected
    }
  }
}

fn met(pairs: [(Person, Person)], one: Person, other: Person) -> Bool {
  pairs.has((one, other)) or pairs.has((other, one))
}
