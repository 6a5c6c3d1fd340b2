// Each pair is a buyer and a seller.
fn history_of(pairs: [(Str, Str)]) -> Trades {
  var trades = Trades()
  for at, (buyer, seller) in pairs {
    trades.insert("{at}", Trade { buyer, seller, item: "a lamp", price: 1000 })
  }

  trades
}

fn side_with(sellers: [Str], buyers: [Str]) -> Side? {
  pairs = sellers.map(seller => ("jo"[..], seller)) + buyers.map(buyer => (buyer, "jo"[..]))
  experience(history_of(pairs), "jo").side
}

expect side_with([], []) is none
expect side_with(["a", "b"], ["c", "d"]) is none
expect side_with(["a", "b", "c"], []) == :buyer
expect side_with([], ["a", "b", "c"]) == :seller
expect side_with(["a", "b", "c"], ["a", "b", "c", "c"]) == :seller
expect side_with(["a", "b", "c", "c"], ["a", "b", "c", "d"]) == :buyer
expect side_with(["a", "a", "b", "b"], []) is none
expect side_with(["a", "a", "a"], ["a", "b", "c"]) is none
expect side_with(["a", "aa", "a-"], []) == :buyer

test "one trade links its two members, whichever of them bought" {
  trades = history_of([("ann", "bo")])
  expect are_closely_linked(trades, "ann", "bo") and are_closely_linked(trades, "bo", "ann")
  expect not are_closely_linked(trades, "an", "bo") and not are_closely_linked(trades, "ann", "cy")
}

test "three partners in common are a close link, and many trades with two aren't" {
  var pairs: List<(Str, Str)> = [("ann", "x"), ("x", "bo"), ("y", "ann"), ("y", "bo"), ("ann", "z")]
  for _ in 0..3 { pairs += [("ann", "x"), ("bo", "x")] }
  expect not are_closely_linked(history_of(pairs), "ann", "bo")

  pairs.push(("bo", "z"))
  expect are_closely_linked(history_of(pairs), "ann", "bo")
}

type Person = ann | bo | cy | di | ed | flo

test "links agree with a plain search of the trades" (drawn: List<(Person, Person)>) {
  pairs = drawn.filter(((buyer, seller)) => buyer != seller)
  trades = history_of(pairs.map(((buyer, seller)) => (buyer.name, seller.name)))

  for one in Person.all {
    for other in Person.all {
      in_common = Person.all.count(third => met(pairs, one, third) and met(pairs, other, third))
      expected = one == other or met(pairs, one, other) or in_common >= 3
      expect are_closely_linked(trades, one.name, other.name) == expected
    }
  }
}

fn met(pairs: [(Person, Person)], one: Person, other: Person) -> Bool {
  pairs.has((one, other)) or pairs.has((other, one))
}

test "experience agrees with a plain count of the paid trades" (
  drawn: List<(Person, Person, Bool)>,
) {
  deals = drawn.filter(((buyer, seller, _)) => buyer != seller)
  var trades = Trades()
  for at, (buyer, seller, is_paid) in deals {
    price: Cents = if is_paid { 1 } else { 0 }
    trades.insert("{at}", Trade { buyer: buyer.name, seller: seller.name, item: "a lamp", price })
  }

  for member in Person.all {
    sellers = deals.filter(deal => deal.2 and deal.0 == member).map(deal => deal.1.name)
    buyers = deals.filter(deal => deal.2 and deal.1 == member).map(deal => deal.0.name)
    side: Side? = if buyers.size > sellers.size {
      if Set.of(buyers).size >= 3 { :seller } else { none }
    } else {
      if Set.of(sellers).size >= 3 { :buyer } else { none }
    }

    expect experience(trades, member.name)
      == Experience { purchases: sellers.size, sales: buyers.size, side }
  }
}
