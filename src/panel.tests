const noon = Moment.epoch() + 12h

// Buyers b0 to b2 and sellers s0 to s2, who judge an item that cost 1,000.
fn full_panel() -> Panel {
  var panel = Panel(1000, 3)
  for i in 0..3 {
    panel.seat("b{i}", :buyer, noon)
    panel.seat("s{i}", :seller, noon)
  }

  panel
}

fn proposal(refund: Cents) -> Vote { Vote { refund, reason: "It's fair." } }

test "when one side's seats are full, the other's stay open" {
  var panel = Panel(1000, 3)
  for i in 0..3 {
    expect panel.has_vacancy(:buyer)
    panel.seat("b{i}", :buyer, noon)
  }

  expect not panel.has_vacancy(:buyer) and panel.has_vacancy(:seller)
}

test "a juror votes once, in time, for no more than the price" {
  var panel = full_panel()
  expect panel.vote("stranger", proposal(0), noon) fails :not_seated
  expect panel.vote("b0", proposal(1001), noon) fails :over_price
  expect panel.vote("b0", proposal(1000), noon + 24h) fails :not_seated
  panel.vote("b0", proposal(1000), noon + 24h - 1ms)
  expect panel.vote("b0", proposal(0), noon) fails :not_seated
}

test "a panel that has made its award takes no more votes" {
  var panel = full_panel()
  for juror in ["b0", "b1", "s0", "s1"] {
    expect panel.award is none and panel.opinions().is_empty()
    panel.vote(juror, proposal(400), noon)
  }

  expect panel.award == 400
  expect panel.vote("b2", proposal(0), noon) fails :not_seated
}

test "opinions are in order of refund and then of reason, whoever gave them" {
  var panel = full_panel()
  panel.vote("b0", Vote { refund: 900, reason: "a" }, noon)
  panel.vote("s0", Vote { refund: 400, reason: "d" }, noon)
  panel.vote("b1", Vote { refund: 400, reason: "b" }, noon)
  panel.vote("s1", Vote { refund: 400, reason: "c" }, noon)
  panel.vote("b2", Vote { refund: 0, reason: "e" }, noon)
  expect panel.opinions().map(vote => vote.reason) == ["e", "b", "c", "d", "a"]
}

test "a silent juror's seat is freed for their own side, and a vote is kept" {
  var panel = full_panel()
  for i, juror in ["b0", "s0", "s1", "s2"] { panel.vote(juror, proposal(100 * i), noon) }
  panel.expire_seats(noon + 24h - 1ms)
  expect not panel.has_vacancy(:buyer)

  panel.expire_seats(noon + 24h)
  expect panel.has_vacancy(:buyer) and not panel.has_vacancy(:seller)
  expect panel.has_seated("b1")
  expect panel.vote("b1", proposal(0), noon) fails :not_seated
}
