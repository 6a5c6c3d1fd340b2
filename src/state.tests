// These tests break each rule in `State.rules` on purpose. The routes never do, so nothing else
// would notice if a rule were weakened or removed. Each names the first rule that should refuse its
// change, since a later one often would too.
import ./dispute { Complaint }
import ./history { Trade }
import ./panel { Vote }
import ./queue
import ./records
import ./terms { Side }

const now = Moment.epoch()
const complaint = Complaint { problem: :damaged, statement: "It broke." }

fn trade(buyer: Str, seller: Str) -> Trade { Trade { buyer, seller, item: "a lamp", price: 1000 } }

// `by` is the member who makes the change, and `at` is when.
fn broken_rule(
  before: State,
  by: Str = "jo",
  at: Moment = now,
  role: Int = 0,
  make_edit: fn(edit State),
) -> Text? {
  var after = copy before, tx = saved_state.fake_tx("{member_prefix}{by}", at, role)
  make_edit(edit after)
  saved_state.run_rules(before, after, edit tx)
  "{try tx.broken_rule}"
}

test "a trade only changes in its price, by the marketplace" {
  rule = "a trade only changes in its price, by the marketplace"
  var before = State {}
  before.trades.insert("lamp", trade("ann", "bo"))
  expect broken_rule(before, state => state.trades.insert("vase", trade("ann", "bo"))) is none

  cheaper = Trade { ..trade("ann", "bo"), price: 500 }
  expect broken_rule(before, role: marketplace_role, state => state.trades.put("lamp", cheaper))
    is none
  expect broken_rule(before, by: "bo", state => state.trades.put("lamp", cheaper)) == rule

  role = each(0, marketplace_role)
  for other in [trade("cy", "bo"), trade("ann", "cy"), Trade { ..cheaper, item: "a vase" }] {
    expect broken_rule(before, role: role, state => state.trades.put("lamp", other)) == rule
  }

  expect broken_rule(before, role: role, state => state.trades.remove("lamp")) == rule
}

// Ann's dispute with Bo, which is waiting for jurors.
fn lamp_dispute() -> Dispute {
  var dispute = Dispute("lamp", trade("ann", "bo"), complaint, now)
  dispute.give_answer("It didn't.", now)
  dispute
}

// Gives the member three purchases, from shops that have nothing to do with the lamp.
fn add_purchases(edit state: State, member: Str) {
  for i in 0..3 {
    state.trades.insert("{member}-{i}", trade(member, "{member}-shop-{i}"))
  }
}

fn seat(edit state: State, juror: Str, side: Side = :buyer) {
  expect state.disputes.update("d", dispute => dispute.seat(juror, side, now))
}

test "nobody is seated to judge a party they have traded with" {
  rule = "nobody is seated to judge a party they have traded with"
  var before = State {}
  before.disputes.insert("d", lamp_dispute())
  before.trades.insert("vase", trade("customer", "bo"))
  before.trades.insert("rug", trade("ann", "supplier"))
  for member in ["stranger", "customer", "supplier"] { add_purchases(edit before, member) }
  expect broken_rule(before, "stranger", now, state => seat(edit state, "stranger")) is none
  expect broken_rule(before, "customer", now, state => seat(edit state, "customer")) == rule
  expect broken_rule(before, "supplier", now, state => seat(edit state, "supplier")) == rule
}

test "a new seat is its caller's, unused, and on their own side" {
  rule = "a new seat is its caller's, unused, and on their own side"
  var before = State {}
  before.disputes.insert("d", lamp_dispute())
  expect broken_rule(before, state => seat(edit state, "jo")) == rule

  for i in 0..3 {
    before.trades.insert("gift-{i}", Trade { ..trade("jo", "friend-{i}"), price: 0 })
    before.trades.insert("repeat-{i}", trade("jo", "shop"))
  }

  expect broken_rule(before, state => seat(edit state, "jo")) == rule

  add_purchases(edit before, "jo")
  expect broken_rule(before, state => seat(edit state, "jo")) is none
  expect broken_rule(before, state => seat(edit state, "jo", :seller)) == rule
  expect broken_rule(before, by: "ann", state => seat(edit state, "jo")) == rule
  expect broken_rule(before, state => {
    seat(edit state, "jo")
    vote_as_jo(edit state, 400)
  }) == rule
}

// Seats four jurors who all propose `refund`.
fn appealable_dispute(refund: Int) -> Dispute {
  var dispute = lamp_dispute()
  for i in 0..4 {
    dispute.seat("juror-{i}", if i < 2 { :buyer } else { :seller }, now)
    dispute.vote("juror-{i}", Vote { refund, reason: "It's fair." }, now)
  }

  dispute
}

fn decided_dispute(refund: Int) -> Dispute {
  var dispute = appealable_dispute(refund)
  dispute.catch_up(now + 72h)
  dispute
}

test "a final dispute never changes" {
  rule = "a final dispute never changes"
  var before = State {}
  before.disputes.insert("d", decided_dispute(400))
  expect broken_rule(before, state => state.disputes.put("d", decided_dispute(500))) == rule
  expect broken_rule(before, state => state.disputes.remove("d")) == rule
}

fn conceded(take dispute: Dispute, by: Side) -> Dispute {
  dispute.concede(by, if by is :buyer { 0 } else { 1000 }, now)
  dispute
}

test "a settled dispute never changes" {
  rule = "a settled dispute never changes"
  var before = State {}
  before.disputes.insert("d", conceded(lamp_dispute(), :buyer))
  for other in [conceded(lamp_dispute(), :seller), lamp_dispute()] {
    expect broken_rule(before, "bo", now, state => state.disputes.put("d", other)) == rule
  }

  expect broken_rule(before, state => state.disputes.remove("d")) == rule
}

test "a dispute remembers everyone who has sat on it" {
  rule = "a dispute remembers everyone who has sat on it"
  var before = State {}
  before.disputes.insert("d", lamp_dispute())
  seat(edit before, "jo")
  expect broken_rule(before, at: now + 24h, state => queue.catch_up(edit state, "d", now + 24h))
    is none
  expect broken_rule(before, state => state.disputes.put("d", lamp_dispute())) == rule
  expect broken_rule(before, state => state.disputes.remove("d")) == rule
}

test "a juror who trades with a party stops judging them" {
  rule = "a juror who trades with a party stops judging them"
  var before = State {}
  before.disputes.insert("d", lamp_dispute())
  seat(edit before, "jo")
  for deal in [trade("jo", "bo"), trade("ann", "jo")] {
    expect broken_rule(before, state => records.add_trade(edit state, "vase", deal)) is none
    expect broken_rule(before, state => state.trades.insert("vase", deal)) == rule
  }
}

// Jo has a seat on the lamp's dispute, and hasn't voted.
fn with_jo_seated() -> State {
  var state = State {}
  state.disputes.insert("d", lamp_dispute())
  seat(edit state, "jo")
  state
}

fn vote_as_jo(edit state: State, refund: Int) {
  vote = Vote { refund, reason: "It's fair." }
  expect state.disputes.update("d", dispute => dispute.vote("jo", vote, now))
}

const seat_rule =
  "only its juror's vote, its deadline, a trade, an ended key or a new price changes a seat"

test "a vote is only saved by its own juror, in time" {
  before = with_jo_seated()
  expect broken_rule(before, at: now + 24h - 1ms, state => vote_as_jo(edit state, 400)) is none
  expect broken_rule(before, at: now + 24h, state => vote_as_jo(edit state, 400)) == seat_rule
  expect broken_rule(before, by: "ann", state => vote_as_jo(edit state, 400)) == seat_rule
}

// Jo's seat, and any vote, as they would be if the lamp had always cost 2,000.
fn raise_price_under_jo(edit state: State, refund: terms.Cents?) {
  dearer = Trade { ..trade("ann", "bo"), price: 2000 }
  var dispute = Dispute("lamp", dearer, complaint, now)
  dispute.give_answer("It didn't.", now)
  dispute.seat("jo", :buyer, now)
  state.trades.put("lamp", dearer)
  state.disputes.put("d", dispute)
  if refund is some(cents) { vote_as_jo(edit state, cents) }
}

test "a new vote is for no more than the price" {
  expect broken_rule(with_jo_seated(), state => raise_price_under_jo(edit state, 1001)) == seat_rule
}

test "a new price leaves no seat, vote or award" {
  var before = with_jo_seated()
  before.trades.insert("lamp", trade("ann", "bo"))
  refund: terms.Cents? = each(none, some(400))
  if refund is some(cents) { vote_as_jo(edit before, cents) }

  role = marketplace_role
  expect broken_rule(before, role: role, state => correct_lamp(edit state)) is none
  expect broken_rule(before, role: role, state => raise_price_under_jo(edit state, refund))
    == "a new price leaves no seat, vote or award"
}

test "a vote isn't changed or taken back, even by its juror" {
  var before = with_jo_seated(), changed = with_jo_seated()
  vote_as_jo(edit before, 400)
  vote_as_jo(edit changed, 500)
  for other in [changed, with_jo_seated()] {
    dispute = other.disputes.get("d") else panic("it was inserted")
    expect broken_rule(before, state => state.disputes.put("d", dispute)) == seat_rule
  }
}

test "a seat isn't expired early, or struck without a trade" {
  before = with_jo_seated()
  expect broken_rule(
    before,
    at: now + 24h - 1ms,
    state => queue.catch_up(edit state, "d", now + 24h),
  ) == seat_rule
  expect broken_rule(before, state => {
    expect state.disputes.update("d", dispute => dispute.strike("jo"))
  }) == seat_rule
}

test "a seat is struck when the marketplace ends its juror's key, and for no other change of key" {
  var before = with_jo_seated()
  role = marketplace_role
  expect broken_rule(before, role: role, state => records.end_key(edit state, "jo")) == seat_rule

  for member in ["jo", "al"] { before.keys.put(member, Key { hash: member }) }
  expect broken_rule(before, role: role, state => records.end_key(edit state, "jo")) is none
  expect broken_rule(before, by: "ann", state => records.end_key(edit state, "jo")) == seat_rule
  expect broken_rule(before, role: role, state => {
    records.end_key(edit state, "jo")
    state.keys.put("jo", Key { hash: "new" })
    state.keys.remove("al")
  }) == seat_rule
}

test "a member whose key is ended stops judging" {
  var before = with_jo_seated()
  if each(false, true) { vote_as_jo(edit before, 400) }
  before.keys.put("jo", Key { hash: "old" })
  expect broken_rule(before, state => state.keys.put("jo", Key { hash: "new" })) is none
  expect broken_rule(before, state => state.keys.remove("jo"))
    == "a member whose key is ended stops judging"
}

// Bo has offered 400 on the lamp's dispute.
fn with_offer(take dispute: Dispute) -> State {
  var state = State {}
  dispute.offer(:seller, 400, now)
  state.disputes.insert("d", dispute)
  for member in ["ann", "bo"] { state.keys.put(member, Key { hash: member }) }
  state
}

test "a member whose key is ended has no standing offer" {
  (before, role) = (with_offer(lamp_dispute()), marketplace_role)
  expect broken_rule(before, role: role, state => records.end_key(edit state, "bo")) is none
  expect broken_rule(before, role: role, state => state.keys.remove("ann")) is none
  expect broken_rule(before, role: role, state => state.keys.remove("bo"))
    == "a member whose key is ended has no standing offer"
}

fn edit_dispute(edit state: State, change: fn(edit Dispute) fails terms.Refusal) {
  expect state.disputes.update("d", change)
}

test "only a party who accepts or concedes settles a dispute" {
  rule = "only a party who accepts or concedes settles a dispute"
  before = with_offer(lamp_dispute())
  for caller in ["ann", "bo", "jo"] {
    accepted = broken_rule(before, caller, now, state => {
      edit_dispute(edit state, dispute => dispute.accept(:buyer, 400, now))
    })

    expect accepted == if caller == "ann" { none } else { some(rule) }
    for (party, side, refund) in [("ann", Side.buyer, 0), ("bo", Side.seller, 1000)] {
      given_up = broken_rule(before, caller, now, state => {
        edit_dispute(edit state, dispute => dispute.concede(side, refund, now))
      })

      expect given_up == if caller == party { none } else { some(rule) }
    }
  }

  // Ann can't make up Bo's offer.
  expect broken_rule(before, "ann", now, state => {
    edit_dispute(edit state, dispute => dispute.offer(:seller, 900, now))
    edit_dispute(edit state, dispute => dispute.accept(:buyer, 900, now))
  }) == rule

  var unopened = State {}
  unopened.trades.insert("lamp", trade("ann", "bo"))
  settled = conceded(lamp_dispute(), :buyer)
  expect broken_rule(unopened, "ann", now, state => state.disputes.insert("d", settled)) == rule
}

const offer_rule = "only its party, new facts or an ended key changes an offer"

test "nobody makes or withdraws an offer for a party" {
  before = with_offer(lamp_dispute())
  for caller in ["ann", "bo", "jo"] {
    expected: Text? = if caller == "bo" { none } else { offer_rule }
    expect broken_rule(before, caller, now, state => {
      edit_dispute(edit state, dispute => dispute.offer(:seller, 900, now))
    }) == expected

    expect broken_rule(before, caller, now, state => {
      edit_dispute(edit state, dispute => dispute.withdraw(:seller, now))
    }) == expected
  }

  expect broken_rule(before, role: marketplace_role, state => {
    records.end_key(edit state, "ann")
    edit_dispute(edit state, dispute => dispute.drop_offer("bo"))
  }) == offer_rule
}

test "a party's count of offers never goes down" {
  before = with_offer(lamp_dispute())
  expect broken_rule(before, "bo", now, state => state.disputes.put("d", lamp_dispute()))
    == offer_rule
}

test "no offer stands after an appeal" {
  before = with_offer(appealable_dispute(400))
  expect broken_rule(before, "ann", now, state => {
    edit_dispute(edit state, dispute => dispute.lodge_appeal(:buyer, now))
  }) is none

  // This has the same offer and the same count as before.
  var kept = appealed_by_buyer(400)
  kept.offer(:seller, 400, now)
  expect broken_rule(before, "ann", now, state => state.disputes.put("d", kept)) == offer_rule
}

fn appealed_by_buyer(refund: Int) -> Dispute {
  var dispute = appealable_dispute(refund)
  dispute.lodge_appeal(:buyer, now)
  dispute
}

test "an award stands unless a party appeals or settles in time" {
  rule = "an award stands unless a party appeals or settles in time"
  var before = State {}
  before.disputes.insert("d", appealable_dispute(400))
  (appealed, decided) = (appealed_by_buyer(400), decided_dispute(400))
  expect broken_rule(before, "ann", now + 72h - 1ms, state => state.disputes.put("d", appealed))
    is none
  expect broken_rule(before, "ann", now + 72h, state => state.disputes.put("d", appealed)) == rule
  expect broken_rule(before, "bo", now, state => state.disputes.put("d", appealed)) == rule
  expect broken_rule(before, "ann", now, state => state.disputes.put("d", appealed_by_buyer(500)))
    == seat_rule

  expect broken_rule(before, at: now + 72h, state => state.disputes.put("d", decided)) is none
  expect broken_rule(before, at: now + 72h - 1ms, state => state.disputes.put("d", decided)) == rule

  settled = conceded(appealable_dispute(400), :buyer)
  expect broken_rule(before, "ann", now + 72h - 1ms, state => state.disputes.put("d", settled))
    is none
  expect broken_rule(before, "ann", now + 72h, state => state.disputes.put("d", settled)) == rule
}

test "a first award can be appealed for 72 hours" {
  rule = "a first award can be appealed for 72 hours"
  var before = with_jo_seated()
  for i in 0..3 {
    expect before.disputes.update("d", dispute => {
      dispute.seat("juror-{i}", :seller, now)
      dispute.vote("juror-{i}", Vote { refund: 400, reason: "It's fair." }, now)
    })
  }

  expect broken_rule(before, state => vote_as_jo(edit state, 400)) is none
  expect broken_rule(before, at: now + 1ms, state => vote_as_jo(edit state, 400)) == rule
  expect broken_rule(before, state => {
    vote_as_jo(edit state, 400)
    queue.catch_up(edit state, "d", now + 72h)
  }) == rule
}

test "a dispute has its trade's parties and price" {
  rule = "a dispute has its trade's parties and price"
  var before = State {}
  expect broken_rule(before, state => state.disputes.insert("d", lamp_dispute())) == rule

  before.trades.insert("lamp", trade("ann", "bo"))
  expect broken_rule(before, state => state.disputes.insert("d", lamp_dispute())) is none

  dearer = Dispute("lamp", Trade { ..trade("ann", "bo"), price: 2000 }, complaint, now)
  expect broken_rule(before, state => state.disputes.insert("d", dearer)) == rule
  before.disputes.insert("d", lamp_dispute())
  expect broken_rule(before, state => state.disputes.put("d", dearer)) == rule
}

fn correct_lamp(edit state: State) { records.correct_price(edit state, "lamp", 500) }

test "a trade's price is corrected in its dispute too" {
  var before = with_offer(lamp_dispute())
  before.trades.insert("lamp", trade("ann", "bo"))
  expect broken_rule(before, role: marketplace_role, state => correct_lamp(edit state)) is none
  expect broken_rule(before, role: marketplace_role, state => {
    state.trades.put("lamp", Trade { ..trade("ann", "bo"), price: 500 })
  }) == "a trade's price is corrected in its dispute too"
}

test "no offer stands after a correction" {
  var before = with_offer(lamp_dispute())
  before.trades.insert("lamp", trade("ann", "bo"))

  // This has the same offer and the same count as before.
  var kept = lamp_dispute()
  kept.correct_price(500)
  kept.offer(:seller, 400, now)
  expect broken_rule(before, role: marketplace_role, state => {
    correct_lamp(edit state)
    state.disputes.put("d", kept)
  }) == offer_rule
}
