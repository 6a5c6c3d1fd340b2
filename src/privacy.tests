// Each scene is played twice, with different secrets, and outsiders have to be sent the same bytes.
// Both of a dispute's panels have a seat that expired, and one that was struck after its vote.
import server/scenarios { Reply, TestClient, anonymous, move_clock, wait }
import server/two_worlds { Worlds }
import ./scenes { Case, ask, juror, jurors, marketplace, open_dispute, report_trade, with_server }

with scenarios

type Round = first | appeal

// The members who come up for one panel.
data Pool {
  round: Round,
  silent: TestClient,
  struck: TestClient,
  stand_in: TestClient,
  voters: List<TestClient>,  // the buyers and then the sellers, just enough to make an award
}

fn pool(round: Round) -> Pool {
  per_side = if round is :first { 2 } else { 3 }
  Pool {
    round,
    silent: juror("{round}-silent", :buyer),
    struck: juror("{round}-struck", :seller),
    stand_in: juror("{round}-stand-in", :seller),
    voters: jurors("{round}-buyer", :buyer, per_side) + jurors("{round}-seller", :seller, per_side),
  }
}

// A party knows of their own trades and of the time, so only taking the two seats is secret.
fn lose_two_seats(edit worlds: Worlds, case: Case, pool: Pool, outsiders: [TestClient]) {
  _ = worlds.secretly(owner: pool.struck, outsiders, () => {
    expect ask(pool.silent).text_at("dispute") == case.id
    case.sit_and_propose(pool.struck, 700, "Discarded.")
  })

  move_clock(24h)
  wait(5s)
  expect report_trade("{pool.round}-vase", "ann", pool.struck.name).status() == 201
  expect pool.silent.get("/seat").status() == 404
  try_again(case, pool.struck)
}

// `two_worlds` needs a secret's owner to see it. This gets 409 if they have sat, and otherwise 404.
fn try_again(case: Case, owner: TestClient) { _ = case.vote(owner, 700) }

// Gives the voters an opinion each, in their order.
fn give_opinions(case: Case, voters: [TestClient]) -> Reply {
  replies = List.filled_by(voters.size, i => case.sit_and_propose(voters[i], 700, "Reason {i}"))
  replies[0]
}

// The secrets are who sat, for which side, and who gave which opinion. The award's time isn't one.
fn decide(edit worlds: Worlds, case: Case, pool: Pool, outsiders: [TestClient]) {
  lose_two_seats(edit worlds, case, pool, outsiders)
  others = pool.voters[1..]
  _ = worlds.secretly_either(
    owner: others[0],
    outsiders,
    () => give_opinions(case, others),
    () => give_opinions(case, others[1..].reversed() + [pool.stand_in]),
  )

  try_again(case, others[0])
  _ = case.sit_and_propose(pool.voters[0], 700, "The last word.")
  expect case.show().int_at("award.opinions.size") == pool.voters.size
  expect not case.show().contains("Discarded.")
}

fn decide_and_appeal(edit worlds: Worlds, case: Case, outsiders: [TestClient]) {
  decide(edit worlds, case, pool(:first), outsiders)
  first_award = case.show().json_at("award")
  expect case.appeal(case.seller).json_at("appeal.first_award") == first_award
}

test "an award tells nobody who gave which opinion, or that a seat was lost" {
  set_time_limit(120s)
  round = each(Round.all)
  two_worlds.run(with_server, worlds => {
    case = open_dispute("lamp", "ann", "bo")
    outsiders = [case.buyer, case.seller, marketplace(), anonymous()]
    if round is :appeal { decide_and_appeal(edit worlds, case, outsiders) }
    decide(edit worlds, case, pool(round), outsiders)

    // `two_worlds` can't find an offer to accept by itself, or any way to settle a final dispute.
    for outsider in outsiders {
      _ = case.accept(outsider, 700)
      if round is :appeal { _ = case.try_to_settle(outsider, 700) }
    }
  })
}

test "until an award, nobody can tell that a juror has voted or lost a seat" {
  set_time_limit(120s)
  round = each(Round.all)
  two_worlds.run(with_server, worlds => {
    case = open_dispute("lamp", "ann", "bo")
    colleague = juror("colleague", :seller)
    outsiders = [case.buyer, case.seller, colleague, marketplace(), anonymous()]
    if round is :appeal { decide_and_appeal(edit worlds, case, outsiders) }

    members = pool(round)
    lose_two_seats(edit worlds, case, members, outsiders)
    expect ask(colleague).text_at("dispute") == case.id
    voter = members.voters[0]
    _ = worlds.secretly(owner: voter, outsiders, () => case.sit_and_propose(voter, 700, "Secret."))
    try_again(case, voter)

    // Each of these is refused, and a refusal could tell too.
    for outsider in outsiders {
      _ = case.appeal(outsider)
      _ = case.answer(outsider)
      _ = case.vote(outsider, 10_001)
      _ = case.accept(outsider, 700)
    }
  })
}

// Above, the voter never sits in the other world. Here they sit in both, so this would also catch a
// reply that counted the votes that are still owed.
test "until the award, neither the parties nor the other jurors can tell that someone has voted" {
  two_worlds.run(with_server, worlds => {
    case = open_dispute("lamp", "ann", "bo")
    panel = case.fill("juror", 1)
    _ = worlds.secretly(
      owner: panel[0],
      outsiders: [case.buyer, case.seller, panel[1], anonymous()],
      () => case.vote(panel[0], 700),
    )

    for outsider in [case.buyer, case.seller, panel[1], anonymous()] {
      _ = case.appeal(outsider)
      _ = case.accept(outsider, 700)
    }
  })
}

test "ending a key tells nobody whether its member was a juror" {
  set_time_limit(120s)
  has_voted = each(false, true)
  two_worlds.run(with_server, worlds => {
    case = open_dispute("lamp", "ann", "bo")
    outsiders = [case.buyer, case.seller, marketplace(), anonymous()]
    jo = juror("jo", :buyer)
    _ = worlds.secretly(owner: jo, outsiders, () => {
      if has_voted { case.sit_and_propose(jo, 700, "Discarded.") } else { ask(jo) }
    })

    expect scenes.end_key("jo").status() == 204 and scenes.end_key("jo").status() == 404
    try_again(case, scenes.member("jo"))
    for outsider in outsiders {
      _ = case.appeal(outsider)
      _ = case.accept(outsider, 700)
    }
  })
}

test "a settlement tells nobody whether its panel had any votes" {
  set_time_limit(120s)
  round = each(Round.all)
  two_worlds.run(with_server, worlds => {
    case = open_dispute("lamp", "ann", "bo")
    outsiders = [case.buyer, case.seller, marketplace(), anonymous()]
    if round is :appeal {
      case.award(2500)
      expect case.appeal(case.seller).status() == 200
    }

    voters = jurors("voter", :buyer, 3)
    _ = worlds.secretly(owner: voters[0], outsiders, () => give_opinions(case, voters))
    expect case.offer(case.seller, 700).status() == 200
    expect case.accept(case.buyer, 700).status() == 200

    try_again(case, voters[0])
    expect report_trade("vase", "ann", voters[1].name).status() == 201
    expect scenes.end_key(voters[2].name).status() == 204
    for outsider in outsiders {
      _ = case.appeal(outsider)
      _ = case.answer(outsider)
      _ = case.try_to_settle(outsider, 700)
    }
  })
}

// At one of these prices, the first votes would be a minority above it, the second a half, and the
// third would decide the award.
test "correcting a price tells nobody of the votes" {
  set_time_limit(120s)
  refunds: List<Int> = each([700, 700], [700, 700, 700], [699, 699, 7000, 8000])
  two_worlds.run(with_server, worlds => {
    case = open_dispute("lamp", "ann", "bo")
    outsiders = [case.buyer, case.seller, marketplace(), anonymous()]
    voters = jurors("buyer", :buyer, 3) + jurors("seller", :seller, 1)
    _ = worlds.secretly(owner: voters[0], outsiders, () => {
      for i, refund in refunds { _ = case.sit_and_propose(voters[i], refund) }

      ask(voters[0])
    })

    for price in [20_000, 699, 1] { expect scenes.correct_price("lamp", price).status() == 200 }

    try_again(case, voters[0])
    for outsider in outsiders {
      _ = case.appeal(outsider)
      _ = case.accept(outsider, 1)
    }
  })
}

// Each of these is refused, and a refusal could tell too.
fn try_as_jurors(case: Case, panel: [TestClient]) {
  for member in panel {
    _ = case.try_to_settle(member, 700)
    _ = case.appeal(member)
    _ = case.vote(member, 10_001)
  }
}

test "a juror can't tell that there's an offer" {
  set_time_limit(120s)
  two_worlds.run(with_server, worlds => {
    case = open_dispute("lamp", "ann", "bo")
    panel = case.fill("juror", 1)
    _ = worlds.secretly(owner: case.seller, panel, () => case.offer(case.seller, 700))
    try_as_jurors(case, panel)
  })
}

test "a juror can't tell whether a settlement or an award released them" {
  set_time_limit(120s)
  two_worlds.run(with_server, worlds => {
    case = open_dispute("lamp", "ann", "bo")
    panel = case.fill("juror", 3)
    for voter in panel[1..4] { expect case.vote(voter, 2500).status() == 204 }
    expect case.offer(case.seller, 700).status() == 200

    outsiders = panel[3..5]  // One has voted, and one hasn't.
    _ = worlds.secretly_either(
      owner: case.buyer,
      outsiders,
      () => case.accept(case.buyer, 700),
      () => case.vote(panel[0], 2500),
    )

    try_as_jurors(case, outsiders)
  })
}
