// Different routes, and the job, acting on one seat or offer at the same time. Either order is
// right, and each has one exact outcome.
import tasks
import server/scenarios { Reply, move_clock, wait }
import ./scenes {
  ask, correct_price, end_key, juror, member, open_dispute, refusal, report_trade, with_server,
}

with scenarios

fn replies_at_once(one: concurrent fn() -> Reply, other: concurrent fn() -> Reply) -> List<Reply> {
  simulate(only: [], () => tasks.map_index(2, i => if i == 0 { one() } else { other() }))
}

fn at_once(one: concurrent fn() -> Reply, other: concurrent fn() -> Reply) -> List<Int> {
  replies_at_once(one, other).map(reply => reply.status())
}

test "a volunteer whose trade with a party is reported as they ask doesn't keep the seat" {
  with_server(() => {
    case = open_dispute("lamp", "ann", "bo")
    jo = juror("jo", :buyer)
    statuses = at_once(() => ask(jo), () => report_trade("vase", "jo", "bo"))
    expect statuses == [200, 201] or statuses == [204, 201]
    expect jo.get("/seat").status() == 404
    expect case.vote(jo, 700).status() == if statuses[0] == 200 { 409 } else { 404 }
  })
}

test "a deciding vote counts only if it comes before its juror's trade with a party" {
  with_server(() => {
    case = open_dispute("lamp", "ann", "bo")
    panel = case.fill("juror", 2)
    for voter in panel[1..] { expect case.vote(voter, 700).status() == 204 }

    last = panel[0]
    statuses = at_once(() => case.vote(last, 700), () => report_trade("vase", last.name, "bo"))
    if statuses == [204, 201] {
      expect case.show().int_at("award.opinions.size") == 4
    } else {
      expect statuses == [409, 201] and case.show().json_at("award") == "null"
    }
  })
}

test "a volunteer whose key is ended as they ask doesn't keep the seat" {
  with_server(() => {
    case = open_dispute("lamp", "ann", "bo")
    jo = juror("jo", :buyer)
    statuses = at_once(() => ask(jo), () => end_key("jo"))
    expect statuses == [200, 204] or statuses == [401, 204]

    renewed = member("jo")
    expect renewed.get("/seat").status() == 404
    expect case.vote(renewed, 700).status() == if statuses[0] == 200 { 409 } else { 404 }
  })
}

test "a deciding vote counts only if it comes before its juror's key is ended" {
  with_server(() => {
    case = open_dispute("lamp", "ann", "bo")
    panel = case.fill("juror", 2)
    for voter in panel[1..] { expect case.vote(voter, 700).status() == 204 }

    statuses = at_once(() => case.vote(panel[0], 700), () => end_key(panel[0].name))
    if statuses == [204, 204] {
      expect case.show().int_at("award.opinions.size") == 4
    } else {
      expect statuses == [401, 204] and case.show().json_at("award") == "null"
    }
  })
}

test "a seat that has just run out takes no vote, and goes to one other member" {
  with_server(() => {
    case = open_dispute("lamp", "ann", "bo")
    buyers = scenes.jurors("buyer", :buyer, 5)
    for volunteer in buyers[..3] { expect ask(volunteer).status() == 200 }
    for voter in buyers[1..3] { expect case.vote(voter, 700).status() == 204 }

    move_clock(24h)
    statuses = at_once(() => case.vote(buyers[0], 700), () => ask(buyers[3]))
    expect statuses == [409, 200] or statuses == [409, 204]

    wait(5s)
    expect ask(buyers[3]).text_at("dispute") == case.id and ask(buyers[4]).status() == 204
  })
}

test "of a deciding vote and an acceptance, just one succeeds" {
  with_server(() => {
    lamp = open_dispute("lamp", "ann", "bo", 8000)
    panel = lamp.fill("juror", 2)
    for voter in panel[1..] { expect lamp.vote(voter, 2500).status() == 204 }
    expect lamp.offer(lamp.seller, 5000).status() == 200

    replies = replies_at_once(() => lamp.vote(panel[0], 2500), () => lamp.accept(lamp.buyer, 5000))
    shown = lamp.show()
    if replies[0].status() == 204 {
      expect refusal(replies[1]) == "409 no_such_offer" and shown.text_at("status") == "appealable"
      expect shown.int_at("award.refund") == 2500 and shown.json_at("settlement") == "null"
    } else {
      expect refusal(replies[0]) == "409 not_seated" and replies[1].status() == 200
      expect shown.text_at("status") == "settled" and shown.json_at("award") == "null"
      expect shown.int_at("settlement.refund") == 5000
    }
  })
}

test "an offer can only be accepted before it's replaced, withdrawn or ended" {
  with_server(() => {
    lamp = open_dispute("lamp", "ann", "bo", 8000)
    lamp.award(2500)
    expect lamp.offer(lamp.seller, 5000).status() == 200

    // With each way, this has its status if it comes first, and if it comes second.
    (way, early, late) =
      each(("replace", 200, 409), ("withdraw", 200, 409), ("appeal", 200, 409), ("key", 204, 204))
    statuses = at_once(
      () => lamp.accept(lamp.buyer, 5000),
      () => match way {
        "replace" => lamp.offer(lamp.seller, 100)
        "withdraw" => lamp.withdraw(lamp.seller)
        "appeal" => lamp.appeal(lamp.seller)
        else => end_key("bo")
      },
    )

    if statuses == [200, late] {
      expect lamp.show().int_at("settlement.refund") == 5000
    } else {
      expect statuses == [409, early] and lamp.show().json_at("settlement") == "null"
    }
  })
}

test "when both parties concede at the same time, the first one counts" {
  with_server(() => {
    lamp = open_dispute("lamp", "ann", "bo", 8000)
    statuses = at_once(() => lamp.concede(lamp.buyer, 0), () => lamp.concede(lamp.seller, 8000))
    expect (statuses, lamp.show().int_at("settlement.refund")) is ([200, 409], 0)
      | ([409, 200], 8000)
  })
}

test "an offer that's made as its party's key is ended doesn't stand" {
  with_server(() => {
    lamp = open_dispute("lamp", "ann", "bo", 8000)
    statuses = at_once(() => lamp.offer(lamp.seller, 8000), () => end_key("bo"))
    expect statuses == [200, 204] or statuses == [401, 204]
    expect lamp.show().json_at("offers") == scenes.no_offers
  })
}

test "a volunteer who asks as a dispute is settled owes it no vote" {
  with_server(() => {
    lamp = open_dispute("lamp", "ann", "bo")
    jo = juror("jo", :buyer)
    statuses = at_once(() => ask(jo), () => lamp.concede(lamp.buyer, 0))
    expect statuses == [200, 200] or statuses == [204, 200]
    expect jo.get("/seat").status() == 404
    expect lamp.vote(jo, 700).status() == if statuses[0] == 200 { 409 } else { 404 }
  })
}

test "an offer can only be accepted before its price is corrected" {
  with_server(() => {
    lamp = open_dispute("lamp", "ann", "bo", 8000)
    expect lamp.offer(lamp.seller, 5000).status() == 200
    statuses = at_once(() => lamp.accept(lamp.buyer, 5000), () => correct_price("lamp", 6000))
    shown = lamp.show()
    if statuses == [200, 409] {
      expect shown.int_at("price") == 8000 and shown.int_at("settlement.seller_keeps") == 3000
    } else {
      expect statuses == [409, 200] and shown.json_at("settlement") == "null"
      expect shown.int_at("price") == 6000 and shown.json_at("offers") == scenes.no_offers
    }
  })
}

test "of a deciding vote and a correction, just one succeeds" {
  with_server(() => {
    lamp = open_dispute("lamp", "ann", "bo", 8000)
    panel = lamp.fill("juror", 2)
    for voter in panel[1..] { expect lamp.vote(voter, 2500).status() == 204 }

    statuses = at_once(() => lamp.vote(panel[0], 2500), () => correct_price("lamp", 6000))
    if statuses == [204, 409] {
      expect lamp.show().int_at("award.seller_keeps") == 5500
    } else {
      expect statuses == [409, 200] and lamp.show().json_at("award") == "null"
    }
  })
}

test "a trade that's made free as it's disputed ends up as just one of those" {
  with_server(() => {
    ann = member("ann")
    expect report_trade("lamp", "ann", "bo", 8000).status() == 201
    statuses = at_once(() => scenes.complain(ann, "lamp"), () => correct_price("lamp", 0))
    expect (statuses, ann.get("/me").int_at("purchases")) is ([201, 409], 1) | ([409, 200], 0)
  })
}

test "a seller's concession only counts before its price is corrected" {
  with_server(() => {
    lamp = open_dispute("lamp", "ann", "bo", 8000)
    replies =
      replies_at_once(() => lamp.concede(lamp.seller, 8000), () => correct_price("lamp", 80_000))
    if replies[0].status() == 200 {
      expect refusal(replies[1]) == "409 price_relied_on"
      expect lamp.show().int_at("settlement.refund") == 8000
    } else {
      expect refusal(replies[0]) == "409 not_a_concession" and replies[1].status() == 200
      expect lamp.show().json_at("settlement") == "null"
    }
  })
}

test "a volunteer who asks as the price is corrected only votes if they were shown the new one" {
  with_server(() => {
    lamp = open_dispute("lamp", "ann", "bo", 80_000)
    jo = juror("jo", :buyer)
    replies = replies_at_once(() => ask(jo), () => correct_price("lamp", 8000))
    expect replies[1].status() == 200
    expect (replies[0].int_at("price"), lamp.vote(jo, 8000).status()) is (80_000, 409) | (8000, 204)
  })
}

// Opens a dispute against the shop, which each of these members has bought from.
fn open_against_shop(trade: Str, customers: [Str]) {
  _ = open_dispute(trade, "buyer-{trade}", "shop")
  for name in customers {
    expect report_trade("{trade}-{name}", name, "shop").status() == 201
  }
}

test "whoever loses the last seat passes the cases that they can't judge, and gets any next one" {
  (has_next, is_slow) = (each(false, true), each(false, true))
  with_server(() => {
    lamp = open_dispute("lamp", "ann", "bo")
    for other in scenes.jurors("other", :buyer, 2) { expect ask(other).status() == 200 }
    rivals = [juror("cy", :buyer), juror("di", :buyer)].map(
      each => each.with_header("idempotency-key", "ask")
    )
    open_against_shop("rug", ["cy", "di"])
    next: Text? = if has_next { open_dispute("vase", "al", "bea").id } else { none }

    // Until the winner's seat is on the disk, a search still finds it free.
    if is_slow { scenarios.set_disk_fault(:slow(1s)) }
    replies = replies_at_once(() => ask(rivals[0]), () => ask(rivals[1]))
    given = replies.map(reply => if reply.status() == 204 {
      none
    } else {
      some(reply.text_at("dispute"))
    })

    expect given == [some(lamp.id), next] or given == [next, some(lamp.id)]
    for i, rival in rivals { expect ask(rival).body == replies[i].body }
  })
}

test "a juror who asks as they vote is shown that case or the next that they can judge" {
  with_server(() => {
    lamp = open_dispute("lamp", "ann", "bo")
    jo = juror("jo", :buyer)
    open_against_shop("rug", ["jo"])
    vase = open_dispute("vase", "al", "bea")
    expect ask(jo).text_at("dispute") == lamp.id

    replies = replies_at_once(() => lamp.vote(jo, 700), () => ask(jo))
    expect replies[0].status() == 204
    if replies[1].text_at("dispute") == lamp.id {
      expect jo.get("/seat").status() == 404
    } else {
      expect replies[1].text_at("dispute") == vase.id and jo.get("/seat").body == replies[1].body
    }
  })
}
