import tasks
import server/scenarios
import ./scenes {
  Case, ask, complain, juror, jurors, member, open_dispute, report_trade, with_server,
}

with scenarios

test "a volunteer gets the oldest case, without its parties' names, and keeps it" {
  with_server(() => {
    (lamp, _) = (open_dispute("lamp", "annabel", "boris"), open_dispute("vase", "cy", "di"))
    volunteer = juror("jo", :seller)
    expect volunteer.get("/seat").status() == 404

    seat = ask(volunteer)
    expect seat.text_at("dispute") == lamp.id and seat.text_at("sits_as") == "seller"
    expect seat.text_at("answer") == "I packed it well."
    expect not seat.contains("annabel") and not seat.contains("boris")
    expect ask(volunteer).body == seat.body and volunteer.get("/seat").body == seat.body
    expect volunteer.get(lamp.path()).status() == 404
  })
}

test "a new member is refused, and nobody is seated before the seller's answer" {
  with_server(() => {
    _ = report_trade("lamp", "ann", "bo")
    _ = complain(member("ann"), "lamp")
    expect ask(member("new")).text_at("error") == "inexperienced"
    expect ask(juror("jo", :buyer)).status() == 204
  })
}

test "a party, and anyone close to one, is passed on to the next case" {
  with_server(() => {
    close = [juror("ann", :buyer), juror("customer", :buyer), juror("supplier", :seller)]
    _ = report_trade("t1", "customer", "bo")
    _ = report_trade("t2", "ann", "supplier")
    for i in 0..3 {
      _ = report_trade("a{i}", "friend-{i}", "bo")
      _ = report_trade("b{i}", "friend-{i}", "neighbor")
    }

    _ = report_trade("lamp", "ann", "bo")
    id = complain(close[0], "lamp").text_at("id")
    lamp = Case { id, buyer: close[0], seller: member("bo") }
    expect lamp.answer(lamp.seller).status() == 200
    vase = open_dispute("vase", "cy", "di")
    for client in close[..] + [member("neighbor")] {
      expect ask(client).text_at("dispute") == vase.id
    }

    expect ask(juror("stranger", :buyer)).text_at("dispute") == id
  })
}

test "when four buyers ask at once, three are seated, and the sellers' seats stay free" {
  with_server(() => {
    _ = open_dispute("lamp", "ann", "bo")
    buyers = jurors("buyer", :buyer, 4)
    statuses = simulate(only: [], () => tasks.map_index(4, i => ask(buyers[i]).status()))
    expect statuses.sorted() == [200, 200, 200, 204]
    expect jurors("seller", :seller, 4).map(each => ask(each).status()) == [200, 200, 200, 204]
  })
}

test "asking again for a seat doesn't store another copy of the case" {
  with_server(() => {
    case = open_dispute("lamp", "ann", "bo")
    jo = juror("jo", :buyer)
    expect ask(jo).text_at("dispute") == case.id
    copies = scenarios.count_writes_containing("It came in pieces.")
    expect copies > 0

    for i in 0..3 {
      expect ask(jo.with_header("idempotency-key", "ask-{i}")).text_at("dispute") == case.id
    }

    expect scenarios.count_writes_containing("It came in pieces.") == copies
  })
}

test "a repeat of the request that gave a seat doesn't give another" {
  with_server(() => {
    (lamp, _) = (open_dispute("lamp", "ann", "bo"), open_dispute("vase", "cy", "di"))
    jo = juror("jo", :buyer)
    first = ask(jo.with_header("idempotency-key", "ask"))
    expect lamp.vote(jo, 700).status() == 204
    expect ask(jo.with_header("idempotency-key", "ask")).body == first.body
    expect jo.get("/seat").status() == 404
  })
}

test "a request that finds no case doesn't use up its idempotency key" {
  with_server(() => {
    once = juror("jo", :buyer).with_header("idempotency-key", "ask")
    expect ask(once).status() == 204

    lamp = open_dispute("lamp", "ann", "bo", 8000)
    seat = ask(once)
    expect seat.status() == 200 and seat.text_at("dispute") == lamp.id
    expect once.get("/seat").body == seat.body
  })
}

test "when seven buyers ask at once, they fill two cases, and only one is turned away" {
  with_server(() => {
    (lamp, vase) = (open_dispute("lamp", "ann", "bo"), open_dispute("vase", "cy", "di"))
    buyers = jurors("buyer", :buyer, 7)
    replies = simulate(only: [], () => tasks.map_index(7, i => ask(buyers[i])))
    expect replies.count(reply => reply.status() == 204) == 1
    for case in [lamp, vase] { expect replies.count(reply => reply.contains(case.id)) == 3 }
  })
}
