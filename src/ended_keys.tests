// What becomes of a member's seats, votes and offers when the marketplace ends or replaces their
// key.
import server/scenarios { kill, start }
import ./scenes {
  ask, end_key, juror, jurors, member, no_offers, open_dispute, refusal, with_server,
}

with scenarios

test "a member whose key is ended loses their vote, and can't come back to the case" {
  with_server(() => {
    lamp = open_dispute("lamp", "ann", "bo", 8000)
    for voter in [juror("cy", :buyer), juror("di", :buyer), juror("ed", :seller)] {
      lamp.sit_and_vote(voter)
    }

    expect end_key("cy").status() == 204
    lamp.sit_and_vote(juror("flo", :seller))
    expect lamp.show().text_at("status") == "deliberating"
    expect lamp.show().json_at("award") == "null"

    cy = member("cy")
    expect ask(cy).status() == 204 and lamp.vote(cy, 8000).status() == 409
    lamp.sit_and_vote(juror("gus", :buyer))
    lamp.expect_award_by(["di", "ed", "flo", "gus"])
  })
}

test "ending a key frees a seat on every undecided panel, and leaves an award as it is" {
  with_server(() => {
    cy = juror("cy", :buyer)
    decided = open_dispute("lamp", "ann", "bo", 8000)
    for voter in [cy, juror("di", :buyer), juror("ed", :seller), juror("flo", :seller)] {
      decided.sit_and_vote(voter)
    }

    first = open_dispute("vase", "al", "bea", 8000)
    first.sit_and_vote(cy)
    for other in jurors("vase", :buyer, 2) { expect ask(other).text_at("dispute") == first.id }

    appealed = open_dispute("rug", "art", "bess", 8000)
    for voter in jurors("rug-buyer", :buyer, 2) { appealed.sit_and_vote(voter) }
    for other in jurors("vase-seller", :seller, 3) {
      expect ask(other).text_at("dispute") == first.id
    }

    for voter in jurors("rug-seller", :seller, 2) { appealed.sit_and_vote(voter) }
    expect appealed.appeal(appealed.seller).status() == 200
    appealed.sit_and_vote(cy)
    for other in jurors("appeal", :buyer, 4) { expect ask(other).text_at("dispute") == appealed.id }

    owed = open_dispute("clock", "abe", "bill", 8000)
    for other in [cy][..] + jurors("clock", :buyer, 2) {
      expect ask(other).text_at("dispute") == owed.id
    }

    newcomers = jurors("new", :buyer, 4)
    expect ask(newcomers[0]).status() == 204
    shown = decided.show()
    expect shown.text_at("status") == "appealable"

    expect end_key("cy").status() == 204
    kill()
    start([])
    expect decided.show().body == shown.body
    decided.expect_award_by(["cy", "di", "ed", "flo"])
    for i, case in [first, appealed, owed] {
      expect ask(newcomers[i]).text_at("dispute") == case.id
    }

    expect ask(newcomers[3]).status() == 204
  })
}

test "replacing a key takes nothing away" {
  with_server(() => {
    lamp = open_dispute("lamp", "ann", "bo", 8000)
    for name in ["cy", "di"] { lamp.sit_and_vote(juror(name, :buyer)) }
    expect ask(juror("ed", :seller)).text_at("dispute") == lamp.id

    (_, ed) = (member("cy"), member("ed"))
    expect lamp.vote(ed, 8000, "Says ed.").status() == 204
    lamp.sit_and_vote(juror("flo", :seller))
    lamp.expect_award_by(["cy", "di", "ed", "flo"])
  })
}

test "with a new key, a member is free for a new case, and a repeat of the ending doesn't touch it" {
  with_server(() => {
    (lamp, vase) = (open_dispute("lamp", "ann", "bo"), open_dispute("vase", "al", "bea"))
    expect ask(juror("cy", :buyer)).text_at("dispute") == lamp.id
    once = scenes.marketplace().with_header("idempotency-key", "end")
    expect once.delete("/members/cy/key").status() == 204

    cy = member("cy")
    expect cy.get("/seat").status() == 404 and ask(cy).text_at("dispute") == vase.id
    expect once.delete("/members/cy/key").status() == 204
    expect vase.vote(cy, 700).status() == 204
  })
}

test "ending a party's key withdraws all of their offers, and replacing it doesn't" {
  with_server(() => {
    lamp = open_dispute("lamp", "ann", "bo", 8000)
    if each(false, true) { lamp.award(2500) }
    vase = open_dispute("vase", "bo", "cy", 8000)
    expect lamp.offer(vase.buyer, 8000).status() == 200
      and vase.offer(vase.buyer, 0).status() == 200
    expect lamp.offer(lamp.buyer, 7000).status() == 200

    _ = member("bo")
    expect lamp.show().json_at("offers") == `{"buyer":7000,"seller":8000}`
    expect vase.seller.get(vase.path()).json_at("offers") == `{"buyer":0,"seller":null}`

    expect end_key("bo").status() == 204
    expect lamp.show().json_at("offers") == `{"buyer":7000,"seller":null}`
    expect vase.seller.get(vase.path()).json_at("offers") == no_offers
    expect refusal(lamp.accept(lamp.buyer, 8000)) == "409 no_such_offer"
    expect lamp.accept(member("bo"), 7000).json_at("settlement")
      == `{"refund":7000,"seller_keeps":1000,"how":"agreed"}`
  })
}

test "ending a party's key gives back no offers, and undoes no settlement" {
  with_server(() => {
    lamp = open_dispute("lamp", "ann", "bo", 8000)
    for _ in 0..20 { expect lamp.offer(lamp.seller, 8000).status() == 200 }
    expect end_key("bo").status() == 204

    bo = member("bo")
    expect refusal(lamp.offer(bo, 100)) == "409 too_many_offers"
    settled = lamp.concede(bo, 8000)
    expect end_key("bo").status() == 204 and lamp.show().body == settled.body
  })
}
