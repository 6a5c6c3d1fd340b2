// The marketplace's correction of a trade's price.
import server/scenarios { anonymous, kill, start, stored_rows, wait }
import ./scenes {
  ask, complain, correct_price, juror, jurors, marketplace, member, no_offers, open_dispute,
  open_unanswered, refusal, report_trade, with_server,
}

with scenarios

test "a corrected price is the trade's from then on" {
  with_server(() => {
    wrong = `{"buyer":"ann","seller":"bo","item":"Vase","price":80000}`
    right = `{"buyer":"ann","seller":"bo","item":"Vase","price":8000}`
    expect marketplace().put("/trades/vase", wrong).status() == 201
    for _ in 0..2 {
      reply = correct_price("vase", 8000)
      expect reply.status() == 200 and reply.body == right
    }

    expect marketplace().put("/trades/vase", right).status() == 200
    expect refusal(marketplace().put("/trades/vase", wrong)) == "409 trade_differs"

    kill()
    start([])
    expect complain(member("ann"), "vase").int_at("price") == 8000
  })
}

test "only the marketplace corrects a price, of a known trade, with a well-formed body" {
  with_server(() => {
    expect report_trade("vase", "ann", "bo", 8000).status() == 201
    for name in ["ann", "bo"] {
      expect member(name).put("/trades/vase/price", `{"price":500}`).status() == 403
    }

    expect anonymous().put("/trades/vase/price", `{"price":500}`).status() == 401
    for price in [-1, 1_000_000_000_001] { expect correct_price("vase", price).status() == 400 }
    for body in [`{"price":1.5}`, `{"price":500,"buyer":"cy"}`, `{"price":null}`, `{}`] {
      expect marketplace().put("/trades/vase/price", body).status() == 400
    }

    expect correct_price("rug", 500).status() == 404
    expect report_trade("rug", "ann", "bo").status() == 201
    expect report_trade("vase", "ann", "bo", 8000).status() == 200
  })
}

test "a new price ends both offers, which still count, and the same price ends none" {
  with_server(() => {
    lamp = open_unanswered("lamp", "ann", "bo", 8000)
    (ann, bo) = (lamp.buyer, lamp.seller)
    expect lamp.offer(ann, 7000).status() == 200
    for i in 1..=20 { expect lamp.offer(bo, 100 * i).status() == 200 }

    wait(1h)
    earlier = lamp.show()
    expect earlier.json_at("offers") == `{"buyer":7000,"seller":2000}`
    expect correct_price("lamp", 8000).status() == 200 and lamp.show().body == earlier.body

    expect correct_price("lamp", 6000).status() == 200
    shown = lamp.show()
    expect shown.int_at("price") == 6000 and shown.json_at("offers") == no_offers
    expect shown.text_at("status") == "awaiting_answer"
    expect shown.text_at("deadline") == earlier.text_at("deadline")

    expect refusal(lamp.accept(ann, 2000)) == "409 no_such_offer"
    expect refusal(lamp.offer(ann, 6001)) == "400 over_price"
    expect refusal(lamp.offer(bo, 1000)) == "409 too_many_offers"
    expect lamp.concede(bo, 6000).json_at("settlement")
      == `{"refund":6000,"seller_keeps":0,"how":"conceded"}`
  })
}

test "a juror who is seated after a correction votes by the new price" {
  with_server(() => {
    lamp = open_dispute("lamp", "ann", "bo", 8000)
    cy = juror("cy", :buyer)
    expect correct_price("lamp", 9000).status() == 200 and ask(cy).int_at("price") == 9000
    expect refusal(lamp.vote(cy, 9001)) == "400 over_price" and lamp.vote(cy, 8500).status() == 204

    for voter in jurors("buyer", :buyer, 1) + jurors("seller", :seller, 2) {
      _ = lamp.sit_and_propose(voter, 8500)
    }

    shown = lamp.show()
    expect shown.int_at("award.refund") == 8500 and shown.int_at("award.seller_keeps") == 500
  })
}

test "a disputed trade can't be made free, and a free one can be disputed once it's paid" {
  with_server(() => {
    lamp = open_unanswered("lamp", "ann", "bo", 8000)
    shown = lamp.offer(lamp.seller, 2000)
    expect refusal(correct_price("lamp", 0)) == "409 nothing_to_refund"
    expect lamp.show().body == shown.body
      and report_trade("lamp", "ann", "bo", 8000).status() == 200

    expect report_trade("rug", "ann", "bo", 0).status() == 201
    expect refusal(complain(lamp.buyer, "rug")) == "409 nothing_to_refund"
    expect correct_price("rug", 300).status() == 200
    opened = complain(lamp.buyer, "rug")
    expect opened.status() == 201 and opened.int_at("price") == 300
  })
}

test "experience goes by the corrected price, and a seat that was given stays" {
  with_server(() => {
    (lamp, cy) = (open_dispute("lamp", "ann", "bo", 8000), member("cy"))
    for i, price in [100, 100, 0] { _ = report_trade("cy-{i}", "cy", "shop-{i}", price) }
    inexperienced = `{"member":"cy","purchases":2,"sales":0,"sits_as":null}`
    expect cy.get("/me").body == inexperienced

    expect correct_price("cy-2", 500).status() == 200
    expect cy.get("/me").body == `{"member":"cy","purchases":3,"sales":0,"sits_as":"buyer"}`
    expect ask(cy).text_at("dispute") == lamp.id

    expect correct_price("cy-2", 0).status() == 200 and cy.get("/me").body == inexperienced
    expect lamp.vote(cy, 700).status() == 204 and refusal(ask(cy)) == "403 inexperienced"
  })
}

test "a trade with a party is still a link after it's corrected to 0" {
  with_server(() => {
    _ = open_dispute("lamp", "ann", "bo", 8000)
    di = juror("di", :buyer)
    expect report_trade("vase", "di", "bo", 500).status() == 201
    expect correct_price("vase", 0).status() == 200
    expect di.get("/me").body == `{"member":"di","purchases":3,"sales":0,"sits_as":"buyer"}`
    expect ask(di).status() == 204
  })
}

test "a price that an outcome rests on isn't corrected, and nothing changes" {
  way = each("awarded", "appealed", "final", "settled")
  with_server(() => {
    lamp = open_dispute("lamp", "ann", "bo", 8000)
    if way == "settled" {
      expect lamp.concede(lamp.buyer, 0).status() == 200
    } else {
      lamp.award(2500)
    }

    if way == "appealed" { expect lamp.appeal(lamp.buyer).status() == 200 }

    if way == "final" { wait(73h) }
    _ = lamp.offer(lamp.seller, 2000)

    stored = stored_rows()
    expect refusal(correct_price("lamp", 7999)) == "409 price_relied_on"
    expect refusal(correct_price("lamp", 0)) == "409 nothing_to_refund"
    expect correct_price("lamp", 8000).status() == 200 and stored_rows() == stored
    expect refusal(correct_price("lamp", 8001)) == "409 price_relied_on"
  })
}

test "the same price, or a refusal, leaves the votes as they are" {
  with_server(() => {
    lamp = open_dispute("lamp", "ann", "bo", 8000)
    for name in ["al", "cy", "di"] { lamp.sit_and_vote(juror(name, :buyer)) }
    stored = stored_rows()
    expect refusal(correct_price("lamp", 0)) == "409 nothing_to_refund"
    expect correct_price("lamp", 8000).status() == 200 and stored_rows() == stored

    lamp.sit_and_vote(juror("ed", :seller))
    lamp.expect_award_by(["al", "cy", "di", "ed"])
  })
}

test "putting a price back gives no seat back, and frees its jurors for other cases" {
  with_server(() => {
    (lamp, vase) = (open_dispute("lamp", "ann", "bo", 8000), open_dispute("vase", "al", "bea"))
    cy = juror("cy", :buyer)
    expect ask(cy).text_at("dispute") == lamp.id
    for price in [800, 8000] { expect correct_price("lamp", price).status() == 200 }
    expect refusal(lamp.vote(cy, 700)) == "409 not_seated" and ask(cy).text_at("dispute") == vase.id
  })
}

test "votes on an old price don't count toward the award, even after a restart" {
  with_server(() => {
    lamp = open_dispute("lamp", "ann", "bo", 800)
    earlier = [juror("cy", :buyer), juror("di", :buyer), juror("ed", :seller)]
    for voter in earlier { _ = lamp.sit_and_propose(voter, 800) }

    expect correct_price("lamp", 8000).status() == 200
    kill()
    start([])
    expect ask(earlier[0]).status() == 204

    panel = lamp.fill("new", 3)
    for voter in panel[..4] {
      expect lamp.show().text_at("status") == "deliberating"
      expect lamp.vote(voter, 8000, "Says {voter.name}.").status() == 204
    }

    lamp.expect_award_by(["new-buyer-0", "new-buyer-1", "new-buyer-2", "new-seller-0"])
  })
}

test "no votes stand in the way of a correction, until they have made an award" {
  with_server(() => {
    lamp = open_dispute("lamp", "ann", "bo", 80_000)
    for voter in jurors("early", :buyer, 3) { _ = lamp.sit_and_propose(voter, 20_000) }

    vase = open_dispute("vase", "al", "bea", 80_000)
    for (trade, case) in [("lamp", lamp), ("vase", vase)] {
      for price in [19_999, 20_000, 1, 8000] {
        expect correct_price(trade, price).status() == 200
        expect case.show().text_at("status") == "deliberating"
          and case.show().json_at("award") == "null"
      }
    }

    lamp.award(2000)
    shown = lamp.show()
    expect shown.int_at("award.refund") == 2000 and shown.int_at("award.seller_keeps") == 6000
    expect shown.int_at("award.opinions.size") == 4

    expect refusal(correct_price("lamp", 7000)) == "409 price_relied_on"
    expect lamp.appeal(lamp.seller).status() == 200
    expect refusal(correct_price("lamp", 7000)) == "409 price_relied_on"
    expect lamp.concede(lamp.seller, 8000).status() == 200
    expect refusal(correct_price("lamp", 7000)) == "409 price_relied_on"
  })
}

test "jurors who were shown an old price lose their seats, and never sit on that dispute again" {
  with_server(() => {
    lamp = open_dispute("lamp", "ann", "bo", 80_000)
    earlier = lamp.fill("early", 2)
    seats = earlier.map(each => each.get("/seat").body)
    expect correct_price("lamp", 80_000).status() == 200
    expect refusal(correct_price("lamp", 0)) == "409 nothing_to_refund"
    expect earlier.map(each => each.get("/seat").body) == seats

    expect correct_price("lamp", 8000).status() == 200
    for voter in earlier {
      expect voter.get("/seat").status() == 404
      expect refusal(lamp.vote(voter, 8000)) == "409 not_seated" and ask(voter).status() == 204
    }

    for voter in lamp.fill("new", 2) {
      expect voter.get("/seat").int_at("price") == 8000 and lamp.vote(voter, 800).status() == 204
    }

    expect lamp.appeal(lamp.buyer).int_at("appeal.first_award.refund") == 800
    for voter in earlier { expect ask(voter).status() == 204 }
  })
}

test "a free trade's complaint and a disputed trade's correction to 0 are each told why" {
  with_server(() => {
    lamp = open_unanswered("lamp", "ann", "bo", 8000)
    expect report_trade("gift", "ann", "bo", 0).status() == 201
    (complaint, correction) = (complain(lamp.buyer, "gift"), correct_price("lamp", 0))
    for reply in [complaint, correction] { expect refusal(reply) == "409 nothing_to_refund" }
    expect complaint.text_at("message") == "That item was free."
    expect correction.text_at("message") == "A trade that has a dispute can't be free."
  })
}
