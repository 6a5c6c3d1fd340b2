// What a settlement does to a dispute and its jurors.
import server/scenarios { kill, move_clock, start, stored_rows, wait }
import ./scenes {
  ask, complain, correct_price, end_key, juror, jurors, marketplace, member, open_dispute,
  open_unanswered, no_offers, refusal, report_trade, with_server,
}

with scenarios

test "a buyer drops an unanswered complaint, and nothing reopens it" {
  with_server(() => {
    lamp = open_unanswered("lamp", "ann", "bo", 8000)
    expect lamp.show().json_at("settlement") == "null"
    settled = lamp.concede(lamp.buyer, 0)
    expect settled.status() == 200 and settled.text_at("status") == "settled"
    expect settled.json_at("settlement") == `{"refund":0,"seller_keeps":8000,"how":"conceded"}`
    expect settled.json_at("deadline") == "null" and settled.json_at("award") == "null"

    expect refusal(lamp.answer(lamp.seller)) == "409 answer_closed"
    expect refusal(lamp.appeal(lamp.buyer)) == "409 appeal_closed"
    expect refusal(lamp.concede(lamp.seller, 8000)) == "409 dispute_closed"
    expect refusal(complain(lamp.buyer, "lamp")) == "409 already_disputed"

    kill()
    start([])
    wait(49h)
    expect lamp.show().body == settled.body and ask(juror("jo", :buyer)).status() == 204
    expect marketplace().get("/disputes").json_at("disputes.0") == settled.body
  })
}

test "a concession has to name what it gives, which is nothing or the whole price as it is now" {
  with_server(() => {
    lamp = open_dispute("lamp", "ann", "bo", 8000)
    (ann, bo) = (lamp.buyer, lamp.seller)
    shown = lamp.offer(ann, 7000).body
    for refund in [3000, 0, 8001] {
      expect refusal(lamp.concede(bo, refund)) == "409 not_a_concession"
    }

    for body in ["", `{`, `{}`, `{"refund": -1}`, `{"refund": 1000000000001}`] {
      expect bo.post("{lamp.path()}/concede", body).status() == 400
    }

    expect refusal(lamp.concede(ann, 8000)) == "409 not_a_concession"
    expect lamp.concede(member("cy"), 3000).status() == 404
    expect lamp.concede(marketplace(), 3000).status() == 403
    expect lamp.show().body == shown

    expect correct_price("lamp", 80_000).status() == 200
    expect refusal(lamp.concede(bo, 8000)) == "409 not_a_concession"
    expect correct_price("lamp", 8000).status() == 200
    expect lamp.concede(bo, 8000).json_at("settlement")
      == `{"refund":8000,"seller_keeps":0,"how":"conceded"}`
    expect refusal(lamp.concede(bo, 3000)) == "409 dispute_closed"

    vase = open_dispute("vase", "al", "bea", 8000)
    expect vase.concede(vase.buyer, 0).int_at("settlement.seller_keeps") == 8000
  })
}

test "a settlement releases the jurors, and their trades and keys no longer touch the dispute" {
  with_server(() => {
    lamp = open_dispute("lamp", "ann", "bo", 8000)
    for voter in [juror("cy", :buyer), juror("di", :buyer), juror("ed", :seller)] {
      lamp.sit_and_vote(voter)
    }

    flo = juror("flo", :seller)
    expect ask(flo).text_at("dispute") == lamp.id
    vase = open_dispute("vase", "al", "bea")

    seat = flo.get("/seat").body
    expect lamp.offer(lamp.seller, 6000).status() == 200 and flo.get("/seat").body == seat

    settled = if each(false, true) {
      lamp.concede(lamp.seller, 8000)
    } else {
      lamp.accept(lamp.buyer, 6000)
    }

    expect settled.json_at("award") == "null" and not settled.contains("Says")
    expect flo.get("/seat").status() == 404 and refusal(lamp.vote(flo, 8000)) == "409 not_seated"
    expect ask(flo).text_at("dispute") == vase.id

    rows = stored_rows("disputes")
    expect report_trade("rug", "cy", "bo").status() == 201 and end_key("di").status() == 204
    expect lamp.show().body == settled.body and stored_rows("disputes") == rows
  })
}

test "an award ends the offers, and a settlement can still take its place" {
  with_server(() => {
    lamp = open_dispute("lamp", "ann", "bo", 8000)
    expect lamp.offer(lamp.seller, 5000).status() == 200
    lamp.award(2500)
    awarded = lamp.show()
    expect awarded.json_at("offers") == no_offers
    expect refusal(lamp.accept(lamp.buyer, 5000)) == "409 no_such_offer"

    wait(1h)
    expect lamp.offer(lamp.buyer, 3000).text_at("deadline") == awarded.text_at("deadline")
    settled = lamp.accept(lamp.seller, 3000)
    expect settled.text_at("status") == "settled" and settled.int_at("settlement.refund") == 3000
    expect settled.json_at("award") == awarded.json_at("award")
    expect settled.int_at("award.refund") == 2500 and settled.int_at("award.opinions.size") == 4
    expect refusal(lamp.appeal(lamp.buyer)) == "409 appeal_closed"

    wait(72h)
    expect lamp.show().body == settled.body
  })
}

test "a seller who concedes on appeal leaves the first award on the record" {
  with_server(() => {
    lamp = open_dispute("lamp", "ann", "bo", 8000)
    lamp.award(2500)
    expect lamp.offer(lamp.seller, 3000).status() == 200
    appealed = lamp.appeal(lamp.buyer)
    expect appealed.json_at("offers") == no_offers
    expect refusal(lamp.accept(lamp.buyer, 3000)) == "409 no_such_offer"
    for voter in jurors("buyer", :buyer, 3) + jurors("seller", :seller, 2) {
      lamp.sit_and_vote(voter)
    }

    expect lamp.show().text_at("status") == "deliberating"
    settled = lamp.concede(lamp.seller, 8000)
    expect settled.json_at("settlement") == `{"refund":8000,"seller_keeps":0,"how":"conceded"}`
    expect settled.json_at("award") == "null" and not settled.contains("Says")
    expect settled.json_at("appeal") == appealed.json_at("appeal")
    expect settled.int_at("appeal.first_award.refund") == 2500
  })
}

test "an award that's too late to appeal can't be settled, whether or not the status has turned" {
  with_server(() => {
    lamp = open_dispute("lamp", "ann", "bo", 8000)
    lamp.award(2500)
    move_clock(71h)
    expect lamp.offer(lamp.seller, 3000).status() == 200

    move_clock(1h)
    for _ in 0..2 {
      for party in [lamp.buyer, lamp.seller] {
        for reply in lamp.try_to_settle(party, 3000) {
          expect refusal(reply) == "409 dispute_closed"
        }
      }

      wait(5s)
    }

    shown = lamp.show()
    expect shown.text_at("status") == "final" and shown.int_at("award.refund") == 2500
    expect shown.json_at("settlement") == "null" and shown.json_at("offers") == no_offers
  })
}
