import server/scenarios { kill, start, wait }
import ./scenes {
  Case, ask, complain, juror, marketplace, member, no_offers, open_dispute, open_unanswered,
  refusal, with_server,
}

with scenarios

test "only the other party's latest offer can be accepted" {
  with_server(() => {
    lamp = open_unanswered("lamp", "ann", "bo", 8000)
    (ann, bo, opened) = (lamp.buyer, lamp.seller, lamp.show())
    expect opened.json_at("offers") == no_offers
    wait(1h)
    expect lamp.offer(bo, 2000).status() == 200 and lamp.offer(ann, 5000).status() == 200
    shown = lamp.offer(bo, 3000)
    expect shown.json_at("offers") == `{"buyer":5000,"seller":3000}`
    expect shown.text_at("status") == "awaiting_answer"
    expect shown.text_at("deadline") == opened.text_at("deadline")

    for refund in [2000, 5000, 8001] {
      expect refusal(lamp.accept(ann, refund)) == "409 no_such_offer"
    }

    settled = lamp.accept(ann, 3000)
    expect settled.status() == 200 and settled.text_at("status") == "settled"
    expect settled.json_at("settlement") == `{"refund":3000,"seller_keeps":5000,"how":"agreed"}`
    expect settled.json_at("deadline") == "null" and settled.json_at("award") == "null"
    expect settled.json_at("offers") == no_offers

    kill()
    start([])
    wait(48h)
    expect lamp.show().body == settled.body and ask(juror("jo", :buyer)).status() == 204
    expect refusal(lamp.answer(bo)) == "409 answer_closed"
    expect refusal(lamp.offer(bo, 3000)) == "409 dispute_closed"
    expect refusal(lamp.offer(bo, 8001)) == "409 dispute_closed"
    expect refusal(complain(ann, "lamp")) == "409 already_disputed"
  })
}

test "equal offers settle nothing, and a party who has made 20 can still accept" {
  with_server(() => {
    lamp = open_dispute("lamp", "ann", "bo", 8000)
    (ann, bo) = (lamp.buyer, lamp.seller)
    expect refusal(lamp.offer(bo, 8001)) == "400 over_price" and lamp.offer(bo, -1).status() == 400
    expect lamp.offer(ann, 4000).status() == 200
    expect lamp.offer(bo, 4000).text_at("status") == "deliberating"

    expect lamp.withdraw(ann).json_at("offers") == `{"buyer":null,"seller":4000}`
    expect refusal(lamp.withdraw(ann)) == "409 no_such_offer"
    expect refusal(lamp.accept(bo, 4000)) == "409 no_such_offer"

    for i in 1..=19 { expect lamp.offer(bo, 4481 + i).status() == 200 }
    expect refusal(lamp.offer(bo, 4600)) == "409 too_many_offers"
    expect refusal(lamp.offer(bo, 8001)) == "400 over_price"
    expect lamp.offer(ann, 6000).json_at("offers") == `{"buyer":6000,"seller":4500}`
    expect lamp.accept(bo, 6000).json_at("settlement")
      == `{"refund":6000,"seller_keeps":2000,"how":"agreed"}`
  })
}

test "nothing gives a party more than 20 offers, but they can still withdraw and concede" {
  with_server(() => {
    lamp = open_dispute("lamp", "ann", "bo", 8000)
    ann = lamp.buyer
    for _ in 0..20 { expect lamp.offer(ann, 8000).status() == 200 }
    expect lamp.withdraw(ann).json_at("offers") == no_offers

    lamp.award(2500)
    expect lamp.appeal(ann).status() == 200
    kill()
    start([])
    expect refusal(lamp.offer(ann, 0)) == "409 too_many_offers"
    expect lamp.concede(ann, 0).text_at("status") == "settled"
  })
}

test "only a party may use these routes, whether the dispute is open, settled or unknown" {
  with_server(() => {
    lamp = open_dispute("lamp", "ann", "bo", 8000)
    (stranger, jo) = (member("cy"), juror("jo", :buyer))
    expect ask(jo).text_at("dispute") == lamp.id and lamp.offer(lamp.seller, 4000).status() == 200
    if each(false, true) { expect lamp.concede(lamp.buyer, 0).status() == 200 }

    shown = lamp.show().body
    for case in [lamp, Case { ..lamp, id: "unknown" }] {
      for refund in [4000, 8001] {
        for reply in case.try_to_settle(stranger, refund) + case.try_to_settle(jo, refund) {
          expect refusal(reply) == "404 not_found"
        }

        for reply in case.try_to_settle(marketplace(), refund) {
          expect refusal(reply) == "403 not_a_member"
        }
      }

      for caller in [stranger, marketplace()] {
        expect case.offer(caller, -1).status() == 400 and case.accept(caller, -1).status() == 400
        expect case.concede(caller, -1).status() == 400
      }
    }

    expect lamp.show().body == shown
  })
}

test "neither the seller's answer nor its deadline ends an offer" {
  with_server(() => {
    lamp = open_unanswered("lamp", "ann", "bo", 8000)
    expect lamp.offer(lamp.buyer, 8000).status() == 200
      and lamp.offer(lamp.seller, 0).status() == 200
    if each(false, true) { _ = lamp.answer(lamp.seller) } else { wait(49h) }

    expect lamp.show().text_at("status") == "deliberating"
    expect lamp.show().json_at("offers") == `{"buyer":8000,"seller":0}`
    expect lamp.accept(lamp.buyer, 0).json_at("settlement")
      == `{"refund":0,"seller_keeps":8000,"how":"agreed"}`
  })
}

test "an appeal's award ends both offers, and is never settled" {
  with_server(() => {
    lamp = open_dispute("lamp", "ann", "bo", 8000)
    lamp.award(2500)
    expect lamp.appeal(lamp.buyer).status() == 200
    expect lamp.offer(lamp.buyer, 7000).status() == 200
      and lamp.offer(lamp.seller, 3000).status() == 200
    for voter in lamp.fill("second", 3) { expect lamp.vote(voter, 5000).status() == 204 }

    expect lamp.show().text_at("status") == "final" and lamp.show().json_at("offers") == no_offers
    for reply in lamp.try_to_settle(lamp.buyer, 3000) {
      expect refusal(reply) == "409 dispute_closed"
    }
  })
}

test "an offer that's repeated with its idempotency key is neither made nor counted again" {
  with_server(() => {
    lamp = open_dispute("lamp", "ann", "bo", 8000)
    once = lamp.seller.with_header("idempotency-key", "offer")
    expect lamp.offer(once, 8000).status() == 200 and lamp.withdraw(lamp.seller).status() == 200
    expect lamp.offer(once, 8000).status() == 200 and lamp.show().json_at("offers") == no_offers
    for _ in 0..19 { expect lamp.offer(lamp.seller, 100).status() == 200 }
  })
}
