import tasks
import server/scenarios
import ./scenes { ask, juror, open_dispute, with_server }

with scenarios

test "both parties get the middle refund and the reasons, with no juror's name" {
  with_server(() => {
    case = open_dispute("lamp", "ann", "bo")
    panel = case.fill("juror", 3)
    for i, refund in [10_000, 7001, 9000, 0, 2000, 500] {
      expect case.show().json_at("award") == "null"
      expect case.vote(panel[i], refund, "Reason {i}").status() == 204
    }

    shown = case.show()
    expect shown.int_at("award.refund") == 4500 and shown.int_at("award.seller_keeps") == 5500
    expect shown.int_at("award.opinions.size") == 6
    expect shown.json_at("award.opinions.1") == `{"refund":500,"reason":"Reason 5"}`
    expect not shown.contains("juror")
    expect case.seller.get(case.path()).body == shown.body
  })
}

test "four who agree close the case, and free the other jurors for the next" {
  with_server(() => {
    (lamp, vase) = (open_dispute("lamp", "ann", "bo"), open_dispute("vase", "cy", "di"))
    panel = lamp.fill("juror", 3)
    for voter in panel[..4] { expect lamp.vote(voter, 2500).status() == 204 }

    expect lamp.show().int_at("award.refund") == 2500
    expect ask(panel[4]).text_at("dispute") == vase.id
    expect lamp.vote(panel[4], 0).text_at("error") == "not_seated"
  })
}

test "a vote is refused from anyone but a juror, above the price, and a second time" {
  with_server(() => {
    case = open_dispute("lamp", "ann", "bo")
    voter = case.fill("juror", 1)[0]
    expect case.vote(case.buyer, 10_000).status() == 404
    expect case.vote(juror("stranger", :buyer), 0).status() == 404
    expect case.vote(voter, 10_001).text_at("error") == "over_price"
    expect case.vote(voter, -1).text_at("field") == "refund"
    expect case.vote(voter, 0, " ").text_at("field") == "reason"

    expect case.vote(voter, 10_000).status() == 204
    expect case.vote(voter, 10_000).text_at("error") == "not_seated"
    expect ask(voter).status() == 204
  })
}

test "when six agree at the same time, four votes are counted" {
  with_server(() => {
    case = open_dispute("lamp", "ann", "bo")
    panel = case.fill("juror", 3)
    statuses = simulate(only: [], () => tasks.map_index(6, i => case.vote(panel[i], 700).status()))
    expect statuses.sorted() == [204, 204, 204, 204, 409, 409]
    expect case.show().int_at("award.opinions.size") == 4
  })
}

test "an award reads the same whichever juror gave which opinion" {
  with_server(() => {
    (lamp, vase) = (open_dispute("lamp", "ann", "bo"), open_dispute("vase", "cy", "di"))
    (first, second) = (lamp.fill("first", 3), vase.fill("second", 3))
    for i in 0..4 {
      _ = lamp.vote(first[i], 700, "Reason {i}")
      _ = vase.vote(second[5 - i], 700, "Reason {3 - i}")
    }

    expect lamp.show().int_at("award.opinions.size") == 4
    expect lamp.show().json_at("award") == vase.show().json_at("award")
  })
}
