import tasks
import server/scenarios
import ./scenes { Case, complain, marketplace, member, open_dispute, report_trade, with_server }

with scenarios

test "a buyer complains, and the seller finds the dispute and answers it once" {
  with_server(() => {
    (ann, bo) = (member("ann"), member("bo"))
    _ = report_trade("lamp", "ann", "bo")
    expect complain(ann, "lamp").text_at("status") == "awaiting_answer"

    found = bo.get("/disputes")
    expect found.text_at("disputes.0.complaint") == "It came in pieces."
    expect found.text_at("disputes.0.deadline").starts_with("2027-03-03T09:00")

    lamp = Case { id: found.text_at("disputes.0.id"), buyer: ann, seller: bo }
    expect lamp.answer(ann).status() == 403
    expect lamp.answer(bo).text_at("status") == "deliberating"
    expect lamp.answer(bo).text_at("error") == "answer_closed"
    expect lamp.show().text_at("answer") == "I packed it well."
  })
}

test "only its buyer can dispute a trade, and only if they paid something" {
  with_server(() => {
    _ = report_trade("lamp", "ann", "bo")
    _ = report_trade("gift", "ann", "bo", 0)
    expect complain(member("bo"), "lamp").status() == 403
    expect complain(marketplace(), "lamp").status() == 403
    expect complain(member("cy"), "lamp").status() == 404
    expect complain(member("ann"), "vase").status() == 404
    expect complain(member("ann"), "gift").text_at("error") == "nothing_to_refund"
  })
}

test "two complaints about one trade at the same time make one dispute" {
  with_server(() => {
    ann = member("ann")
    _ = report_trade("lamp", "ann", "bo")
    statuses = simulate(only: [], () => tasks.map_index(2, _ => complain(ann, "lamp").status()))
    expect statuses.sorted() == [201, 409]
  })
}

test "members see their own disputes, and the marketplace pages through them all, newest first" {
  with_server(() => {
    (lamp, vase) = (open_dispute("lamp", "ann", "bo"), open_dispute("vase", "cy", "di"))
    expect lamp.buyer.get("/disputes").int_at("disputes.size") == 1
    expect lamp.buyer.get(vase.path()).status() == 404
    expect marketplace().get(vase.path()).status() == 200

    first = marketplace().get("/disputes?limit=1")
    second = marketplace().get("/disputes?limit=1&from={first.text_at("next")}")
    expect first.text_at("disputes.0.id") == vase.id and second.text_at("disputes.0.id") == lamp.id
    expect second.json_at("next") == "null"
  })
}
