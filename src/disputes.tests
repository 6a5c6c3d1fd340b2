import tasks
import server/scenarios { Reply, TestClient }
import ./scenes {
  Case, complain, marketplace, member, open_dispute, open_unanswered, refusal, report_trade,
  with_server,
}

with scenarios

test "a buyer complains, and the seller finds the dispute and answers it once" {
  with_server(() => {
    (ann, bo) = (member("ann"), member("bo"))
    _ = report_trade("lamp", "ann", "bo")
    expect complain(ann, "lamp").text_at("status") == "awaiting_answer"

    found = bo.get("/disputes")
    expect found.text_at("disputes.0.complaint") == "It came in pieces."
    expect found.text_at("disputes.0.deadline").starts_with("2027-03-03T09:00")

    lamp = Case { id: found.text_at("disputes.0.id"), buyer: ann, seller: bo }
    expect lamp.answer(ann).status() == 403
    expect lamp.answer(bo).text_at("status") == "deliberating"
    expect lamp.answer(bo).text_at("error") == "answer_closed"
    expect lamp.show().text_at("answer") == "I packed it well."
  })
}

test "only its buyer can dispute a trade, and only if they paid something" {
  with_server(() => {
    _ = report_trade("lamp", "ann", "bo")
    _ = report_trade("gift", "ann", "bo", 0)
    expect complain(member("bo"), "lamp").status() == 403
    expect complain(marketplace(), "lamp").status() == 403
    expect complain(member("cy"), "lamp").status() == 404
    expect complain(member("ann"), "vase").status() == 404
    expect complain(member("ann"), "gift").text_at("error") == "nothing_to_refund"
  })
}

test "two complaints about one trade at the same time make one dispute" {
  with_server(() => {
    ann = member("ann")
    _ = report_trade("lamp", "ann", "bo")
    statuses = simulate(only: [], () => tasks.map_index(2, _ => complain(ann, "lamp").status()))
    expect statuses.sorted() == [201, 409]
  })
}

test "members see their own disputes, and the marketplace pages through them all, newest first" {
  with_server(() => {
    (lamp, vase) = (open_dispute("lamp", "ann", "bo"), open_dispute("vase", "cy", "di"))
    expect lamp.buyer.get("/disputes").int_at("disputes.size") == 1
    expect lamp.buyer.get(vase.path()).status() == 404
    expect marketplace().get(vase.path()).status() == 200

    first = marketplace().get("/disputes?limit=1")
    second = marketplace().get("/disputes?limit=1&from={first.text_at("next")}")
    expect first.text_at("disputes.0.id") == vase.id and second.text_at("disputes.0.id") == lamp.id
    expect second.json_at("next") == "null"
  })
}

// Returns the refusals of an answer, an appeal and a vote, and then of the four routes for
// settling.
fn refusals_for(case: Case, caller: TestClient) -> List<Text> {
  replies: List<Reply> = [case.answer(caller), case.appeal(caller), case.vote(caller, 700)]
  (replies + case.try_to_settle(caller, 700)).map(refusal)
}

test "only the routes for settling refuse the marketplace before they look for the dispute" {
  with_server(() => {
    lamp = open_unanswered("lamp", "ann", "bo", 8000)
    (unknown, stranger, shown) = (Case { ..lamp, id: "unknown" }, member("cy"), lamp.show().body)
    (not_found, not_a_member): (Text, Text) = ("404 not_found", "403 not_a_member")
    expect refusals_for(unknown, marketplace())
      == List.filled(3, not_found) + List.filled(4, not_a_member)
    expect refusals_for(lamp, marketplace()) == List.filled(7, not_a_member)
    for case in [lamp, unknown] {
      expect refusals_for(case, stranger) == List.filled(7, not_found)
    }

    expect refusal(lamp.answer(lamp.buyer)) == "403 wrong_party"
    expect lamp.show().body == shown
  })
}

test "a page has 50 disputes, or up to 200 if they're asked for" {
  with_server(() => {
    (ann, bo) = (member("ann"), member("bo"))
    ids = List.filled_by(51, i => {
      expect report_trade("lamp-{i}", "ann", "bo").status() == 201
      complain(ann, "lamp-{i}").text_at("id")
    })

    _ = open_unanswered("vase", "cy", "di")

    first = bo.get("/disputes")
    expect first.int_at("disputes.size") == 50
    for i in 0..50 { expect first.text_at("disputes.{i}.id") == ids[50 - i] }

    second = bo.get("/disputes?from={first.text_at("next")}")
    expect second.int_at("disputes.size") == 1 and second.text_at("disputes.0.id") == ids[0]
    expect second.json_at("next") == "null"

    expect bo.get("/disputes?limit=200").int_at("disputes.size") == 51
    expect marketplace().get("/disputes?limit=200").int_at("disputes.size") == 52
    for limit in [0, 201] { expect bo.get("/disputes?limit={limit}").status() == 400 }
    expect member("ed").get("/disputes").body == `{"disputes":[],"next":null}`
  })
}
