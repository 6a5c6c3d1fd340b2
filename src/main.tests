// Tests of the whole server, which find each route by themselves or inject faults.
import json
import tasks
import server/access_test { Customer }
import server/request_search
import server/scenarios {
  Reply, TestClient, fill_in_path, main_host, run_command, served_routes, start, stored_rows,
}
import ./scenes { Case, ask, juror, marketplace, open_dispute, with_server }

with scenarios

fn has_data_folder() -> Bool {
  main_host().edit_disk(disk => disk.folders.keys().any(path => path.ends_with("new-data")))
}

test "without a token of 16 bytes, the server says so and makes no data folder" {
  setting = each("", "MARKETPLACE_TOKEN={"x".repeat(15)}")
  scenarios.run(main, autostart: false, () => {
    ended = run_command("DATA=new-data {setting}")
    expect ended.exit_code == 2 and ended.stderr.contains("MARKETPLACE_TOKEN")
    expect not has_data_folder()

    start(["DATA=new-data", "MARKETPLACE_TOKEN={"x".repeat(16)}"])
    expect has_data_folder()
  })
}

fn vote_once(case: Case, voter: TestClient) -> Reply {
  case.vote(voter.with_header("idempotency-key", "vote"), 700, "Says {voter.name}.")
}

// This runs many times, each with a crash, a power loss, a full disk or a failed sync.
test "whatever fails, an acknowledged vote is kept, and a retry doesn't count it twice" {
  set_time_limit(5m)
  with_server(() => {
    case = open_dispute("lamp", "ann", "bo")
    panel = case.fill("juror", 2)
    replies = simulate(() => tasks.map_index(4, i => vote_once(case, panel[i])))

    for i, reply in replies {
      if reply.end is not :status(204) { expect vote_once(case, panel[i]).status() == 204 }
    }

    shown = case.show()
    expect shown.int_at("award.refund") == 700 and shown.int_at("award.opinions.size") == 4
  })
}

test "whatever fails, a volunteer who asks again has one seat" {
  set_time_limit(5m)
  with_server(() => {
    (lamp, _) = (open_dispute("lamp", "ann", "bo"), open_dispute("vase", "cy", "di"))
    jo = juror("jo", :buyer)
    _ = simulate(() => ask(jo))
    expect ask(jo).text_at("dispute") == lamp.id
    for other in scenes.jurors("other", :buyer, 2) {
      expect ask(other).text_at("dispute") == lamp.id
    }
  })
}

// The second request saves nothing itself, so it mustn't show a seat that could still be lost.
test "whatever fails, a seat that's shown to either of two requests is kept" {
  set_time_limit(5m)
  with_server(() => {
    case = open_dispute("lamp", "ann", "bo")
    jo = juror("jo", :buyer)
    replies = simulate(() => tasks.map_index(2, _ => ask(jo)))
    if replies.any(reply => reply.end is :status(200)) {
      expect jo.get("/seat").text_at("dispute") == case.id
    }
  })
}

test "whatever fails, a member's key and their seats are ended together" {
  set_time_limit(5m)
  with_server(() => {
    (lamp, vase) = (open_dispute("lamp", "ann", "bo"), open_dispute("vase", "cy", "di"))
    jo = juror("jo", :buyer)
    lamp.sit_and_vote(jo)
    expect ask(jo).text_at("dispute") == vase.id
    for other in scenes.jurors("other", :buyer, 4) { expect ask(other).status() == 200 }
    spares = scenes.jurors("spare", :buyer, 2)

    reply = simulate(() => scenes.end_key("jo"))
    if reply.end is :status(204) or jo.get("/me").status() == 401 {
      expect jo.get("/me").status() == 401
      for i, case in [lamp, vase] { expect ask(spares[i]).text_at("dispute") == case.id }
    } else {
      expect jo.get("/seat").text_at("dispute") == vase.id and ask(spares[0]).status() == 204
    }
  })
}

test "whatever fails, an acknowledged settlement is kept, and releases its juror with it" {
  set_time_limit(5m)
  with_server(() => {
    lamp = open_dispute("lamp", "ann", "bo")
    jo = juror("jo", :buyer)
    expect ask(jo).status() == 200 and lamp.offer(lamp.seller, 700).status() == 200

    ann = lamp.buyer.with_header("idempotency-key", "accept")
    reply = simulate(() => lamp.accept(ann, 700))
    if reply.end is :status(200) or lamp.show().text_at("status") == "settled" {
      expect lamp.show().int_at("settlement.refund") == 700 and jo.get("/seat").status() == 404
    } else {
      expect lamp.show().int_at("offers.seller") == 700 and jo.get("/seat").status() == 200
    }

    expect lamp.accept(ann, 700).int_at("settlement.refund") == 700
  })
}

test "whatever fails, a trade, its dispute and its seats are corrected together" {
  set_time_limit(5m)
  with_server(() => {
    lamp = open_dispute("lamp", "ann", "bo", 8000)
    jo = juror("jo", :buyer)
    expect ask(jo).status() == 200 and lamp.offer(lamp.seller, 700).status() == 200

    reply = simulate(() => scenes.correct_price("lamp", 6000))
    shown = lamp.show()
    if reply.end is :status(200) or shown.int_at("price") == 6000 {
      expect shown.int_at("price") == 6000 and shown.json_at("offers") == scenes.no_offers
      expect jo.get("/seat").status() == 404
    } else {
      expect shown.int_at("price") == 8000 and shown.int_at("offers.seller") == 700
      expect jo.get("/seat").int_at("price") == 8000
    }

    expect scenes.report_trade("lamp", "ann", "bo", shown.int_at("price")).status() == 200
  })
}

// A customer here is a buyer, a seller and their jurors, with a dispute in each stage that a route
// acts on. No seat is left free for the next customer's volunteers.
fn set_up_customer(name: Str) -> Customer {
  (buyer_id, seller_id) = ("{name}-buyer", "{name}-seller")
  decided = open_dispute("{name}-lamp", buyer_id, seller_id)
  voters = decided.fill("{name}-voter", 2)
  for voter in voters { _ = decided.vote(voter, 700) }

  (buyer, seller) = (decided.buyer, decided.seller)
  for item in ["rug", "vase", "clock", "chair", "desk", "stool"] {
    _ = scenes.report_trade("{name}-{item}", buyer_id, seller_id)
  }

  expect scenes.correct_price("{name}-chair", 9000).status() == 200

  heard = Case { ..decided, id: scenes.complain(buyer, "{name}-rug").text_at("id") }
  expect heard.answer(seller).status() == 200
  sitting = heard.fill("{name}-juror", 3)

  _ = scenes.complain(buyer, "{name}-vase")
  _ = scenes.complain(buyer, "{name}-clock", "not_as_described")

  agreed = Case { ..decided, id: scenes.complain(buyer, "{name}-desk").text_at("id") }
  for case in [decided, heard, agreed] { expect case.offer(seller, 700).status() == 200 }
  expect agreed.offer(buyer, 900).status() == 200 and agreed.withdraw(buyer).status() == 200
  expect agreed.accept(buyer, 700).status() == 200

  dropped = Case { ..decided, id: scenes.complain(buyer, "{name}-stool").text_at("id") }
  expect dropped.concede(buyer, 0).status() == 200

  Customer {
    people: [buyer, seller, sitting[0]][..] + voters,
    staff: [marketplace()],
    staff_only: ["/trades/*", "/members/*"],
  }
}

test "each route keeps one dispute's parties out of another's" {
  set_time_limit(5m)
  access_test.run(with_server, set_up_customer)
}

// This sends thousands of generated requests, and fails if one breaks a rule in state.stet, causes
// a panic or gets a 500.
test "no sequence of requests breaks a rule" (seed: request_search.Seed) {
  set_time_limit(5m)
  request_search.run(with_server, seed, set_up_customer)
}

// Sends a request with a new idempotency key. Only a change to a dispute may leave anything behind.
fn expect_no_waste(member: TestClient, method: Str, path: Str, body: Str) {
  (disputes, everything) = (stored_rows("disputes"), stored_rows())
  writes = scenarios.count_writes_containing("")
  _ = member.with_header("idempotency-key", "key-{writes}").call(method, path, body)
  if stored_rows("disputes") == disputes {
    expect stored_rows() == everything and scenarios.count_writes_containing("") == writes
  }
}

// A dispute only takes so many changes, so this bounds what any member can have stored.
test "a member's request that changes no dispute saves nothing, on any route" {
  set_time_limit(120s)
  with_server(() => {
    case = open_dispute("lamp", "ann", "bo")
    members = [case.buyer, case.seller, juror("jo", :buyer), juror("al", :seller)]
    bodies = [
      "",
      scenes.answer_json,
      `{"trade":"lamp","problem":"damaged","statement":"Bent."}`,
      `{"refund":700,"reason":"It's fair."}`,
      `{"refund":700}`,
      `{"refund":0}`,
    ]

    scenarios.wait(2m)  // The store writes once by itself, a minute after it starts.

    // The jurors are seated in the first round, and by the third they have no case left. Only then
    // may the parties settle, since that leaves the other routes nothing to change.
    for round in 0..5 {
      for (method, pattern) in served_routes() {
        if round < 3 and (pattern.ends_with("/accept") or pattern.ends_with("/concede")) {
          continue
        }

        for path in fill_in_path(pattern, [case.id]) {
          for member in members {
            for body in bodies { expect_no_waste(member, method, path, body) }
          }
        }
      }
    }

    expect ask(members[2]).status() == 204 and case.show().text_at("status") == "settled"
  })
}

// Returns whether the request settled the dispute, which it may only do at the refund that it
// names.
fn settles(case: Case, party: TestClient, method: Str, path: Str, refund: Int?) -> Bool {
  body = if refund is some(named) { json.object().put("refund", named).finish() } else { "" }
  _ = party.call(method, path, body)
  shown = case.show()
  if shown.text_at("status") != "settled" { return false }

  expect refund == shown.int_at("settlement.refund")
  true
}

test "no route settles a dispute at a refund that its caller didn't name" {
  set_time_limit(120s)
  (price, is_buyer) = (each(800, 8000, 80_000), each(false, true))
  refund: Int? = each(none, some(0), some(700), some(800), some(8000), some(80_000))
  with_server(() => {
    var settled_count = 0
    for i, (method, pattern) in served_routes() {
      case = open_dispute("lamp-{i}", "ann-{i}", "bo-{i}", 8000)
      expect scenes.correct_price("lamp-{i}", price).status() == 200
      for party in [case.buyer, case.seller] { expect case.offer(party, 700).status() == 200 }

      caller = if is_buyer { case.buyer } else { case.seller }
      for path in fill_in_path(pattern, [case.id]) {
        if settles(case, caller, method, path, refund) { settled_count += 1 }
      }
    }

    everything = if is_buyer { 0 } else { price }
    expect settled_count == if refund == 700 or refund == everything { 1 } else { 0 }
  })
}
