// Different routes, and the job, acting on one seat at the same time. Either order is right, and
// each has one exact outcome.
import tasks
import server/scenarios { Reply, move_clock, wait }
import ./scenes { ask, end_key, juror, member, open_dispute, report_trade, with_server }

with scenarios

fn at_once(one: concurrent fn() -> Reply, other: concurrent fn() -> Reply) -> List<Int> {
  simulate(only: [], () => tasks.map_index(2, i => (if i == 0 { one() } else { other() }).status()))
}

test "a volunteer whose trade with a party is reported as they ask doesn't keep the seat" {
  with_server(() => {
    case = open_dispute("lamp", "ann", "bo")
    jo = juror("jo", :buyer)
    statuses = at_once(() => ask(jo), () => report_trade("vase", "jo", "bo"))
    expect statuses == [200, 201] or statuses == [204, 201]
    expect jo.get("/seat").status() == 404
    expect case.vote(jo, 700).status() == if statuses[0] == 200 { 409 } else { 404 }
  })
}

test "a deciding vote counts only if it comes before its juror's trade with a party" {
  with_server(() => {
    case = open_dispute("lamp", "ann", "bo")
    panel = case.fill("juror", 2)
    for voter in panel[1..] { expect case.vote(voter, 700).status() == 204 }

    last = panel[0]
    statuses = at_once(() => case.vote(last, 700), () => report_trade("vase", last.name, "bo"))
    if statuses == [204, 201] {
      expect case.show().int_at("award.opinions.size") == 4
    } else {
      expect statuses == [409, 201] and case.show().json_at("award") == "null"
    }
  })
}

test "a volunteer whose key is ended as they ask doesn't keep the seat" {
  with_server(() => {
    case = open_dispute("lamp", "ann", "bo")
    jo = juror("jo", :buyer)
    statuses = at_once(() => ask(jo), () => end_key("jo"))
    expect statuses == [200, 204] or statuses == [401, 204]

    renewed = member("jo")
    expect renewed.get("/seat").status() == 404
    expect case.vote(renewed, 700).status() == if statuses[0] == 200 { 409 } else { 404 }
  })
}

test "a deciding vote counts only if it comes before its juror's key is ended" {
  with_server(() => {
    case = open_dispute("lamp", "ann", "bo")
    panel = case.fill("juror", 2)
    for voter in panel[1..] { expect case.vote(voter, 700).status() == 204 }

    statuses = at_once(() => case.vote(panel[0], 700), () => end_key(panel[0].name))
    if statuses == [204, 204] {
      expect case.show().int_at("award.opinions.size") == 4
    } else {
      expect statuses == [401, 204] and case.show().json_at("award") == "null"
    }
  })
}

test "a seat that has just run out takes no vote, and goes to one other member" {
  with_server(() => {
    case = open_dispute("lamp", "ann", "bo")
    buyers = scenes.jurors("buyer", :buyer, 5)
    for volunteer in buyers[..3] { expect ask(volunteer).status() == 200 }
    for voter in buyers[1..3] { expect case.vote(voter, 700).status() == 204 }

    move_clock(24h)
    statuses = at_once(() => case.vote(buyers[0], 700), () => ask(buyers[3]))
    expect statuses == [409, 200] or statuses == [409, 204]

    wait(5s)
    expect ask(buyers[3]).text_at("dispute") == case.id and ask(buyers[4]).status() == 204
  })
}
