import tasks
import server/scenarios { TestClient, move_clock, wait }
import ./scenes { Case, ask, juror, open_dispute, with_server }

with scenarios

// Returns the first panel, four of whom have awarded 2,500.
fn decide(case: Case) -> List<TestClient> {
  panel = case.fill("first", 3)
  for voter in panel[..4] {
    expect case.vote(voter, 2500, "First thoughts.").status() == 204
  }

  panel
}

test "an appeal draws ten new jurors, whose award is final" {
  with_server(() => {
    case = open_dispute("lamp", "ann", "bo")
    first = decide(case)
    expect case.appeal(first[0]).status() == 404
    expect case.appeal(case.seller).json_at("award") == "null"
    for earlier in first { expect ask(earlier).status() == 204 }

    second = case.fill("second", 5)
    expect ask(juror("eleventh", :buyer)).status() == 204
    expect not second[0].get("/seat").contains("First thoughts.")
    expect case.vote(first[5], 0).text_at("error") == "not_seated"
    for voter in second[..6] {
      expect case.show().text_at("status") == "deliberating"
      expect case.vote(voter, 9000).status() == 204
    }

    shown = case.show()
    expect shown.text_at("status") == "final" and shown.int_at("award.refund") == 9000
    expect shown.text_at("appeal.by") == "seller"
    expect shown.int_at("appeal.first_award.refund") == 2500
    expect case.appeal(case.buyer).text_at("error") == "appeal_closed"
  })
}

test "an award can be appealed for 72 hours, and is then final" {
  with_server(() => {
    case = open_dispute("lamp", "ann", "bo")
    expect case.appeal(case.buyer).text_at("error") == "appeal_closed"
    _ = decide(case)
    wait(71h)
    expect case.show().text_at("status") == "appealable"

    move_clock(1h)
    expect case.appeal(case.buyer).text_at("error") == "appeal_closed"
    wait(5s)
    expect case.show().text_at("status") == "final" and case.show().int_at("award.refund") == 2500

    move_clock(-24h)
    expect case.appeal(case.buyer).text_at("error") == "appeal_closed"
  })
}

test "when both parties appeal at the same time, there's one appeal" {
  with_server(() => {
    case = open_dispute("lamp", "ann", "bo")
    _ = decide(case)
    parties = [case.buyer, case.seller]
    statuses = simulate(only: [], () => tasks.map_index(2, i => case.appeal(parties[i]).status()))
    expect statuses.sorted() == [200, 409]
  })
}
