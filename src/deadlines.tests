import server/scenarios { kill, move_clock, start, wait }
import ./scenes { ask, juror, open_dispute, open_unanswered, with_server }

with scenarios

test "a silent seller's case goes to the jury after 48 hours" {
  with_server(() => {
    (lamp, jo) = (open_unanswered("lamp", "ann", "bo"), juror("jo", :buyer))
    wait(47h)
    expect ask(jo).status() == 204

    wait(61m)
    expect ask(jo).json_at("answer") == "null"
    expect lamp.answer(lamp.seller).text_at("error") == "answer_closed"
  })
}

test "an expired seat goes to someone new on the same side, even if the server was down" {
  with_server(() => {
    case = open_dispute("lamp", "ann", "bo")
    panel = case.fill("juror", 3)
    (silent, spare_buyer, spare_seller) = (panel[0], juror("sb", :buyer), juror("ss", :seller))
    for i in 1..6 { expect case.vote(panel[i], 1000 * i).status() == 204 }
    wait(23h)
    expect ask(spare_buyer).status() == 204

    kill()
    wait(2h)
    start([])
    wait(5s)
    expect silent.get("/seat").status() == 404 and ask(silent).status() == 204
    expect case.vote(silent, 0).text_at("error") == "not_seated"
    expect ask(spare_seller).status() == 204

    expect ask(spare_buyer).text_at("dispute") == case.id
    _ = case.vote(spare_buyer, 6000)
    expect case.show().int_at("award.refund") == 3500
  })
}

test "a deadline holds before the job has noticed it" {
  with_server(() => {
    (lamp, vase) = (open_dispute("lamp", "ann", "bo"), open_dispute("vase", "cy", "di"))
    late = lamp.fill("juror", 1)[0]
    move_clock(24h)
    expect lamp.vote(late, 0).text_at("error") == "not_seated"
    expect ask(late).text_at("dispute") == vase.id
  })
}
