// old_data/ was written on 2027-01-09 at 13:23 UTC, by the build that counted free trades and left
// a vote alone when its juror's key was ended. It has Ann's dispute with Bo over a lamp at 8,000.
// Jo was seated on it with only three free purchases. Di voted, and then had their key ended.
import server/scenarios { move_clock, start, write_file }
import ./scenes { Case, ask, end_key, juror, member, no_offers, with_stopped_server }

with scenarios

const old_data = embed "old_data/"

fn start_on_old_data() -> Case {
  for (name, contents) in old_data { write_file("data/{name}", contents) }
  move_clock(-50 * 24h - 19h)  // from the scene's own date to 14:00 on that day
  start([])
  (buyer, seller) = (member("ann"), member("bo"))
  Case { id: buyer.get("/disputes").text_at("disputes.0.id"), buyer, seller }
}

test "old trades count by the new rule, and old seats and votes stay" {
  with_stopped_server(() => {
    lamp = start_on_old_data()
    jo = member("jo")
    expect jo.get("/me").body == `{"member":"jo","purchases":0,"sales":0,"sits_as":null}`
    expect jo.get("/seat").text_at("dispute") == lamp.id and ask(jo).text_at("dispute") == lamp.id
    expect lamp.vote(jo, 8000, "Says jo.").status() == 204
    expect ask(jo).status() == 403

    expect end_key("di").status() == 404  // This changes nothing.
    for name in ["ed", "flo"] { lamp.sit_and_vote(juror(name, :seller)) }
    lamp.expect_award_by(["di", "ed", "flo", "jo"])
  })
}

test "an old vote is dropped if its juror is given a key, and that's ended" {
  with_stopped_server(() => {
    lamp = start_on_old_data()
    expect member("di").get("/me").text_at("sits_as") == "buyer"
    expect end_key("di").status() == 204

    for name in ["al", "cy"] { lamp.sit_and_vote(juror(name, :buyer)) }
    for name in ["ed", "flo"] { lamp.sit_and_vote(juror(name, :seller)) }
    lamp.expect_award_by(["al", "cy", "ed", "flo"])
  })
}

test "an old dispute starts with no offers, and can be settled" {
  with_stopped_server(() => {
    lamp = start_on_old_data()
    expect lamp.show().json_at("offers") == no_offers
      and lamp.show().json_at("settlement") == "null"
    for _ in 0..20 { expect lamp.offer(lamp.seller, 3000).status() == 200 }
    expect lamp.accept(lamp.buyer, 3000).int_at("settlement.seller_keeps") == 5000
    expect member("jo").get("/seat").status() == 404
  })
}

test "an old trade and its dispute can be corrected" {
  with_stopped_server(() => {
    lamp = start_on_old_data()
    expect scenes.correct_price(lamp.show().text_at("trade"), 6000).status() == 200
    expect lamp.show().int_at("price") == 6000 and member("jo").get("/seat").int_at("price") == 6000
  })
}
