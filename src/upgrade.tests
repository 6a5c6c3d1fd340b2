// Data that two earlier builds wrote.
//
// old_ineligible_jurors/ was written on 2027-01-09 at 13:23 UTC, by the build that counted free
// trades and left a vote alone when its juror's key was ended. It has Ann's dispute with Bo over a
// lamp at 8,000. Jo was seated on it with only three free purchases. Di voted, and then had their
// key ended.
//
// old_corrections/ was written that day at 17:51, by the build that let votes outlast a correction.
// Al's vase had votes of 8,000, 8,000, 6,000 and 6,000, and correcting it to 6,000 made its award.
// Ann's lamp had a buyer's and a seller's vote of 20,000, and was corrected from 80,000 to 8,000.
import server/scenarios { move_clock, start, write_file }
import ./scenes { Case, ask, end_key, juror, member, no_offers, with_stopped_server }

with scenarios

const old_ineligible_jurors = embed "old_ineligible_jurors/"
const old_corrections = embed "old_corrections/"

fn start_on_old_ineligible_jurors() -> Case {
  for (name, contents) in old_ineligible_jurors { write_file("data/{name}", contents) }
  start_at(14h)
}

fn start_on_old_corrections() -> Case {
  for (name, contents) in old_corrections { write_file("data/{name}", contents) }
  start_at(18h)
}

// Starts the server at that time on the day of the old data, and returns Ann's dispute.
fn start_at(time: Duration) -> Case {
  move_clock(-51 * 24h - 9h + time)
  start([])
  (buyer, seller) = (member("ann"), member("bo"))
  Case { id: buyer.get("/disputes").text_at("disputes.0.id"), buyer, seller }
}

test "old trades count by the new rule, and old seats and votes stay" {
  with_stopped_server(() => {
    lamp = start_on_old_ineligible_jurors()
    jo = member("jo")
    expect jo.get("/me").body == `{"member":"jo","purchases":0,"sales":0,"sits_as":null}`
    expect jo.get("/seat").text_at("dispute") == lamp.id and ask(jo).text_at("dispute") == lamp.id
    expect lamp.vote(jo, 8000, "Says jo.").status() == 204
    expect ask(jo).status() == 403

    expect end_key("di").status() == 404  // This changes nothing.
    for name in ["ed", "flo"] { lamp.sit_and_vote(juror(name, :seller)) }
    lamp.expect_award_by(["di", "ed", "flo", "jo"])
  })
}

test "an old vote is dropped if its juror is given a key, and that's ended" {
  with_stopped_server(() => {
    lamp = start_on_old_ineligible_jurors()
    expect member("di").get("/me").text_at("sits_as") == "buyer"
    expect end_key("di").status() == 204

    for name in ["al", "cy"] { lamp.sit_and_vote(juror(name, :buyer)) }
    for name in ["ed", "flo"] { lamp.sit_and_vote(juror(name, :seller)) }
    lamp.expect_award_by(["al", "cy", "ed", "flo"])
  })
}

test "an old dispute starts with no offers, and can be settled" {
  with_stopped_server(() => {
    lamp = start_on_old_ineligible_jurors()
    expect lamp.show().json_at("offers") == no_offers
      and lamp.show().json_at("settlement") == "null"
    for _ in 0..20 { expect lamp.offer(lamp.seller, 3000).status() == 200 }
    expect lamp.accept(lamp.buyer, 3000).int_at("settlement.seller_keeps") == 5000
    expect member("jo").get("/seat").status() == 404
  })
}

test "an old trade and its dispute can be corrected" {
  with_stopped_server(() => {
    lamp = start_on_old_ineligible_jurors()
    expect scenes.correct_price(lamp.show().text_at("trade"), 6000).status() == 200
    expect lamp.show().int_at("price") == 6000 and member("jo").get("/seat").status() == 404
    expect ask(juror("al", :buyer)).int_at("price") == 6000
  })
}

// This is how the build that wrote them showed the two disputes.
const old_vase = `{"id":"0664a6b7c06cf0cb51b697f0e8031c94","trade":"vase","buyer":"al",`
  + `"seller":"bea","item":"a lamp","price":6000,"problem":"damaged",`
  + `"complaint":"It came in pieces.","answer":"I packed it well.","status":"appealable",`
  + `"deadline":"2027-01-12T17:51:10.464Z","award":{"refund":6000,"seller_keeps":0,"opinions":[`
  + `{"refund":6000,"reason":"It's fair."},{"refund":6000,"reason":"It's fair."},`
  + `{"refund":8000,"reason":"It's fair."},{"refund":8000,"reason":"It's fair."}]},`
  + `"appeal":null,"offers":{"buyer":null,"seller":null},"settlement":null}`

const old_lamp = `{"id":"0664a6b7c097e8210c89e3d3da12e7ce","trade":"lamp","buyer":"ann",`
  + `"seller":"bo","item":"a lamp","price":8000,"problem":"damaged",`
  + `"complaint":"It came in pieces.","answer":"I packed it well.","status":"deliberating",`
  + `"deadline":null,"award":null,"appeal":null,"offers":{"buyer":null,"seller":null},`
  + `"settlement":null}`

test "votes that an earlier correction left above the price stay, and so does its award" {
  with_stopped_server(() => {
    lamp = start_on_old_corrections()
    expect lamp.show().body == old_lamp
    expect member("al").get("/disputes").json_at("disputes.0") == old_vase
    expect scenes.correct_price("lamp", 8000).status() == 200  // This changes nothing.

    panel = lamp.fill("juror", 2)
    for i, refund in [2000, 2000, 1000, 4000] { expect lamp.vote(panel[i], refund).status() == 204 }
    shown = lamp.show()
    expect shown.int_at("award.refund") == 3000 and shown.int_at("award.opinions.size") == 6
  })
}

test "a new price takes away the votes that an earlier correction left" {
  with_stopped_server(() => {
    lamp = start_on_old_corrections()
    expect scenes.correct_price("lamp", 9000).status() == 200
    for name in ["al", "bea"] { lamp.sit_and_vote(juror("new-{name}", :buyer)) }
    for name in ["cy", "di"] { lamp.sit_and_vote(juror("new-{name}", :seller)) }
    lamp.expect_award_by(["new-al", "new-bea", "new-cy", "new-di"])
  })
}
