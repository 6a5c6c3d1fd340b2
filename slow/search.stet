// Asks the built server for seats in a marketplace with three million trades. It takes minutes:
//
//     stet build && stet build slow/search.stet -o tmp/search
//     export PROGRAM=$PWD/tmp/main PORT=8099 URL=http://127.0.0.1:8099
//     (cd "$(mktemp -d)" && "$OLDPWD/tmp/search")
import exec
import tasks
import web
import ../test/built {
  ask, client, experienced_seller, marketplace_token, member, open_dispute, report, start, vote,
}

const shop_count = 100
const history_size = 30_000
const race_count = 4

fn report_sales(seller: Str) {
  _ = tasks.map_index(history_size, max_tasks: 50, i => {
    report("{seller}-sale-{i}", "{seller}-customer-{i}", seller, item_size: 1)
  })
}

// Each shop has a long history, and a dispute with the wholesaler.
fn fill_the_queue() {
  wholesaler = member("wholesaler")
  for i in 0..shop_count {
    report_sales("shop-{i}")
    add_shared_customers("shop-{i}")
    report("stock-{i}", "shop-{i}", "wholesaler")
    _ = open_dispute("stock-{i}", member("shop-{i}"), wholesaler, "Hm.")
  }
}

// These trades' ids sort last, so the link is only found at the end of a history.
fn add_shared_customers(seller: Str) {
  for i in 0..3 { report("zz-{seller}-{i}", "shared-{i}", seller) }
}

// Keeps reporting unrelated trades for longer than a search takes.
fn expect_quick_writes(name: Str) {
  for i in 0..100 {
    began = Clock.monotonic()
    report("meanwhile-{name}-{i}", "cy", "di")
    if Clock.monotonic() - began > 300ms { panic("a write waited for a search") }
    _ = tasks.sleep(20ms)
  }
}

// However long the search is, it gives the right answer, and other writes don't wait for it.
fn expect_seat(volunteer: Str, expected: Text?) {
  asker = member(volunteer)
  (given, _) =
    tasks.all(() => ask(asker), () => expect_quick_writes("{volunteer}-{expected else "none"}"))
  if given != expected { panic("the volunteer was given the wrong dispute") }
}

fn open_for_ann(trade: Str) -> Text {
  report(trade, "ann", "bo")
  open_dispute(trade, member("ann"), member("bo"), "Hm.")
}

fn drop_for_ann(id: Str) {
  _ = member("ann").post("/disputes/{id}/concede", :json(`{"refund":0}`))
}

// Returns a dispute whose sellers' seats are all taken.
fn open_full_lamp(race: Int) -> Text {
  lamp = open_for_ann("lamp-{race}")
  for i in 0..3 {
    if ask(experienced_seller("seller-{race}-{i}")) != lamp { panic("the seller wasn't seated") }
  }

  lamp
}

// Both dealers find the lamp's last seat, and whoever loses it has to pass every shop to reach the
// vase. So does the winner, when they vote just as they ask again.
fn race_for_the_last_seat(race: Int, lamp: Str, dealers: [web.Client]) {
  vase = open_for_ann("vase-{race}")
  ending = web.Request { method: "DELETE" }
  _ = client(marketplace_token).request("/members/seller-{race}-0/key", ending)

  (given, _) = tasks.all(
    () => tasks.map_index(2, i => ask(dealers[i])),
    () => expect_quick_writes("race-{race}"),
  )
  winner = given.find_where(id => id == lamp) else panic("neither dealer got the lamp")
  if given[1 - winner] != vase { panic("the other dealer didn't get the vase") }

  ((_, next), _) = tasks.all(
    () => tasks.all(() => vote(dealers[winner], lamp, "Hm."), () => ask(dealers[winner])),
    () => expect_quick_writes("vote-{race}"),
  )

  if next != lamp and next != vase { panic("the dealer who voted got the wrong dispute") }
  for id in [lamp, vase[..]] { drop_for_ann(id) }
}

fn main() {
  server = start()
  lamps = List.filled_by(race_count, race => open_full_lamp(race))
  fill_the_queue()

  // One is kept off every case by a trade with its seller, and one by its buyer's customers.
  volunteers = ["stockist", "neighbor"]
  for volunteer in volunteers { report_sales(volunteer) }
  report("stockist-stock", "stockist", "wholesaler")
  add_shared_customers("neighbor")
  for volunteer in volunteers { expect_seat(volunteer, none) }

  last = open_for_ann("rug")
  for volunteer in volunteers { expect_seat(volunteer, last) }
  drop_for_ann(last)

  report_sales("rival")
  add_shared_customers("rival")
  dealers = [member("neighbor"), member("rival")]
  for race, lamp in lamps { race_for_the_last_seat(race, lamp, dealers) }

  if exec.stop(server, :term, 60s) is not :exited(0) { panic("the server didn't stop cleanly") }
}
