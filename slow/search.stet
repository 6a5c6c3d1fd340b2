// Asks the built server for seats in a marketplace with three million trades. It takes minutes:
//
//     stet build && stet build slow/search.stet -o tmp/search
//     export PROGRAM=$PWD/tmp/main PORT=8099 URL=http://127.0.0.1:8099
//     (cd "$(mktemp -d)" && "$OLDPWD/tmp/search")
import exec
import json { Json }
import tasks
import ../test/built { member, open_dispute, report, start }

const shop_count = 100
const history_size = 30_000

data Seat is Json { dispute: Text }

fn report_sales(seller: Str) {
  _ = tasks.map_index(history_size, max_tasks: 50, i => {
    report("{seller}-sale-{i}", "{seller}-customer-{i}", seller, item_size: 1)
  })
}

// Each shop has a long history, and a dispute with the wholesaler.
fn fill_the_queue() {
  wholesaler = member("wholesaler")
  for i in 0..shop_count {
    report_sales("shop-{i}")
    add_shared_customers("shop-{i}")
    report("stock-{i}", "shop-{i}", "wholesaler")
    _ = open_dispute("stock-{i}", member("shop-{i}"), wholesaler, "Hm.")
  }
}

// These trades' ids sort last, so the link is only found at the end of a history.
fn add_shared_customers(seller: Str) {
  for i in 0..3 { report("zz-{seller}-{i}", "shared-{i}", seller) }
}

// However long the search is, it gives the right answer, and other writes don't wait for it.
fn expect_offer(volunteer: Str, expected: Text?) {
  asker = member(volunteer)
  (reply, _) = tasks.all(
    () => asker.post("/seat", :empty),
    () => {
      _ = tasks.sleep(50ms)
      began = Clock.monotonic()
      report("meanwhile-{volunteer}-{expected else "none"}", "cy", "di")
      if Clock.monotonic() - began > 300ms { panic("a write waited for a search") }
    },
  )

  offered: Text? = if reply.status == 204 {
    none
  } else {
    json.decode<Seat>(reply.full_body()).dispute
  }

  if offered != expected { panic("the volunteer was offered the wrong dispute") }
}

fn main() {
  server = start()
  fill_the_queue()

  // One is kept off every case by a trade with its seller, and one by its buyer's customers.
  volunteers = ["stockist", "neighbor"]
  for volunteer in volunteers { report_sales(volunteer) }
  report("stockist-stock", "stockist", "wholesaler")
  add_shared_customers("neighbor")
  for volunteer in volunteers { expect_offer(volunteer, none) }

  report("lamp", "ann", "bo")
  last = open_dispute("lamp", member("ann"), member("bo"), "Hm.")
  for volunteer in volunteers { expect_offer(volunteer, last) }

  if exec.stop(server, :term, 60s) is not :exited(0) { panic("the server didn't stop cleanly") }
}
