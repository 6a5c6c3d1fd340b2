// Asks the built server for seats in a marketplace with three million trades. It takes minutes:
//
//     stet build && stet build slow/search.stet -o tmp/search
//     export PROGRAM=$PWD/tmp/main PORT=8099 URL=http://127.0.0.1:8099
//     (cd "$(mktemp -d)" && "$OLDPWD/tmp/search")
import exec
import json { Json }
import tasks
import ../test/built { member, open_dispute, report, start }

const shop_count = 100
const history_size = 30_000

data Seat is Json { dispute: Text }

fn report_sales(seller: Str) {
  _ = tasks.map_index(history_size, max_tasks: 50, i => {
    report("{seller}-sale-{i}", "{seller}-customer-{i}", seller, item_size: 1)
  })
}

// Each shop has a long history, and a dispute with the wholesaler.
fn fill_the_queue() {
  wholesaler = member("wholesaler")
  for i in 0..shop_count {
    report_sales("shop-{i}")
    report("stock-{i}", "shop-{i}", "wholesaler")
    _ = open_dispute("stock-{i}", member("shop-{i}"), wholesaler, "Hm.")
  }
}

fn expect_seat(volunteer: Str, id: Str) {
  seat = member(volunteer).post_json<Seat>("/seat", "\{}")
  if seat.dispute != id { panic("the volunteer was seated on the wrong dispute") }
}

fn main() {
  server = start()
  fill_the_queue()
  report("lamp", "ann", "bo")
  last = open_dispute("lamp", member("ann"), member("bo"), "Hm.")

  report_sales("stockist")
  report("stockist-stock", "stockist", "wholesaler")
  expect_seat("stockist", last)

  if exec.stop(server, :term, 60s) is not :exited(0) { panic("the server didn't stop cleanly") }
}
