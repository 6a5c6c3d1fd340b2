// Tries the built server at sizes that a simulation can't show.
import exec
import json { Json }
import tasks
import web
import ./built {
  Ballot, Trade, ask, client, correct_price, experienced_buyer, experienced_seller, highest_price,
  marketplace_token, member, open_dispute, report, start, vote,
}

const longest_statement = 4000

data Award is Json { refund: Int, seller_keeps: Int, opinions: List<Ballot> }
data Settlement { refund: Int, seller_keeps: Int }
data Dispute is Json { id: Text, status: Text, award: Award?, settlement: Settlement? }
data Profile is Json { sales: Int, sits_as: Text? }

// The proposals count down from the full price, two cents apart, so that every vote is needed.
fn hear(id: Str, size: Int, reason: Str) {
  for i in 0..size {
    name = "juror-{id}-{size}-{i}"
    juror = if i % 2 == 0 { experienced_buyer(name) } else { experienced_seller(name) }
    if ask(juror) != id { panic("the juror got the wrong case") }
    vote(juror, id, reason, highest_price - 2 * i)
  }
}

// Returns the dispute's id.
fn appeal_the_largest_dispute() -> Text {
  text = "\u{1}".repeat(longest_statement)  // JSON needs six bytes for each of these.
  (buyer, seller) = ("b".repeat(64), "s".repeat(64))
  report("piano", buyer, seller)
  id = open_dispute("piano", member(buyer), member(seller), text)
  hear(id, 6, text)
  _ = member(seller).post("/disputes/{id}/appeal", :empty)
  hear(id, 10, text)
  id
}

// Five jurors have voted, and lose their seats.
fn correct_the_largest_dispute() -> Text {
  text = "\u{1}".repeat(longest_statement)
  (trade, buyer, seller) = ("t".repeat(64), "b".repeat(64), "s".repeat(64))
  report(trade, buyer, seller)
  id = open_dispute(trade, member(buyer), member(seller), text)
  hear(id, 5, text)
  for price in [highest_price - 4, highest_price, highest_price - 3] { correct_price(trade, price) }
  _ = member(seller).post("/disputes/{id}/concede", :json(amount(highest_price - 3)))
  id
}

fn amount(refund: Int) -> Text { json.object().put("refund", refund).finish() }

// Each reply has both statements and six opinions, and is kept under its idempotency key.
fn settle_the_largest_dispute() -> Text {
  text = "\u{1}".repeat(longest_statement)
  report("organ", "ann", "bo")
  (ann, bo) = (member("ann"), member("bo"))
  id = open_dispute("organ", ann, bo, text)
  hear(id, 6, text)
  for i in 0..20 {
    body = amount(highest_price - i)
    send_with_key(ann, "offer-{i}", "POST", "/disputes/{id}/offer", :json(body))
    send_with_key(bo, "offer-{i}", "POST", "/disputes/{id}/offer", :json(body))
  }

  _ = ann.request("/disputes/{id}/offer", web.Request { method: "DELETE" })
  _ = ann.post("/disputes/{id}/accept", :json(amount(highest_price - 19)))
  id
}

// A volunteer with a long history is linked to a dealer who fills the queue. Comparing those two
// histories again for each dispute would take more CPU time than a request gets.
fn search_a_dealers_queue() {
  _ = tasks.map_index(5000, max_tasks: 50, i => {
    report("sale-{i}", "customer", "dealer")
    report("rival-{i}", "customer-{i}", "rival")
  })

  for i in 0..3 {
    report("shared-{i}", "shared-{i}", "dealer")
    report("also-{i}", "shared-{i}", "rival")
  }

  (customer, dealer) = (member("customer"), member("dealer"))
  _ = tasks.map_index(2000, max_tasks: 50, i => open_dispute("sale-{i}", customer, dealer, "Hm."))
  if ask(member("rival")) is not none { panic("the rival was seated") }
}

// Takes the best of many tries, so that a busy machine doesn't matter.
fn time_to_refuse(volunteer: web.Client) -> Duration {
  times = List.filled_by(100, _ => {
    began = Clock.monotonic()
    if volunteer.get_json<Profile>("/me").sits_as is not none { panic("they're experienced") }
    reply = volunteer.send("/seat", web.Request { method: "POST" })
    if reply.status() != 403 { panic("they weren't refused") }
    Clock.monotonic() - began
  })

  times.min() else panic("there were tries")
}

// To find that there's no third partner, walking this history would take tens of milliseconds.
fn refuse_a_dealer_with_two_partners() {
  _ = tasks.map_index(100_000, max_tasks: 50, i => {
    report("crate-{i}", "chain-{i % 2}", "importer", item_size: 1)
  })

  importer = member("importer")
  if importer.get_json<Profile>("/me").sales != 100_000 { panic("the count is wrong") }
  correct_price("crate-0", 0)
  if importer.get_json<Profile>("/me").sales != 99_999 { panic("a free trade is counted") }
  if time_to_refuse(importer) > time_to_refuse(member("newcomer")) + 1ms {
    panic("a long history slowed the answer")
  }
}

fn send_with_key(sender: web.Client, key: Str, method: Str, path: Url, body: web.Body = :empty) {
  request = web.Request { method, headers: [("idempotency-key", key)], body }
  _ = sender.request(path, request)
}

// By default, the store only lets a caller use 100,000 idempotency keys a day.
fn import_a_history_with_idempotency_keys() {
  staff = client(marketplace_token)
  _ = tasks.map_index(100_001, max_tasks: 50, i => {
    trade = Trade { buyer: "old-{i}", seller: "old-shop", item: "a lamp", price: 1 }
    send_with_key(staff, "import-{i}", "PUT", "/trades/old-{i}", :json(json.encode(trade)))
  })

  send_with_key(staff, "issue", "POST", "/members/old-shop/key")
  send_with_key(staff, "end", "DELETE", "/members/old-shop/key")
}

fn main() {
  var server = start()
  id = appeal_the_largest_dispute()
  settled_id = settle_the_largest_dispute()
  corrected_id = correct_the_largest_dispute()
  search_a_dealers_queue()
  refuse_a_dealer_with_two_partners()
  import_a_history_with_idempotency_keys()

  // The award, the settlement and the correction are really on the disk.
  _ = exec.stop(server, :kill, 0s)
  server = start()
  dispute = client(marketplace_token).get_json<Dispute>("/disputes/{id}")
  award = dispute.award else panic("the award is lost")
  if dispute.status != "final" or award.opinions.size != 10 { panic("the appeal isn't finished") }
  if award.refund != highest_price - 9 or award.seller_keeps != 9 { panic("the award is wrong") }

  settled = client(marketplace_token).get_json<Dispute>("/disputes/{settled_id}")
  if settled.settlement != (Settlement { refund: highest_price - 19, seller_keeps: 19 }) {
    panic("the settlement is wrong")
  }

  corrected = client(marketplace_token).get_json<Dispute>("/disputes/{corrected_id}")
  if corrected.settlement != (Settlement { refund: highest_price - 3, seller_keeps: 0 }) {
    panic("the correction is lost")
  }

  if exec.stop(server, :term, 10s) is not :exited(0) { panic("the server didn't stop cleanly") }
}
