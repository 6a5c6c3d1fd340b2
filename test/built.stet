// Helpers for the scripts that try the built server. A script is run in an empty folder, with the
// program's path in PROGRAM, a free port in PORT, and its address in URL.
import exec
import json { Json }
import settings
import web

pub const marketplace_token = "the-marketplace-secret-token"
pub const highest_price = 1_000_000_000_000

pub data Trade is Json { buyer: Text, seller: Text, item: Text, price: Int }
data Key is Json { token: Text }
data Complaint is Json { trade: Text, problem: Text = "damaged", statement: Text }
data Answer is Json { statement: Text }
data Opened is Json { id: Text }
data Seat is Json { dispute: Text }
pub data Ballot is Json { refund: Int, reason: Text }

pub fn start() -> exec.Child {
  program = settings.program("PROGRAM") else panic("PROGRAM isn't set")
  options = exec.Start {
    output: :pipe,
    env: [exec.Variable { name: "MARKETPLACE_TOKEN", value: marketplace_token }],
    overrides: exec.any_environment(),
  }

  :started(server) = exec.start(program, options) else panic("the server didn't start")
  if Exec.stream(server, :output)?.next() is none { panic("the server didn't start") }
  server
}

pub fn client(token: Str) -> web.Client {
  url = settings.url("URL") else panic("URL isn't set")
  web.Client { site: web.site(url), auth: web.bearer_from_secret(copy token, url) }
}

pub fn member(id: Str) -> web.Client {
  client(client(marketplace_token).post_json<Key>("/members/{id}/key", "\{}").token)
}

pub fn report(id: Str, buyer: Str, seller: Str, item_size: Size = 500) {
  trade = Trade { buyer, seller, item: "i".repeat(item_size), price: highest_price }
  request = web.Request { method: "PUT", body: :json(json.encode(trade)) }
  _ = client(marketplace_token).request("/trades/{id}", request)
}

pub fn correct_price(id: Str, price: Int) {
  body = json.object().put("price", price).finish()
  request = web.Request { method: "PUT", body: :json(body) }
  _ = client(marketplace_token).request("/trades/{id}/price", request)
}

pub fn open_dispute(trade: Str, buyer: web.Client, seller: web.Client, statement: Str) -> Text {
  id = buyer.post_json<Opened>("/disputes", json.encode(Complaint { trade, statement })).id
  _ = seller.post_json<Opened>("/disputes/{id}/answer", json.encode(Answer { statement }))
  id
}

pub fn experienced_buyer(name: Str) -> web.Client {
  for i in 0..3 { report("{name}-{i}", name, "shop-{i}") }
  member(name)
}

pub fn experienced_seller(name: Str) -> web.Client {
  for i in 0..3 { report("{name}-{i}", "fan-{i}", name) }
  member(name)
}

// Returns the id of the case that they're given.
pub fn ask(volunteer: web.Client) -> Text? {
  reply = volunteer.post("/seat", :empty)
  if reply.status == 204 { none } else { json.decode<Seat>(reply.full_body()).dispute }
}

pub fn vote(juror: web.Client, id: Str, reason: Str, refund: Int = 2500) {
  _ = juror.post("/disputes/{id}/vote", :json(json.encode(Ballot { refund, reason })))
}

// Returns the number of cases that they were given.
pub fn vote_down_the_queue(juror: web.Client, reason: Str) -> Int {
  var count = 0
  while ask(juror) is some(id) {
    vote(juror, id, reason)
    count += 1
  }

  count
}
