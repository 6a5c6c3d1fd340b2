// A service in which juries of a marketplace's buyers and sellers decide its disputes. NOTES.md
// lists the rules that must always hold, and README.md says what makes sure of each.
import cores
import keys
import settings
import system
import server/config
import server/http
import server/jobs
import server/saved_state
import ./access
import ./dispute { Dispute }
import ./disputes
import ./history
import ./jurors
import ./members
import ./panel { Panel }
import ./queue
import ./roles { marketplace_role }
import ./state { database }
import ./trades

// Seats are only given from the queue, which is what keeps closely linked members out.
claim never uses Panel.seat except [queue.seat_on_oldest]

// Comparing two histories can be slow, and every other write waits for a change. So a change only
// does it to check one case, and a search is never part of one.
claim never uses history.are_closely_linked except [queue.search, queue.volunteer]
claim before queue.search(_, _, _) inside saved_state.Database.read { true }

// A party only accepts or concedes by asking to.
claim never uses Dispute.accept except [disputes.accept]
claim never uses Dispute.concede except [disputes.concede]

// However many seats and offers a member has, no limit on a request stops them from being ended.
claim never uses Dispute.strike except [add_high_limit_routes]
claim never uses Dispute.drop_offer except [add_high_limit_routes]

// These rewrite each open dispute where a member has a seat or an offer, and that may be all of
// them. A fraud mustn't be able to stay on by voting or offering a lot.
fn add_high_limit_routes(edit router: http.Router<Text>) {
  router.with(http.Options { cpu: 60s, memory: system.no_limit }, group => {
    members.add_high_limit_routes(edit group)
    trades.add_high_limit_routes(edit group)
  })
}

fn add_routes(edit router: http.Router<Text>) {
  add_high_limit_routes(edit router)
  disputes.add_routes(edit router)
  jurors.add_routes(edit router)
  members.add_routes(edit router)
  trades.add_routes(edit router)
  router.health("/healthz", () => true)

  router.background(() => {
    jobs.when_due(
      database,
      state => state.disputes.times(it => it.deadline),
      (state, tx, id) => queue.catch_up(edit state, id, tx.now),
    )
  })
}

fn marketplace_token() -> keys.Key {
  token =
    Keys.get("MARKETPLACE_TOKEN") else fail settings.invalid("MARKETPLACE_TOKEN", "it isn't set")

  if not keys.has_min_size(token, 16) {
    fail settings.invalid("MARKETPLACE_TOKEN", "it needs at least 16 bytes")
  }

  token
}

fn main() {
  system.private_file_modes()  // so that this machine's other users can't read what it saves
  host = settings.host("HOST") else "127.0.0.1"
  port = settings.port("PORT") else 8080
  token = marketplace_token()
  http_config = http.Config { max_body: 65_536, staff_role: marketplace_role }

  // The marketplace may send its whole history in a day. A member only uses up an idempotency key
  // by changing a dispute, so they need no limit either. Ending a key may rewrite every open
  // dispute.
  store_options = saved_state.Options {
    max_idempotency_keys_per_caller: system.no_limit,
    max_change_bytes: system.no_limit,
  }

  // Check the settings first, since opening the data may upgrade it, and that can't be undone.
  http_config.validate(host)
  with saved_state.Store = database.open(store_options) {
    cores.each(config.core_count(port), _ => {
      http.serve(
        host,
        port,
        http_config,
        request => access.sign_in(request, token),
        http.coded_errors,
        add_routes,
        store: database.upkeep(),
      )
    })
  }
}
