// Reports a trade between a shop and a juror who has voted on 20,000 of its disputes, each with as
// much text as it can hold. It can take two minutes, and is run in the same way as search.stet.
import exec
import json { Json }
import tasks
import web
import ../test/built {
  ask, experienced_buyer, experienced_seller, member, open_dispute, report, start, vote,
}

const dispute_count = 20_000

data Opinion { reason: Text }
data Award { opinions: List<Opinion> }
data Dispute is Json { award: Award? }

fn reason_by(name: Str) -> Text { name.pad_end(4000, '.') }

// Returns the id of the case that they're given.
fn sit_and_vote(juror: web.Client, name: Str) -> Text {
  id = ask(juror) else panic("there's no case")
  vote(juror, id, reason_by(name))
  id
}

fn main() {
  var server = start()
  (shop, text) = (member("shop"), "x".repeat(4000))
  ids = tasks.map_index(dispute_count, max_tasks: 50, i => {
    report("lamp-{i}", "buyer-{i}", "shop")
    open_dispute("lamp-{i}", member("buyer-{i}"), shop, text)
  })

  names = ["jo", "cy", "di"]
  _ = tasks.map_index(3, i => {
    juror = experienced_buyer(names[i])
    for _ in 0..dispute_count { _ = sit_and_vote(juror, names[i]) }
  })

  report("bribe", "jo", "shop")

  _ = exec.stop(server, :kill, 0s)
  server = start()
  oldest = ids.min() else panic("there are disputes")
  if sit_and_vote(experienced_seller("ed"), "ed") != oldest {
    panic("the seller got the wrong case")
  }

  if shop.get_json<Dispute>("/disputes/{oldest}").award is not none { panic("Jo's vote counted") }

  if sit_and_vote(experienced_buyer("flo"), "flo") != oldest { panic("Jo kept the seat") }
  award = shop.get_json<Dispute>("/disputes/{oldest}").award else panic("there's no award")
  if award.opinions.map(it => it.reason) != ["cy", "di", "ed", "flo"].map(name => reason_by(name)) {
    panic("the wrong opinions are shown")
  }

  if exec.stop(server, :term, 60s) is not :exited(0) { panic("the server didn't stop cleanly") }
}
