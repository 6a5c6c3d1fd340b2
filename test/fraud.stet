// Ends the key of a member who has voted their way down a long queue, and of a party who has made
// an offer on all of it. Those disputes add up to more than the 64 MiB that the store lets one
// change write by default.
import exec
import json { Json }
import tasks
import web
import ./built {
  client, experienced_buyer, marketplace_token, member, open_dispute, report, start,
  vote_down_the_queue,
}

const dispute_count = 6000

data Offers { buyer: Int?, seller: Int? }
data Dispute is Json { offers: Offers }

fn main() {
  var server = start()
  text = "x".repeat(4000)
  (ann, bo) = (member("ann"), member("bo"))
  ids = tasks.map_index(dispute_count, max_tasks: 50, i => {
    report("lamp-{i}", "ann", "bo")
    open_dispute("lamp-{i}", ann, bo, text)
  })

  buyers = ["fraud", "cy", "di"].map(name => experienced_buyer(name))
  _ = tasks.map_index(3, i => vote_down_the_queue(buyers[i], text))
  spare = experienced_buyer("spare")
  if vote_down_the_queue(spare, "Hm.") != 0 { panic("a buyer's seat is free") }

  _ = tasks.map_index(dispute_count, max_tasks: 50, i => {
    for party in [ann, bo] {
      _ = party.post_json<Dispute>("/disputes/{ids[i]}/offer", `{"refund":7}`)
    }
  })

  for name in ["fraud", "bo"] {
    _ = client(marketplace_token).request("/members/{name}/key", web.Request { method: "DELETE" })
  }

  _ = exec.stop(server, :kill, 0s)
  server = start()
  if vote_down_the_queue(spare, "Hm.") != dispute_count { panic("the fraud kept a seat") }

  for id in ids {
    offers = ann.get_json<Dispute>("/disputes/{id}").offers
    if offers != (Offers { buyer: 7, seller: none }) { panic("the wrong offers stand") }
  }

  if exec.stop(server, :term, 60s) is not :exited(0) { panic("the server didn't stop cleanly") }
}
