// The routes by which the marketplace reports its trades, and corrects their prices.
import error
import json { Json }
import server/http { Request, Response, Staff }
import server/verbs { Verbs }
import ./access
import ./history { Trade }
import ./records
import ./refusals
import ./state { database }
import ./terms { Cents, Id, ItemName }

pub fn add_routes(edit router: http.Router<Text>) { router.write("PUT /trades/:id/price", correct) }

pub fn add_high_limit_routes(edit router: http.Router<Text>) {
  router.write("PUT /trades/:id", report)
}

data Report is Json { buyer: Id, seller: Id, item: ItemName, price: Cents }

// Sending the same trade again is harmless, so the marketplace can replay its whole history.
fn report(caller: Staff<Text>, request: Request, id: Id, sent: Report) -> Response {
  error.check(
    sent.buyer != sent.seller,
    "A member can't trade with themselves.",
    code: "self_trade",
  )
  trade = Trade { buyer: sent.buyer, seller: sent.seller, item: sent.item, price: sent.price }

  database.write(request, caller, (state, _) => {
    if state.trades.get(id) is some(known) {
      if known == trade { return http.json_of(200, sent) }
      fail error.conflict("Another trade has that id.", code: "trade_differs")
    }

    records.add_trade(edit state, id, trade)
    http.json_of(201, sent)
  })
}

data Correction is Json { price: Cents }

fn correct(caller: Staff<Text>, request: Request, id: Id, sent: Correction) -> Response {
  claim before records.correct_price(_, trade_id, price) { trade_id == id and price == sent.price }

  database.write(request, caller, (state, tx) => {
    access.require_marketplace(tx)
    Trade { buyer, seller, item, .. } = error.found(state.trades.get(id))
    records.correct_price(edit state, id, sent.price) catch e { fail refusals.to_error(e) }
    http.json_of(200, Report { buyer, seller, item, price: sent.price })
  })
}
