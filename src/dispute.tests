const noon = Moment.epoch() + 12h

// Ann's dispute with Bo over a lamp at 8,000. Jurors 0 to 5 are seated, and the first ones have
// voted.
fn with_votes(refunds: [Cents]) -> Dispute {
  trade = Trade { buyer: "ann", seller: "bo", item: "a lamp", price: 8000 }
  var dispute = Dispute("lamp", trade, Complaint { problem: :damaged, statement: "Bent." }, noon)
  dispute.give_answer("Straight.", noon)
  for i in 0..6 {
    dispute.seat("{i}", if i < 3 { :buyer } else { :seller }, noon)
  }

  for i, refund in refunds { cast(edit dispute, i, refund) }
  dispute
}

fn cast(edit dispute: Dispute, juror: Int, refund: Cents) {
  dispute.vote("{juror}", Vote { refund, reason: "It's fair." }, noon)
}

test "a new price frees every seat and makes no award, wherever the votes lie" {
  votes: List<Cents> =
    each([], [7000, 8000, 100], [7000, 5000, 6000], [500, 500, 7000, 8000], [0, 0, 0])
  var dispute = with_votes(votes)
  dispute.correct_price(each(1, 500, 800, 4999, 9000))
  expect dispute.stage is :deliberating and dispute.panel.award is none
  expect dispute.sitting().is_empty()
    and dispute.has_vacancy(:buyer)
    and dispute.has_vacancy(:seller)

  for juror in 0..6 {
    expect cast(edit dispute, juror, 1) fails :not_seated
    expect not dispute.can_seat("{juror}", :buyer) and not dispute.can_seat("{juror}", :seller)
  }
}

test "a price isn't corrected after an award or a settlement, either up or down" {
  way = each("awarded", "appealed", "final", "settled")
  var dispute = with_votes(if way == "settled" { [] } else { [100, 100, 100, 100] })
  match way {
    "appealed" => dispute.lodge_appeal(:buyer, noon)
    "final" => dispute.catch_up(noon + 72h)
    "settled" => dispute.concede(:buyer, 0, noon)
    else => {}
  }

  expect dispute.correct_price(each(7999, 8001)) fails :price_relied_on
  expect dispute.correct_price(0) fails :disputed_trade_made_free
}
