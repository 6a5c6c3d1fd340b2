const noon = Moment.epoch() + 12h

// Ann's dispute with Bo over a lamp at 8,000. Jurors 0 to 5 are seated, and the first ones have
// voted.
fn with_votes(refunds: [Cents]) -> Dispute {
  trade = Trade { buyer: "ann", seller: "bo", item: "a lamp", price: 8000 }
  var dispute = Dispute("lamp", trade, Complaint { problem: :damaged, statement: "Bent." }, noon)
  dispute.give_answer("Straight.", noon)
  for i in 0..6 {
    dispute.seat("{i}", if i < 3 { :buyer } else { :seller }, noon)
  }

  for i, refund in refunds { cast(edit dispute, i, refund) }
  dispute
}

fn cast(edit dispute: Dispute, juror: Int, refund: Cents) {
  dispute.vote("{juror}", Vote { refund, reason: "It's fair." }, noon)
}

test "two votes above a corrected price stay as they were cast, and the award isn't above it" {
  var dispute = with_votes([7000, 8000, 100])
  dispute.correct_price(800, noon)
  expect cast(edit dispute, 3, 801) fails :over_price
  for juror in 3..5 { cast(edit dispute, juror, 800) }

  expect dispute.panel.award == 800
  expect dispute.panel.opinions().map(vote => vote.refund) == [100, 800, 800, 7000, 8000]
}

test "a price isn't corrected to below half of the panel's votes, unless one has been discarded" {
  var dispute = with_votes([7000, 5000, 6000])
  expect dispute.correct_price(4999, noon) fails :price_relied_on
  dispute.correct_price(5000, noon)

  dispute.strike("0")
  dispute.correct_price(1, noon)
  expect dispute.trade.price == 1 and dispute.panel.award is none
}

test "a correction makes the award if it leaves the remaining votes no way to change it" {
  (votes, price, award): (List<Cents>, Cents, Cents) =
    each(([500, 500, 7000, 8000], 500, 500), ([0, 0, 0], 1, 0))
  var dispute = with_votes(votes)
  dispute.correct_price(price + 2, noon)
  expect dispute.stage is :deliberating

  dispute.correct_price(price, noon + 1h)
  expect dispute.panel.award == award and dispute.stage == :appealable(noon + 73h)
}

test "a price isn't corrected after an award or a settlement, either up or down" {
  way = each("awarded", "appealed", "final", "settled")
  var dispute = with_votes(if way == "settled" { [] } else { [100, 100, 100, 100] })
  match way {
    "appealed" => dispute.lodge_appeal(:buyer, noon)
    "final" => dispute.catch_up(noon + 72h)
    "settled" => dispute.concede(:buyer, 0, noon)
    else => {}
  }

  expect dispute.correct_price(each(7999, 8001), noon) fails :price_relied_on
  expect dispute.correct_price(0, noon) fails :nothing_to_refund
}
