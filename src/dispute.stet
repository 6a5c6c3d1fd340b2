// One dispute, from the buyer's complaint to the final award.
import server/store
import ./history { Trade }
import ./panel { Panel }
import ./terms { Refusal, Statement }

const time_to_answer = 48h
const first_seats_per_side = 3

pub type Problem = damaged | not_as_described
pub data Complaint { problem: Problem, statement: Statement }

// A Moment is when the stage runs out.
pub type Stage = awaiting_answer(Moment) | deliberating

pub type Dispute {
  pub readonly trade_id: Text,
  pub readonly trade: Trade,
  pub readonly complaint: Complaint,
  pub readonly answer: Statement? = none,
  pub readonly stage: Stage,
  pub readonly panel: Panel,
}
  claim @panel.price == @trade.price

pub Dispute is store.Row

pub fn Dispute.new(trade_id: Str, trade: Trade, complaint: Complaint, now: Moment) -> Dispute {
  if trade.price == 0 { fail Refusal.nothing_to_refund }

  Dispute {
    trade_id,
    trade,
    complaint,
    stage: :awaiting_answer(now + time_to_answer),
    panel: Panel(trade.price, first_seats_per_side),
  }
}

// The case only goes to jurors after this, so they all read the same evidence.
pub fn Dispute.give_answer(edit self, take answer: Statement, now: Moment) {
  if not (@stage is :awaiting_answer(due) and now < due) { fail Refusal.answer_closed }

  @answer = answer
  @stage = :deliberating
}
