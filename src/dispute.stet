// One dispute, from the buyer's complaint to the final award.
import server/store
import ./history { Trade }
import ./panel { Panel, Vote }
import ./terms { Refusal, Side, Statement }

const time_to_answer = 48h
const first_seats_per_side = 3

pub type Problem = damaged | not_as_described
pub data Complaint { problem: Problem, statement: Statement }

// A Moment is when the stage runs out.
pub type Stage = awaiting_answer(Moment) | deliberating | final

pub type Dispute {
  pub readonly trade_id: Text,
  pub readonly trade: Trade,
  pub readonly complaint: Complaint,
  pub readonly answer: Statement? = none,
  pub readonly stage: Stage,
  pub readonly panel: Panel,
}
  claim @panel.price == @trade.price

  // Nobody judges their own dispute.
  claim every seat in @panel.seats { seat.juror != @trade.buyer and seat.juror != @trade.seller }

  claim (@stage is :final) == (@panel.award is not none)

pub Dispute is store.Row

pub fn Dispute.new(trade_id: Str, trade: Trade, complaint: Complaint, now: Moment) -> Dispute {
  if trade.price == 0 { fail Refusal.nothing_to_refund }

  Dispute {
    trade_id,
    trade,
    complaint,
    stage: :awaiting_answer(now + time_to_answer),
    panel: Panel(trade.price, first_seats_per_side),
  }
}

// The case only goes to jurors after the answer or its deadline, so they all read the same
// evidence.
pub fn Dispute.give_answer(edit self, take answer: Statement, now: Moment) {
  if not (@stage is :awaiting_answer(due) and now < due) { fail Refusal.answer_closed }

  @answer = answer
  @stage = :deliberating
}

pub fn Dispute.has_vacancy(self, side: Side) -> Bool {
  @stage is :deliberating and @panel.has_vacancy(side)
}

pub fn Dispute.has_seated(self, member: Str) -> Bool { @panel.has_seated(member) }

// This is all that the dispute itself knows. The queue also looks at the member's trades.
pub fn Dispute.can_seat(self, member: Str, side: Side) -> Bool {
  @has_vacancy(side) and not @has_seated(member) and @trade.side_of(member) is none
}

pub fn Dispute.seat(edit self, juror: Str, side: Side, now: Moment) {
  require @can_seat(juror, side)

  @panel.seat(juror, side, now)
}

pub fn Dispute.vote(edit self, juror: Str, take vote: Vote, now: Moment) {
  @panel.vote(juror, vote, now)
  if @panel.award is not none { @stage = :final }
}

// Returns the next time at which `catch_up` has something to do.
pub fn Dispute.next_deadline(self) -> Moment? {
  match @stage {
    :awaiting_answer(due) => due
    :deliberating => @panel.awaited().map(seat => seat.due).min()
    :final => none
  }
}

// Acts on the deadlines that have passed. It can run late, so each action checks its own too.
pub fn Dispute.catch_up(edit self, now: Moment) {
  match @stage {
    :awaiting_answer(due) => if due <= now { @stage = :deliberating }
    :deliberating => @panel.expire_seats(now)
    :final => {}
  }
}
