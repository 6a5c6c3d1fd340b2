// One dispute, from the buyer's complaint to the final award or a settlement.
import server/store
import ./history { Trade }
import ./offers { Offers }
import ./panel { Awaited, Panel, Vote }
import ./terms { Cents, Refusal, Side, Statement }

const time_to_answer = 48h
const time_to_appeal = 72h
const first_seats_per_side = 3
const appeal_seats_per_side = 5

pub type Problem = damaged | not_as_described
pub data Complaint { problem: Problem, statement: Statement }

pub type How = agreed | conceded
pub data Settlement { refund: Cents, how: How }

// A Moment is when the stage runs out.
pub type Stage =
  | awaiting_answer(Moment)
  | deliberating
  | appealable(Moment)
  | final
  | settled(Settlement)

pub data Appeal { by: Side, first_panel: Panel }

pub type Dispute {
  pub readonly trade_id: Text,
  pub readonly trade: Trade,
  pub readonly complaint: Complaint,
  pub readonly answer: Statement? = none,
  pub readonly stage: Stage,
  pub readonly panel: Panel,  // After an appeal, this is the appeal's panel.
  pub readonly appeal: Appeal? = none,
  pub readonly offers: Offers = Offers(),
}
  claim @panel.price == @trade.price

  // An offer is for no more than the price, and doesn't outlast its dispute.
  claim if @offers.buyer.standing is some(refund) { refund <= @trade.price }
  claim if @offers.seller.standing is some(refund) { refund <= @trade.price }
  claim if @stage is :final | :settled(_) { @offers.are_ended() }

  // Nobody judges their own dispute.
  claim every seat in @panel.seats { seat.juror != @trade.buyer and seat.juror != @trade.seller }

  // A settlement leaves the panel as it was, with or without an award.
  claim if @stage is :settled(settlement) {
    settlement.refund <= @trade.price
  } else {
    (@stage is :appealable(_) | :final) == (@panel.award is not none)
  }

  // There's only one appeal, and no settlement takes the place of its award.
  claim if @appeal is not none {
    @stage is :deliberating | :final or @stage is :settled(_) and @panel.award is none
  }

  // An appeal follows an award on the same price, and has a larger panel.
  claim if @appeal is some(appeal) {
    appeal.first_panel.award is not none
      and appeal.first_panel.price == @trade.price
      and appeal.first_panel.seats_per_side < @panel.seats_per_side
  }

  // Until then, a larger panel is still to be had.
  claim if @appeal is none { @panel.seats_per_side < appeal_seats_per_side }

  // Nobody who sat on the first panel sits on the appeal.
  // allow(slow-guard): each list only grows by lost seats, a panel's worth a day or a correction.
  claim if @appeal is some(appeal) {
    every seat in @panel.seats {
      every first in appeal.first_panel.seats { seat.juror != first.juror }
    }
  }

pub Dispute is store.Row

pub fn Dispute.new(trade_id: Str, trade: Trade, complaint: Complaint, now: Moment) -> Dispute {
  claim if trade.price == 0 {
    fails
  } else {
    succeeds and result.stage == :awaiting_answer(now + 48h) and result.panel.seats_per_side == 3
  }

  if trade.price == 0 { fail Refusal.nothing_to_refund }

  Dispute {
    trade_id,
    trade,
    complaint,
    stage: :awaiting_answer(now + time_to_answer),
    panel: Panel(trade.price, first_seats_per_side),
  }
}

// The case only goes to jurors after the answer or its deadline, so they all read the same
// evidence.
pub fn Dispute.give_answer(edit self, take answer: Statement, now: Moment) {
  if not (@stage is :awaiting_answer(due) and now < due) { fail Refusal.answer_closed }

  @answer = answer
  @stage = :deliberating
}

pub fn Dispute.has_vacancy(self, side: Side) -> Bool {
  claim result == (@stage is not :awaiting_answer(_) | :settled(_) and @panel.has_vacancy(side))

  @stage is :deliberating and @panel.has_vacancy(side)
}

// The jurors who still owe a vote. A settlement releases them, as an award does.
pub fn Dispute.awaited(self) -> List<Awaited> {
  if @stage is :settled(_) { [] } else { @panel.awaited() }
}

// Whether the juror has a say in an award that's still to be made.
pub spec fn Dispute.gives_say(self, juror: Str) -> Bool {
  @stage is not :settled(_) and panel.has_say(@panel, juror)
}

pub fn Dispute.sitting(self) -> List<Text> {
  claim every juror: Text { result.has(juror) == @gives_say(juror) }

  if @stage is :settled(_) { [] } else { @panel.sitting() }
}

pub fn Dispute.has_seated(self, member: Str) -> Bool {
  @panel.has_seated(member) or (@appeal is some(appeal) and appeal.first_panel.has_seated(member))
}

// This is all that the dispute itself knows. The queue also looks at the member's trades.
pub fn Dispute.can_seat(self, member: Str, side: Side) -> Bool {
  spec seats = @panel.seats + (@appeal?.first_panel.seats else [])
  claim result
    == (@has_vacancy(side)
      and member != @trade.buyer
      and member != @trade.seller
      and every seat in seats { seat.juror != member })

  @has_vacancy(side) and not @has_seated(member) and @trade.side_of(member) is none
}

pub fn Dispute.seat(edit self, juror: Str, side: Side, now: Moment) {
  proved require @can_seat(juror, side)

  @panel.seat(juror, side, now)
}

pub fn Dispute.vote(edit self, juror: Str, take vote: Vote, now: Moment) {
  claim succeeds == (old @stage is not :settled(_) and panel.may_cast(old @panel, juror, vote, now))
  claim if fails {
    identical(self, old self)
  } else {
    panel.has_cast(old @panel, @panel, juror, vote, now)
  }

  // Only a first award can be appealed.
  claim if succeeds and @panel.award is not none {
    @stage == if @appeal is none { Stage.appealable(now + 72h) } else { Stage.final }
  }

  if @stage is :settled(_) { fail Refusal.not_seated }

  @panel.vote(juror, vote, now)
  if @panel.award is none { return }

  @offers.end_both()
  @stage = if @appeal is none { :appealable(now + time_to_appeal) } else { :final }
}

pub spec fn has_struck(was: Dispute, dispute: Dispute, juror: Str) -> Bool {
  panel.has_struck(was.panel, dispute.panel, juror)
    and (dispute.trade, dispute.stage, dispute.appeal) == (was.trade, was.stage, was.appeal)
}

pub fn Dispute.strike(edit self, juror: Str) {
  claim if old @stage is :settled(_) { self == old self } else { has_struck(old self, self, juror) }
  claim @offers == old @offers

  if @stage is not :settled(_) { @panel.strike(juror) }
}

// An award or a settlement divides the price, so the price stays once there has been either.
pub spec fn Dispute.may_cost(self, price: Cents) -> Bool {
  price > 0 and @stage is not :settled(_) and @appeal is none and @panel.award is none
}

pub fn Dispute.correct_price(edit self, price: Cents) {
  require price != @trade.price
  claim succeeds == (old self).may_cost(price)
  claim if fails { identical(self, old self) } else { has_new_price(old self, self, price) }

  if price == 0 { fail Refusal.disputed_trade_made_free }
  if @stage is :settled(_) or @appeal is not none { fail Refusal.price_relied_on }

  @panel.correct_price(price)
  @trade.price = price
  @offers.end_both()
}

// Whether the dispute has that price, no offers and no jurors, and nothing else has changed.
pub spec fn has_new_price(was: Dispute, dispute: Dispute, price: Cents) -> Bool {
  dispute.trade == Trade { ..was.trade, price }
    and dispute.offers == was.offers.ended()
    and panel.has_struck_all(was.panel, dispute.panel)
    and (dispute.trade_id, dispute.complaint, dispute.answer, dispute.stage, dispute.appeal)
      == (was.trade_id, was.complaint, was.answer, was.stage, was.appeal)
}

// Whether two disputes are the same apart from the secrets of their panels.
pub spec fn differ_in_secrets(one: Dispute, other: Dispute) -> Bool {
  (one.trade_id, one.trade, one.complaint, one.answer, one.stage, one.offers, one.appeal?.by)
      == (
        other.trade_id,
        other.trade,
        other.complaint,
        other.answer,
        other.stage,
        other.offers,
        other.appeal?.by,
      )
    and panel.differ_in_secrets(one.panel, other.panel)
    and if one.appeal is some(first) and other.appeal is some(second) {
      panel.differ_in_secrets(first.first_panel, second.first_panel)
    }
}

// Secrets have no bearing on whether a correction is refused, and they're still secret after it.
pub proof fn correction_keeps_secrets(one: Dispute, other: Dispute, price: Cents) {
  require differ_in_secrets(one, other)

  claim one.may_cost(price) == other.may_cost(price)
  claim every new_one: Dispute {
    every new_other: Dispute {
      if has_new_price(one, new_one, price) and has_new_price(other, new_other, price) {
        differ_in_secrets(new_one, new_other)
      }
    }
  }
}

// Sets the award aside, and puts the case back in the queue for a larger panel.
pub fn Dispute.lodge_appeal(edit self, by: Side, now: Moment) {
  claim succeeds == (old @stage is :appealable(due) and now < due)
  claim if fails {
    identical(self, old self)
  } else {
    @appeal == Appeal { by, first_panel: old @panel }
      and @stage is :deliberating
      and @panel.seats_per_side == 5
      and @panel.seats.is_empty()
  }

  if not (@stage is :appealable(due) and now < due) { fail Refusal.appeal_closed }

  @appeal = Appeal { by, first_panel: @panel }
  @panel = Panel(@trade.price, appeal_seats_per_side)
  @offers.end_both()
  @stage = :deliberating
}

// Whether the parties may still settle. An award that's too late to appeal is as good as final.
fn Dispute.is_open(self, now: Moment) -> Bool {
  claim result == not (@stage is :final | :settled(_) or @stage is :appealable(due) and due <= now)

  match @stage {
    :awaiting_answer(_) | :deliberating => true
    :appealable(due) => now < due
    :final | :settled(_) => false
  }
}

// Whether two disputes are the same apart from their offers.
pub spec fn differ_in_offers(one: Dispute, other: Dispute) -> Bool {
  (one.trade_id, one.trade, one.complaint, one.answer, one.stage, one.panel, one.appeal)
    == (
      other.trade_id,
      other.trade,
      other.complaint,
      other.answer,
      other.stage,
      other.panel,
      other.appeal,
    )
}

pub fn Dispute.offer(edit self, by: Side, refund: Cents, now: Moment) {
  claim succeeds
    == ((old self).is_open(now) and refund <= @trade.price and (old @offers).of(by).made < 20)
  claim if fails { identical(self, old self) } else { @offers.of(by).standing == refund }

  // An offer settles nothing, isn't an answer, and moves no deadline.
  claim differ_in_offers(self, old self)

  if not @is_open(now) { fail Refusal.dispute_closed }
  if refund > @trade.price { fail Refusal.over_price }

  @offers.make(by, refund)
}

pub fn Dispute.withdraw(edit self, by: Side, now: Moment) {
  claim succeeds == ((old self).is_open(now) and (old @offers).of(by).standing is not none)
  claim if fails { identical(self, old self) } else { @offers.of(by).standing is none }
  claim differ_in_offers(self, old self)

  if not @is_open(now) { fail Refusal.dispute_closed }
  if @offers.of(by).standing is none { fail Refusal.no_such_offer }

  @offers.end(by)
}

pub spec fn Dispute.has_offer_by(self, member: Str) -> Bool {
  (member == @trade.buyer and @offers.buyer.standing is not none)
    or (member == @trade.seller and @offers.seller.standing is not none)
}

// Whether any offer of the member's has ended, and nobody else's has changed.
pub spec fn has_dropped_offer(was: Dispute, dispute: Dispute, member: Str) -> Bool {
  (buyer, seller) = (was.offers.buyer, was.offers.seller)
  dispute.offers.buyer == (if member == was.trade.buyer { buyer.ended() } else { buyer })
    and dispute.offers.seller == (if member == was.trade.seller { seller.ended() } else { seller })
}

// Withdraws the member's offer, if they have one. Unlike `withdraw`, this is never too late.
pub fn Dispute.drop_offer(edit self, member: Str) {
  claim has_dropped_offer(old self, self, member) and differ_in_offers(old self, self)

  if member == @trade.buyer { @offers.end(:buyer) }
  if member == @trade.seller { @offers.end(:seller) }
}

// The party names the amount, so that they can't be held to an offer that has just been replaced.
pub fn Dispute.accept(edit self, by: Side, refund: Cents, now: Moment) {
  spec theirs = if by is :buyer { old @offers.seller } else { old @offers.buyer }
  claim succeeds == ((old self).is_open(now) and theirs.standing == refund)
  claim if fails {
    identical(self, old self)
  } else {
    @stage == :settled(Settlement { refund, how: :agreed })
  }

  if not @is_open(now) { fail Refusal.dispute_closed }
  if @offers.of(by.other()).standing != refund { fail Refusal.no_such_offer }

  @offers.end_both()
  @stage = :settled(Settlement { refund, how: :agreed })
}

// Gives the other party everything. The party names what that is, since the price may have changed.
pub fn Dispute.concede(edit self, by: Side, refund: Cents, now: Moment) {
  claim succeeds
    == ((old self).is_open(now)
      and (by is :buyer and refund == 0 or by is :seller and refund == @trade.price))
  claim if fails {
    identical(self, old self)
  } else {
    @stage == :settled(Settlement { refund, how: :conceded })
  }

  if not @is_open(now) { fail Refusal.dispute_closed }
  if refund != (if by is :buyer { 0 } else { @trade.price }) { fail Refusal.not_a_concession }

  @offers.end_both()
  @stage = :settled(Settlement { refund, how: :conceded })
}

// Returns the next time at which `catch_up` has something to do.
pub fn Dispute.next_deadline(self) -> Moment? {
  claim if @stage is :awaiting_answer(due) | :appealable(due) { result == due }
  claim every seat in @panel.seats {
    if @stage is :deliberating and seat.status is :due_by(due) {
      result is some(next) and next <= due
    }
  }

  match @stage {
    :awaiting_answer(due) | :appealable(due) => due
    :deliberating => @panel.awaited().map(seat => seat.due).min()
    :final | :settled(_) => none
  }
}

// Whether each seat that had run out by `now` is there for someone else on its side to take.
pub spec fn has_freed_late_seats(was: Dispute, dispute: Dispute, now: Moment) -> Bool {
  every seat in was.panel.seats {
    if was.stage is :deliberating and seat.status is :due_by(due) and due <= now {
      dispute.has_vacancy(seat.side)
    }
  }
}

// Acts on the deadlines that have passed. It can run late, so each action checks its own too.
pub fn Dispute.catch_up(edit self, now: Moment) {
  claim has_freed_late_seats(old self, self, now)
  claim @stage == match old @stage {
    :awaiting_answer(due) if due <= now => Stage.deliberating
    :appealable(due) if due <= now => Stage.final
    else => old @stage
  }

  match @stage {
    :awaiting_answer(due) => if due <= now { @stage = :deliberating }
    :deliberating => @panel.expire_seats(now)
    :appealable(due) => if due <= now {
      @offers.end_both()
      @stage = :final
    }
    :final | :settled(_) => {}
  }
}
