// Compares the real queue with the slow model. There's no server here, so it tries many histories.
import ./dispute { Complaint }
import ./model { Model, Move, Outcome, SeatReply, Service, price }
import ./history { Trade }
import ./panel { Vote }
import ./records
import ./refusals

type BareQueue { state: State = State {}, now: Moment = Moment.epoch() }

fn case_id(at: Int) -> Text { at.zero_pad(4) }

fn lamp(buyer: Int, seller: Int, cents: Int = price) -> Trade {
  Trade { buyer: "{buyer}", seller: "{seller}", item: "a lamp", price: cents }
}

fn is_accepted(edit state: State, at: Int, action: fn(edit Dispute) fails Refusal) -> Bool {
  state.disputes.update(case_id(at), action) catch _ { false }
}

fn code_of(refusal: Refusal) -> Text { refusals.to_error(refusal).client_code() }

fn outcome(dispute: Dispute) -> Outcome {
  Outcome {
    status: match dispute.stage {
      :awaiting_answer(_) => "awaiting_answer"
      :deliberating => "deliberating"
      :appealable(_) => "appealable"
      :final => "final"
      :settled(_) => "settled"
    },
    price: dispute.trade.price,
    award: dispute.panel.award,
    proposals: dispute.panel.opinions().map(vote => Int(vote.refund)),
    first_award: dispute.appeal?.first_panel.award,
    offers: (dispute.offers.buyer.standing, dispute.offers.seller.standing),
    settlement: if dispute.stage is :settled(made) { (made.refund, made.how.name) } else { none },
  }
}

BareQueue is Service {
  fn trade(edit self, id: Str, buyer: Int, seller: Int, cents: Int) {
    records.add_trade(edit @state, id, lamp(buyer, seller, cents))
  }

  fn correct_price(edit self, id: Str, cents: Int) -> Text? {
    records.correct_price(edit @state, id, cents) catch refusal { return code_of(refusal) }
    none
  }

  fn open(edit self, trade_id: Str, buyer: Int, seller: Int) {
    complaint = Complaint { problem: :damaged, statement: "Bent." }
    id = case_id(@state.disputes.size())
    dispute = Dispute(trade_id, lamp(buyer, seller), complaint, @now) catch _ {
      panic("a lamp isn't free")
    }

    @state.disputes.insert(id, dispute)
  }

  fn answer(edit self, at: Int) -> Bool {
    is_accepted(edit @state, at, dispute => dispute.give_answer("Straight.", @now))
  }

  fn ask(edit self, member: Int) -> SeatReply {
    seating = volunteer(
      edit @state,
      "{member}",
      first_lead(@state, "{member}"),
      @now,
    ) catch refusal {
      expect refusal == :inexperienced
      return :inexperienced
    }

    id = match seating {
      :seated(id) | :already_seated(id) => id
      :no_case => return :no_case
      :needs_search => panic("nothing has changed since the search")
    }

    dispute = @state.disputes.get(id) else panic("they were seated on it")
    is_buyer = dispute.panel.seats.any(seat => seat.juror == "{member}" and seat.side is :buyer)
    :seat(id.to_int() else panic("an id is a number"), is_buyer)
  }

  fn vote(edit self, at: Int, member: Int, refund: Int) -> Text? {
    vote = Vote { refund, reason: "It's fair." }
    _ = @state.disputes.update(
      case_id(at),
      dispute => dispute.vote("{member}", vote, @now),
    ) catch refusal {
      return code_of(refusal)
    }

    none
  }

  fn appeal(edit self, at: Int) -> Bool {
    is_accepted(edit @state, at, dispute => dispute.lodge_appeal(:buyer, @now))
  }

  fn negotiate(edit self, at: Int, is_buyer: Bool, move: Move) -> Text? {
    side: Side = if is_buyer { :buyer } else { :seller }
    _ = @state.disputes.update(case_id(at), dispute => match move {
      :offer(refund) => dispute.offer(side, refund, @now)
      :withdraw => dispute.withdraw(side, @now)
      :accept(refund) => dispute.accept(side, refund, @now)
      :concede(refund) => dispute.concede(side, refund, @now)
    }) catch refusal {
      return code_of(refusal)
    }

    none
  }

  fn end_key(edit self, member: Int) { records.end_key(edit @state, "{member}") }

  fn issue_key(edit self, _member: Int) {}  // Nobody signs in here.

  // As the job does, this only touches the disputes that say they have a deadline.
  fn wait(edit self, hours: Int) {
    @now = @now + 1h * hours
    for (id, dispute) in @state.disputes.all().to_list() {
      if dispute.next_deadline() is some(due) and due <= @now { catch_up(edit @state, id, @now) }
    }
  }

  fn outcomes(self) -> List<Outcome> { @state.disputes.all().values().map(outcome) }
}

fn play(seed: u64) -> Model {
  var queue = BareQueue {}
  model.play(edit queue, seed)
}

test "the queue agrees with the model" (seed: u64) {
  set_time_limit(120s)
  _ = play(seed)
}

test "the model's runs get as far as an appeal's award" {
  expect [1, 2, 3].any(seed => play(u64(seed)).has_decided_appeal())
}

test "the model's runs seat jurors after a seller's silence" {
  expect [1, 2, 3].any(seed => play(u64(seed)).has_heard_unanswered_case())
}

test "the model's runs refuse a volunteer who is no longer experienced" {
  expect [1, 2, 3].any(seed => play(u64(seed)).has_refused_volunteer())
}

test "the model's runs settle disputes that have jurors, in both ways" {
  how = each("agreed", "conceded")
  expect [1, 2, 3, 4, 5].any(seed => play(u64(seed)).has_settled_with_jurors(how))
}

test "the model's runs make an award after a correction has taken a vote away" {
  expect [1, 2, 3, 4, 5].any(seed => play(u64(seed)).has_awarded_after_losing_vote_to_price())
}

test "a volunteer whose case changes after their search gets the next one, if there is one" {
  (change, has_next) = (each("filled", "trade", "settled"), each(false, true))
  var queue = BareQueue {}
  for member in 0..4 {
    for i in 0..3 {
      queue.trade("{member}-{i}", member, 100 + 3 * member + i, price)
    }
  }

  for at in 0..(if has_next { 2 } else { 1 }) {
    queue.open("lamp-{at}", 20 + at, 30 + at)
    expect queue.answer(at)
  }

  var lead = first_lead(queue.state, "0")
  expect lead == :case(case_id(0))
  if change == "filled" {
    for member in 1..4 { expect queue.ask(member) is :seat(0, _) }
  } else if change == "trade" {
    queue.trade("vase", 0, 30, price)
  } else {
    expect queue.negotiate(0, true, :concede(0)) is none
  }

  expected: Seating = if has_next { :seated(case_id(1)) } else { :no_case }
  if change == "trade" {
    // That case still has a free seat, so only a search can pass it.
    expect volunteer(edit queue.state, "0", lead, queue.now) == :needs_search
    lead = next_lead(queue.state, "0", lead)
  }

  expect volunteer(edit queue.state, "0", lead, queue.now) == expected
}

test "a change only compares two long histories for the case that was found" {
  var queue = BareQueue {}
  for i in 0..1001 {
    for dealer in [0, 31] {
      queue.trade("{dealer}-{i}", dealer, 10_000 * (dealer + 1) + i, price)
    }
  }

  for at in 0..2 {
    queue.open("lamp-{at}", 20 + at, 30 + at)
    expect queue.answer(at)
  }

  expect queue.negotiate(0, true, :concede(0)) is none
  lost = Lead.case(case_id(0))
  expect volunteer(edit queue.state, "0", lost, queue.now) == :needs_search
  lead = next_lead(queue.state, "0", lost)
  expect volunteer(edit queue.state, "0", lead, queue.now) == :seated(case_id(1))
}
