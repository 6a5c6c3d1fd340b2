// Runs a small marketplace through the real queue and through a slow model, which is written from
// the rules in README.md and calls none of the real code.
import random
import ./dispute { Complaint }
import ./panel { Vote }

const member_count = 40
const price = 3  // It's small so that the model can try every remaining vote.

data ModelSeat { juror: Int, is_buyer: Bool, seated_at: Int, refund: Int? = none }

// Times are in hours.
data ModelCase {
  buyer: Int,
  seller: Int,
  per_side: Int = 3,
  seats: List<ModelSeat> = [],
  ever_seated: List<Int> = [],
  award: Int? = none,
  awarded_at: Int = 0,
}

data Model { hour: Int = 0, trades: List<(Int, Int)> = [], cases: List<ModelCase> = [] }

fn Model.partners(self, member: Int) -> Set<Int> {
  Set.of(@trades.filter_map(((a, b)) => if a == member {
    b
  } else if b == member {
    a
  } else {
    none
  }))
}

fn Model.is_close(self, member: Int, party: Int) -> Bool {
  own = @partners(member)
  member == party or own.has(party) or own.intersection(@partners(party)).size >= 3
}

fn ModelCase.awaits(self, member: Int) -> Bool {
  @award is none and @seats.any(seat => seat.juror == member and seat.refund is none)
}

fn ModelCase.is_final(self, hour: Int) -> Bool {
  @award is not none and (@per_side == 5 or hour >= @awarded_at + 72)
}

fn Model.ask(edit self, member: Int) -> Int? {
  if @cases.find_where(case => case.awaits(member)) is some(held) { return held }

  is_buyer = @trades.count(((a, _)) => a == member) >= @trades.count(((_, b)) => b == member)
  at = try @cases.find_where(case => {
    case.award is none
      and case.seats.count(seat => seat.is_buyer == is_buyer) < case.per_side
      and not case.ever_seated.has(member)
      and not @is_close(member, case.buyer)
      and not @is_close(member, case.seller)
  })

  @cases[at].seats.push(ModelSeat { juror: member, is_buyer, seated_at: @hour })
  @cases[at].ever_seated.push(member)
  at
}

// Adds each award that `missing` more votes of `least` or more could lead to.
fn add_outcomes(edit awards: Set<Int>, votes: [Int], missing: Int, least: Int) {
  if missing == 0 {
    in_order = votes.sorted()
    awards.add((in_order[votes.size / 2 - 1] + in_order[votes.size / 2]) / 2)
    return
  }

  for next in least..=price { add_outcomes(edit awards, votes + [next], missing - 1, next) }
}

fn ModelCase.vote(edit self, member: Int, refund: Int, hour: Int) -> Bool {
  if not @awaits(member) { return false }
  for edit seat in @seats {
    if seat.juror == member { seat.refund = refund }
  }

  votes = @seats.filter_map(seat => seat.refund)
  var awards = Set<Int>()
  add_outcomes(edit awards, votes, 2 * @per_side - votes.size, 0)
  if awards.size == 1 {
    @award = awards.keys()[0]
    @awarded_at = hour
  }

  true
}

fn ModelCase.appeal(edit self, hour: Int) -> Bool {
  if @award is none or @is_final(hour) { return false }
  self = ModelCase { ..self, per_side: 5, seats: [], award: none }
  true
}

fn Model.trade(edit self, buyer: Int, seller: Int) {
  @trades.push((buyer, seller))
  for edit case in @cases {
    parties = [case.buyer, case.seller]
    case.seats.retain(seat => {
      not (seat.juror == buyer and parties.has(seller)
        or seat.juror == seller and parties.has(buyer))
    })
  }
}

fn Model.wait(edit self, hours: Int) {
  @hour += hours
  hour = @hour
  for edit case in @cases {
    case.seats.retain(seat => seat.refund is not none or hour < seat.seated_at + 24)
  }
}

// Each step here is taken in both, and expects the same answer from them.
type Both { state: State = State {}, model: Model = Model {} }

fn Both.now(self) -> Moment { Moment.epoch() + 1h * @model.hour }

fn case_id(at: Int) -> Text { at.zero_pad(4) }

fn Both.trade(edit self, buyer: Int, seller: Int) -> Trade {
  trade = Trade { buyer: "{buyer}", seller: "{seller}", item: "a lamp", price }
  record_trade(edit @state, "{@model.trades.size}", trade)
  @model.trade(buyer, seller)
  trade
}

fn Both.open(edit self, buyer: Int, seller: Int) {
  (id, complaint) =
    (case_id(@model.cases.size), Complaint { problem: :damaged, statement: "Bent." })
  var dispute = Dispute(id, @trade(buyer, seller), complaint, @now())
  dispute.give_answer("Straight.", @now())
  @state.disputes.insert(id, dispute)
  @model.cases.push(ModelCase { buyer, seller })
}

fn Both.ask(edit self, member: Int) -> Int? {
  (at, now) = (@model.ask(member), @now())
  expect volunteer(edit @state, "{member}", now) == at.map(case_id)
  at
}

fn Both.is_accepted(edit self, at: Int, action: fn(edit Dispute) fails Refusal) -> Bool {
  @state.disputes.update(case_id(at), action) catch _ { false }
}

fn Both.vote(edit self, at: Int, member: Int, refund: Int) {
  (vote, now) = (Vote { refund, reason: "It's fair." }, @now())
  expected = @model.cases[at].vote(member, refund, @model.hour)
  expect @is_accepted(at, dispute => dispute.vote("{member}", vote, now)) == expected
}

fn Both.appeal(edit self, at: Int) {
  (expected, now) = (@model.cases[at].appeal(@model.hour), @now())
  expect @is_accepted(at, dispute => dispute.lodge_appeal(:buyer, now)) == expected
}

// As the job does, this only touches the disputes that say they have a deadline.
fn Both.wait(edit self, hours: Int) {
  @model.wait(hours)
  now = @now()
  for (id, dispute) in @state.disputes.all().to_list() {
    if dispute.next_deadline() is some(due) and due <= now { catch_up(edit @state, id, now) }
  }
}

fn play(seed: u64) -> Model {
  var both = Both {}, rng = random.new(seed)
  for member in 0..member_count {
    outsider = member_count + member
    for _ in 0..3 {
      _ = if member % 2 == 0 { both.trade(member, outsider) } else { both.trade(outsider, member) }
    }
  }

  both.open(0, 1)
  for _ in 0..400 {
    (member, at) = (rng.below(member_count), rng.below(both.model.cases.size))
    other = (member + 1 + rng.below(member_count - 1)) % member_count
    match rng.below(100) {
      0..=1 => both.open(member, other)
      2..=21 => _ = both.trade(member, other)
      22..=26 => both.wait(12 * rng.below(3))
      27..=31 => both.appeal(at)
      32..=41 => both.vote(at, member, rng.below(price + 1))
      42..=61 => _ = both.ask(member)
      else => if both.ask(member) is some(held) { both.vote(held, member, rng.below(price + 1)) }
    }

    for i, case in both.model.cases {
      dispute = both.state.disputes.get(case_id(i)) else panic("it was opened")
      expect dispute.panel.award == case.award
      expect (dispute.stage is :final) == case.is_final(both.model.hour)
    }
  }

  both.model
}

test "the queue agrees with the model" (seed: u64) {
  set_time_limit(120s)
  _ = play(seed)
}

test "the model's runs get as far as an appeal's award" {
  expect [1, 2, 3].any(seed => {
    play(u64(seed)).cases.any(case => case.per_side == 5 and case.award is not none)
  })
}
