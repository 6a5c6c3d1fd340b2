// A slow model of a small marketplace, and random histories to compare a service with it. It's
// written from the rules in NOTES.md and README.md, and calls none of the real code.
import random

pub const member_count = 40

// A dispute starts at this price, and none is corrected to more. It's small so that the model can
// try every remaining vote.
pub const price = 3

data ModelSeat { juror: Int, is_buyer: Bool, seated_at: Int, refund: Int? = none }

// Times are in hours.
data ModelCase {
  trade: Int,  // its place in the order that they were reported
  buyer: Int,
  seller: Int,
  price: Int,
  opened_at: Int,
  is_answered: Bool = false,
  per_side: Int = 3,
  seats: List<ModelSeat> = [],
  ever_seated: List<Int> = [],
  award: Int? = none,
  awarded_at: Int = 0,
  first_award: Int? = none,
  offers: Map<Int, Int> = Map(),  // by member
  offered_by: List<Int> = [],     // the member who made each offer, standing or not
  settlement: (Int, Text)? = none,
  has_lost_vote_to_price: Bool = false,
}

data ModelTrade { buyer: Int, seller: Int, price: Int }

pub type Model {
  hour: Int = 0,
  trades: List<ModelTrade> = [],
  cases: List<ModelCase> = [],
  refused_count: Int = 0,
}

fn Model.partners(self, member: Int) -> Set<Int> {
  Set.of(@trades.filter_map(trade => if trade.buyer == member {
    trade.seller
  } else if trade.seller == member {
    trade.buyer
  } else {
    none
  }))
}

fn Model.is_close(self, member: Int, party: Int) -> Bool {
  own = @partners(member)
  member == party or own.has(party) or own.intersection(@partners(party)).size >= 3
}

fn ModelCase.is_undecided(self) -> Bool { @award is none and @settlement is none }

fn ModelCase.awaits(self, member: Int) -> Bool {
  @is_undecided() and @seats.any(seat => seat.juror == member and seat.refund is none)
}

fn ModelCase.is_final(self, hour: Int) -> Bool {
  @settlement is none and @award is not none and (@per_side == 5 or hour >= @awarded_at + 72)
}

fn ModelCase.awaits_answer(self, hour: Int) -> Bool {
  @settlement is none and not @is_answered and hour < @opened_at + 48
}

fn ModelCase.answer(edit self, hour: Int) -> Bool {
  if not @awaits_answer(hour) { return false }
  @is_answered = true
  true
}

fn Model.ask(edit self, member: Int) -> SeatReply {
  for at, case in @cases {
    seat = case.seats.first_where(each => each.juror == member) else continue
    if case.awaits(member) { return :seat(at, seat.is_buyer) }
  }

  paid = @trades.filter(trade => trade.price > 0)
  sellers = paid.filter(trade => trade.buyer == member).map(trade => trade.seller)
  buyers = paid.filter(trade => trade.seller == member).map(trade => trade.buyer)
  is_buyer = sellers.size >= buyers.size
  if Set.of(if is_buyer { sellers } else { buyers }).size < 3 {
    @refused_count += 1
    return :inexperienced
  }

  at = @cases.find_where(case => {
    case.is_undecided()
      and not case.awaits_answer(@hour)
      and case.seats.count(seat => seat.is_buyer == is_buyer) < case.per_side
      and not case.ever_seated.has(member)
      and not @is_close(member, case.buyer)
      and not @is_close(member, case.seller)
  }) else return :no_case

  @cases[at].seats.push(ModelSeat { juror: member, is_buyer, seated_at: @hour })
  @cases[at].ever_seated.push(member)
  :seat(at, is_buyer)
}

// Adds each award that `missing` more votes from `least` to `most` could lead to.
fn add_outcomes(edit awards: Set<Int>, votes: [Int], missing: Int, least: Int, most: Int) {
  if missing == 0 {
    in_order = votes.sorted()
    awards.add((in_order[votes.size / 2 - 1] + in_order[votes.size / 2]) / 2)
    return
  }

  for next in least..=most {
    add_outcomes(edit awards, votes + [next], missing - 1, next, most)
  }
}

fn ModelCase.vote(edit self, member: Int, refund: Int, hour: Int) -> Text? {
  if not @awaits(member) { return "not_seated" }
  if refund > @price { return "over_price" }
  for edit seat in @seats {
    if seat.juror == member { seat.refund = refund }
  }

  votes = @seats.filter_map(seat => seat.refund)
  var awards = Set<Int>()
  add_outcomes(edit awards, votes, 2 * @per_side - votes.size, 0, @price)
  if awards.size == 1 {
    @award = awards.keys()[0]
    @awarded_at = hour
    @offers.clear()
  }

  none
}

fn ModelCase.appeal(edit self, hour: Int) -> Bool {
  if @award is none or @is_final(hour) or @settlement is not none { return false }
  self = ModelCase { ..self, per_side: 5, seats: [], award: none, first_award: @award }
  @offers.clear()
  true
}

// Returns the code of the refusal, if there is one.
fn ModelCase.negotiate(edit self, is_buyer: Bool, move: Move, hour: Int) -> Text? {
  if @settlement is not none or @is_final(hour) { return "dispute_closed" }

  (own, other) = if is_buyer { (@buyer, @seller) } else { (@seller, @buyer) }
  match move {
    :offer(refund) => {
      if refund > @price { return "over_price" }
      if @offered_by.count(member => member == own) == 20 { return "too_many_offers" }
      @offers[own] = refund
      @offered_by.push(own)
    }
    :withdraw => if @offers.swap_remove(own) is none { return "no_such_offer" }
    :accept(refund) => {
      if @offers.get(other) != refund { return "no_such_offer" }
      @settlement = (refund, "agreed")
    }
    :concede(refund) => {
      if refund != (if is_buyer { 0 } else { @price }) { return "not_a_concession" }
      @settlement = (refund, "conceded")
    }
  }

  none
}

fn Model.trade(edit self, buyer: Int, seller: Int, cents: Int) {
  @trades.push(ModelTrade { buyer, seller, price: cents })
  for edit case in @cases {
    if case.award is not none { continue }
    parties = [case.buyer, case.seller]
    case.seats.retain(seat => {
      not (seat.juror == buyer and parties.has(seller)
        or seat.juror == seller and parties.has(buyer))
    })
  }
}

fn Model.correct_price(edit self, trade: Int, cents: Int) -> Text? {
  if @trades[trade].price == cents { return none }

  for edit case in @cases {
    if case.trade != trade { continue }
    if cents == 0 { return "nothing_to_refund" }
    if not case.is_undecided() or case.first_award is not none { return "price_relied_on" }

    case.has_lost_vote_to_price =
      case.has_lost_vote_to_price or case.seats.any(seat => seat.refund is not none)
    case.price = cents
    case.offers.clear()
    case.seats.clear()
  }

  @trades[trade].price = cents
  none
}

fn Model.end_key(edit self, member: Int) {
  for edit case in @cases {
    if case.award is none { case.seats.retain(seat => seat.juror != member) }
    _ = case.offers.swap_remove(member)
  }
}

fn Model.wait(edit self, hours: Int) {
  @hour += hours
  hour = @hour
  for edit case in @cases {
    case.seats.retain(seat => seat.refund is not none or hour < seat.seated_at + 24)
  }
}

fn ModelCase.outcome(self, hour: Int) -> Outcome {
  status = if @settlement is not none {
    "settled"
  } else if @awaits_answer(hour) {
    "awaiting_answer"
  } else if @award is none {
    "deliberating"
  } else if @is_final(hour) {
    "final"
  } else {
    "appealable"
  }

  proposals = if @award is none { [] } else { @seats.filter_map(seat => seat.refund).sorted() }
  is_over = status == "settled" or status == "final"
  Outcome {
    status,
    price: @price,
    award: @award,
    proposals,
    first_award: @first_award,
    offers: if is_over { (none, none) } else { (@offers.get(@buyer), @offers.get(@seller)) },
    settlement: @settlement,
  }
}

// Members are numbers, and `at` is a dispute's place in the order that they were opened.
pub type SeatReply = seat(at: Int, is_buyer: Bool) | no_case | inexperienced
pub type Move = offer(Int) | withdraw | accept(Int) | concede(Int)

pub data Outcome {
  status: Text,
  price: Int,
  award: Int?,
  proposals: List<Int>,
  first_award: Int?,
  offers: (Int?, Int?),      // the buyer's and the seller's
  settlement: (Int, Text)?,  // the refund, and how it came about
}

// What's compared with the model. A Bool says whether the step was accepted, and a Text is the code
// of its refusal.
pub trait Service {
  trade(edit self, id: Str, buyer: Int, seller: Int, cents: Int)
  correct_price(edit self, id: Str, cents: Int) -> Text?
  open(edit self, trade_id: Str, buyer: Int, seller: Int)
  answer(edit self, at: Int) -> Bool
  ask(edit self, member: Int) -> SeatReply
  vote(edit self, at: Int, member: Int, refund: Int) -> Text?
  appeal(edit self, at: Int) -> Bool
  negotiate(edit self, at: Int, is_buyer: Bool, move: Move) -> Text?
  end_key(edit self, member: Int)
  issue_key(edit self, member: Int)
  wait(edit self, hours: Int)
  outcomes(self) -> List<Outcome>
}

// Each of these takes a step in both, and expects the same answer from them.

fn trade(
  edit model: Model,
  edit service: any Service,
  buyer: Int,
  seller: Int,
  cents: Int = price,
) -> Text {
  id = "{model.trades.size}"
  model.trade(buyer, seller, cents)
  service.trade(id, buyer, seller, cents)
  id
}

fn open(edit model: Model, edit service: any Service, buyer: Int, seller: Int) {
  id = trade(edit model, edit service, buyer, seller)
  model.cases.push(ModelCase {
    trade: model.trades.size - 1,
    buyer,
    seller,
    price,
    opened_at: model.hour,
  })

  service.open(id, buyer, seller)
}

fn answer(edit model: Model, edit service: any Service, at: Int) {
  expect service.answer(at) == model.cases[at].answer(model.hour)
}

fn ask(edit model: Model, edit service: any Service, member: Int) -> SeatReply {
  reply = model.ask(member)
  expect service.ask(member) == reply
  reply
}

fn vote(edit model: Model, edit service: any Service, at: Int, member: Int, refund: Int) {
  expect service.vote(at, member, refund) == model.cases[at].vote(member, refund, model.hour)
}

fn negotiate(edit model: Model, edit service: any Service, at: Int, is_buyer: Bool, move: Move) {
  expect service.negotiate(at, is_buyer, move)
    == model.cases[at].negotiate(is_buyer, move, model.hour)
}

fn end_key(edit model: Model, edit service: any Service, member: Int) {
  model.end_key(member)
  service.end_key(member)
  service.issue_key(member)
}

fn take_partys_step(edit model: Model, edit service: any Service, edit rng: random.Rng) {
  (at, is_buyer) = (rng.below(model.cases.size), rng.below(2) == 0)
  refund = rng.below(price + 2)  // This may be over the price.
  match rng.below(30) {
    0..=12 => negotiate(edit model, edit service, at, is_buyer, :offer(refund))
    13 => for _ in 0..19 {
      negotiate(edit model, edit service, at, is_buyer, :offer(refund))
    }
    14..=17 => negotiate(edit model, edit service, at, is_buyer, :withdraw)
    18..=19 => {
      party = if is_buyer { model.cases[at].buyer } else { model.cases[at].seller }
      end_key(edit model, edit service, party)
    }
    20..=28 => negotiate(edit model, edit service, at, is_buyer, :accept(refund))
    else => for named in [refund, if is_buyer { 0 } else { model.cases[at].price }] {
      negotiate(edit model, edit service, at, is_buyer, :concede(named))
    }
  }
}

// Half of these are of a disputed trade, mostly a recent one.
fn correct_some_price(edit model: Model, edit service: any Service, edit rng: random.Rng) {
  count = model.cases.size
  at = if rng.below(2) == 0 {
    model.cases[max(rng.below(count), rng.below(count))].trade
  } else {
    rng.below(model.trades.size)
  }

  cents = rng.below(price + 1)
  expect service.correct_price("{at}", cents) == model.correct_price(at, cents)
}

fn take_random_step(edit model: Model, edit service: any Service, edit rng: random.Rng) {
  (member, at) = (rng.below(member_count), rng.below(model.cases.size))
  other = (member + 1 + rng.below(member_count - 1)) % member_count
  match rng.below(110) {
    0..=1 => {
      open(edit model, edit service, member, other)
      if rng.below(2) == 0 { answer(edit model, edit service, model.cases.size - 1) }
    }
    2..=21 => _ = trade(edit model, edit service, member, other, rng.below(price + 1))
    22..=26 => {
      hours = 12 * rng.below(3)
      model.wait(hours)
      service.wait(hours)
    }
    27..=31 => {
      expect service.appeal(at) == model.cases[at].appeal(model.hour)
    }
    32..=41 => vote(edit model, edit service, at, member, rng.below(price + 1))
    42..=61 => _ = ask(edit model, edit service, member)
    // Some sellers only try once it's too late, or nearly every dispute would get an answer.
    62..=66 => if at % 2 == 0 or not model.cases[at].awaits_answer(model.hour) {
      answer(edit model, edit service, at)
    }
    // A run of trades can move a member to a side where they have too few partners.
    67 => for _ in 0..5 { _ = trade(edit model, edit service, member, other) }
    68..=69 => end_key(edit model, edit service, member)
    70..=71 => service.issue_key(member)
    else => if ask(edit model, edit service, member) is :seat(given, _) {
      vote(edit model, edit service, given, member, rng.below(price + 1))
    }
  }
}

pub fn play(edit service: any Service, seed: u64) -> Model {
  var model = Model {}, rng = random.new(seed)
  for member in 0..member_count {
    for i in 0..3 {
      outsider = member_count + 3 * member + i
      (buyer, seller) = if member % 2 == 0 { (member, outsider) } else { (outsider, member) }
      _ = trade(edit model, edit service, buyer, seller)
    }
  }

  open(edit model, edit service, 0, 1)
  answer(edit model, edit service, 0)
  for _ in 0..420 {
    take_random_step(edit model, edit service, edit rng)
    if rng.below(8) == 0 { take_partys_step(edit model, edit service, edit rng) }
    if rng.below(8) == 0 { correct_some_price(edit model, edit service, edit rng) }
    expect service.outcomes() == model.cases.map(case => case.outcome(model.hour))
  }

  model
}

pub fn Model.has_decided_appeal(self) -> Bool {
  @cases.any(case => case.per_side == 5 and case.award is not none)
}

pub fn Model.has_heard_unanswered_case(self) -> Bool {
  @cases.any(case => not case.is_answered and not case.ever_seated.is_empty())
}

pub fn Model.has_refused_volunteer(self) -> Bool { @refused_count > 0 }

pub fn Model.has_settled_with_jurors(self, how: Str) -> Bool {
  @cases.any(case => case.settlement?.1 == how and case.award is none and not case.seats.is_empty())
}

pub fn Model.has_awarded_after_losing_vote_to_price(self) -> Bool {
  @cases.any(case => case.has_lost_vote_to_price and case.award is not none)
}
