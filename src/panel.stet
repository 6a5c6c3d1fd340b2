// One jury: its seats, the votes cast from them, and its award.
import server/store
import ./award { decided }
import ./terms { Cents, Refusal, Side, Statement }

const time_to_vote = 24h

pub data Vote { refund: Cents, reason: Statement }

pub type SeatStatus = due_by(Moment) | voted(Vote) | expired | struck

// A seat stays in its panel after its juror has lost it, so that they can't come back.
pub data Seat { juror: Text, side: Side, status: SeatStatus }

fn Seat.fills(self, side: Side) -> Bool { @side == side and @status is :due_by(_) | :voted(_) }

fn Seat.vote(self) -> Vote? {
  if @status is :voted(vote) { vote } else { none }
}

fn proposals(seats: [Seat]) -> List<Cents> {
  claim every amount: Cents {
    result.count(each => each == amount)
      == seats.count(seat => seat.status is :voted(vote) and vote.refund == amount)
  }

  claim every amount: Cents {
    result.count(each => each > amount)
      == seats.count(seat => seat.status is :voted(vote) and vote.refund > amount)
  }

  claim result.size
    <= seats.count(seat => seat.fills(:buyer)) + seats.count(seat => seat.fills(:seller))

  seats.filter_map(seat => seat.vote()?.refund)
}

pub type SeatCount = Int where 1 <= it <= 50

pub type Panel {
  pub readonly price: Cents,
  pub readonly seats_per_side: SeatCount,
  pub readonly seats: List<Seat> = [],
  pub readonly award: Cents? = none,
}
  // Nobody has two seats.
  // allow(slow-guard): the list only grows by lost seats, a panel's worth a day or a correction.
  claim every i in 0..@seats.size {
    every j in 0..i { @seats[i].juror != @seats[j].juror }
  }

  // Neither side takes more than its half.
  claim @seats.count(seat => seat.side is :buyer and seat.status is not :expired | :struck)
    <= @seats_per_side
  claim @seats.count(seat => seat.side is :seller and seat.status is not :expired | :struck)
    <= @seats_per_side

  // An earlier build could correct a price to below a vote, but never enough of them to reach the
  // middle. `State.rules` proves that there are no new ones.
  claim @seats.count(seat => seat.status is :voted(vote) and vote.refund > @price) < @seats_per_side

  claim if @award is some(refund) { refund <= @price }

  // A new panel's award is up to date, and every method keeps it so. As a claim on the type itself,
  // this would be run on each row that's read, and proofs couldn't follow the store's rows.
  claim every method {
    if award_is_current(old self) { award_is_current(self) }
  }

  claim every method { @seats_per_side == old @seats_per_side }

  // Once a panel has made its award, nothing about it changes.
  claim every method {
    if old @award is not none { self == old self }
  }

pub Panel is store.Row

// There's an award as soon as the votes decide one, and no sooner.
spec fn award_is_current(panel: Panel) -> Bool {
  panel.award == decided(proposals(panel.seats), 2 * panel.seats_per_side, panel.price)
}

pub fn Panel.new(price: Cents, seats_per_side: SeatCount) -> Panel {
  require price > 0
  claim award_is_current(result)
  claim result.price == price and result.seats_per_side == seats_per_side
  claim result.seats.is_empty() and result.award is none

  Panel { price, seats_per_side }
}

pub fn Panel.has_seated(self, member: Str) -> Bool { @seats.any(seat => seat.juror == member) }

pub fn Panel.has_vacancy(self, side: Side) -> Bool {
  claim result
    == (@award is none
      and @seats.count(seat => seat.side == side and seat.status is not :expired | :struck)
        < @seats_per_side)

  @award is none and @seats.count(seat => seat.fills(side)) < @seats_per_side
}

pub fn Panel.seat(edit self, juror: Str, side: Side, now: Moment) {
  proved require @has_vacancy(side) and not @has_seated(juror)
  claim @seats == old @seats + [Seat { juror, side, status: :due_by(now + 24h) }]
  claim @award is none

  @seats.push(Seat { juror, side, status: :due_by(now + time_to_vote) })
}

pub data Awaited { juror: Text, side: Side, due: Moment }

// The jurors who still owe a vote. An award releases them.
pub fn Panel.awaited(self) -> List<Awaited> {
  claim every each: Awaited {
    result.has(each)
      == (@award is none
        and @seats.has(Seat { juror: each.juror, side: each.side, status: :due_by(each.due) }))
  }

  if @award is not none { return [] }

  @seats.filter_map(seat => {
    :due_by(due) = seat.status else return none
    Awaited { juror: seat.juror, side: seat.side, due }
  })
}

// Returns the position of the seat from which `juror` may vote now.
fn Panel.open_seat(self, juror: Str, now: Moment) -> Int? {
  if @award is not none { return none }
  @seats.find_where(seat => seat.juror == juror and seat.status is :due_by(due) and now < due)
}

// Whether `juror` has an unused seat that hasn't run out, and proposes no more than the price.
pub spec fn may_cast(panel: Panel, juror: Str, vote: Vote, now: Moment) -> Bool {
  panel.award is none and vote.refund <= panel.price and any seat in panel.seats {
    seat.juror == juror and seat.status is :due_by(due) and now < due
  }
}

// Whether the vote went on the juror's own seat, in time, and replaced nobody's.
pub spec fn has_cast(was: Panel, panel: Panel, juror: Str, vote: Vote, now: Moment) -> Bool {
  panel.seats.size == was.seats.size and every at, seat in was.seats {
    if seat.juror == juror {
      seat.status is :due_by(due)
        and now < due
        and panel.seats[at] == Seat { ..seat, status: :voted(vote) }
    } else {
      panel.seats[at] == seat
    }
  }
}

pub fn Panel.vote(edit self, juror: Str, take vote: Vote, now: Moment) {
  claim succeeds == may_cast(old self, juror, vote, now)
  claim if fails { identical(self, old self) } else { has_cast(old self, self, juror, vote, now) }

  at = @open_seat(juror, now) else fail Refusal.not_seated
  if vote.refund > @price { fail Refusal.over_price }

  @seats[at].status = :voted(vote)
  @award = decided(proposals(@seats), 2 * @seats_per_side, @price)
}

// Whether everyone has lost their seat, and no award has been made.
pub spec fn has_struck_all(was: Panel, panel: Panel) -> Bool {
  panel.seats.size == was.seats.size
    and panel.award is none
    and every at, seat in was.seats { panel.seats[at] == Seat { ..seat, status: :struck } }
}

// The jurors were shown the old price, so the panel starts again without them.
pub fn Panel.correct_price(edit self, price: Cents) {
  require price > 0
  claim succeeds == (old @award is none)
  claim if fails {
    identical(self, old self)
  } else {
    @price == price and has_struck_all(old self, self)
  }

  if @award is not none { fail Refusal.price_relied_on }

  for edit seat in @seats { seat.status = :struck }
  @price = price
}

// Frees the seats of those who didn't vote in time.
pub fn Panel.expire_seats(edit self, now: Moment) {
  claim @seats.size == (old @seats).size and @award == old @award
  claim every at, seat in old @seats {
    if @award is none and seat.status is :due_by(due) and due <= now {
      @seats[at] == Seat { ..seat, status: :expired }
    } else {
      @seats[at] == seat
    }
  }

  // Each seat that runs out can be given to someone else on its side.
  claim every seat in old @seats {
    if @award is none and seat.status is :due_by(due) and due <= now { @has_vacancy(seat.side) }
  }

  if @award is not none { return }

  for edit seat in @seats {
    if seat.status is :due_by(due) and due <= now { seat.status = :expired }
  }
}

// Whether the juror has a say in an award that's still to be made, whether or not they've voted.
pub spec fn has_say(panel: Panel, juror: Str) -> Bool {
  panel.award is none and any seat in panel.seats {
    seat.juror == juror and seat.status is not :expired | :struck
  }
}

pub fn Panel.sitting(self) -> List<Text> {
  claim every juror: Text { result.has(juror) == has_say(self, juror) }

  if @award is not none { return [] }
  @seats.filter(seat => seat.fills(seat.side)).map(seat => seat.juror)
}

// Whether the juror lost their seat on an undecided panel, and nobody else did.
pub spec fn has_struck(was: Panel, panel: Panel, juror: Str) -> Bool {
  panel.seats.size == was.seats.size and panel.award == was.award and every at, seat in was.seats {
    if was.award is none and seat.juror == juror {
      panel.seats[at] == Seat { ..seat, status: :struck }
    } else {
      panel.seats[at] == seat
    }
  }
}

// Frees the juror's seat and discards their vote, unless the award has already been made.
pub fn Panel.strike(edit self, juror: Str) {
  claim has_struck(old self, self, juror)

  if @award is not none { return }

  at = @seats.find_where(seat => seat.juror == juror) else return
  spec before = @seats
  @seats[at].status = :struck

  // With one vote fewer, the case is still open.
  spec earlier = proposals(before[..at])
  spec later = proposals(before[at + 1..])
  prove proposals(@seats) == earlier + later
  prove if before[at].status is :voted(vote) {
    proposals(before) == earlier + [vote.refund] + later
  } else {
    proposals(before) == earlier + later
  }

  proof award.losing_a_vote_decides_nothing(
    earlier,
    before[at].vote()?.refund else 0,
    later,
    2 * @seats_per_side,
    @price,
  )
}

// Leaves out each vote's juror and side, and the seats that have no vote.
pub spec fn published_votes(panel: Panel) -> [Vote] {
  claim every vote in result {
    any seat in panel.seats { seat.status == :voted(vote) }
  }

  claim every seat in panel.seats {
    if panel.award is not none and seat.status is :voted(vote) { result.has(vote) }
  }

  if panel.award is none { [] } else { panel.seats.filter_map(seat => seat.vote()) }
}

// The votes behind the award, which are secret until there is one. They're sorted by what they say,
// so their order tells nothing of who cast them, or when.
pub fn Panel.opinions(self) -> List<Vote> {
  claim is_permutation(result, published_votes(self))

  if @award is none { return [] }
  @seats.filter_map(seat => seat.vote()).sorted_by(vote => (vote.refund, vote.reason[..]))
}

// Whether two panels differ only in what's secret: who sat, on which side and in what order, who
// cast which vote, who lost a seat, and before the award, every vote.
pub spec fn differ_in_secrets(one: Panel, other: Panel) -> Bool {
  one.price == other.price
    and one.award == other.award
    and is_permutation(published_votes(one), published_votes(other))
}

pub proof fn opinions_keep_secrets(one: Panel, other: Panel) {
  require differ_in_secrets(one, other)
  claim one.opinions() == other.opinions()

  permutation_sorted(
    one.opinions(),
    other.opinions(),
    (a, b) => (a.refund, a.reason[..]) < (b.refund, b.reason[..]),
  )
}
