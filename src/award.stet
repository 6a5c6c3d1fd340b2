// The arithmetic of a verdict: the middle of the proposals, and when it can no longer move.
import ./terms { Cents }

// Whether `amount` would be at position `rank`, counting from 0, if the proposals were in order.
spec fn has_rank(proposals: [Cents], rank: Int, amount: Int) -> Bool {
  proposals.count(each => each < amount) <= rank < proposals.count(each => each <= amount)
}

fn ranked(proposals: [Cents], rank: Int) -> Cents {
  require 0 <= rank < proposals.size
  claim has_rank(proposals, rank, result) and proposals.has(result)

  proposals.sorted()[rank]
}

// Returns the award of a panel on which everyone has voted. It's halfway between the two middle
// proposals, and an odd cent stays with the seller.
pub fn middle(proposals: [Cents]) -> Cents {
  require proposals.size >= 2 and proposals.size % 2 == 0

  spec in_order = proposals.sorted()
  claim result == (in_order[in_order.size / 2 - 1] + in_order[in_order.size / 2]) / 2

  // No minority can drag the award: half of the panel proposed as much, and half as little.
  claim 2 * proposals.count(each => each >= result) >= proposals.size
  claim 2 * proposals.count(each => each <= result) >= proposals.size

  half = proposals.size / 2
  (ranked(proposals, half - 1) + ranked(proposals, half)) / 2
}

// Returns the award if it's the same however the rest of a panel's `size` jurors vote. Raising a
// proposal never lowers the middle, so it's enough to try the lowest votes and the highest.
pub fn decided(cast: [Cents], size: Int, price: Cents) -> Cents? {
  require size >= 2 and size % 2 == 0 and cast.size <= size
  claim if cast.size == size { result == middle(cast) }
  claim if result is some(award) and 2 * cast.count(each => each > price) < size { award <= price }

  lowest = middle(cast + List.filled(size - cast.size, Cents(0)))
  highest = middle(cast + List.filled(size - cast.size, price))
  if lowest == highest { lowest } else { none }
}

// Whatever the remaining jurors had proposed, the full panel would have made the same award.
pub proof fn no_remaining_votes_could_change_it(cast: [Cents], rest: [Cents], price: Cents) {
  require 2 <= cast.size + rest.size <= 1000 and (cast.size + rest.size) % 2 == 0
  require every proposal in rest { proposal <= price }

  claim if decided(cast, cast.size + rest.size, price) is some(award) {
    middle(cast + rest) == award
  }

  raising_never_lowers(cast + List.filled(rest.size, Cents(0)), cast + rest)
  raising_never_lowers(cast + rest, cast + List.filled(rest.size, price))
}

// A case only stays open if two ways of casting its remaining votes would give different awards.
pub proof fn an_open_case_could_go_two_ways(cast: [Cents], missing: Size, price: Cents) {
  require 2 <= cast.size + missing <= 1000 and (cast.size + missing) % 2 == 0

  spec all_for_seller = cast + List.filled(missing, Cents(0))
  spec all_for_buyer = cast + List.filled(missing, price)
  claim if decided(cast, cast.size + missing, price) is none {
    middle(all_for_seller) != middle(all_for_buyer)
  }
}

// A case that's open stays open if one of its votes is discarded.
pub proof fn losing_a_vote_decides_nothing(
  earlier: [Cents],
  lost: Cents,
  later: [Cents],
  size: Int,
  price: Cents,
) {
  require 2 <= size <= 1000 and size % 2 == 0
  require 2 * (earlier + [lost] + later).count(each => each > price) < size

  claim if earlier.size + later.size < size
      and decided(earlier + [lost] + later, size, price) is none {
    decided(earlier + later, size, price) is none
  }

  missing = size - earlier.size - later.size - 1
  if missing >= 0 {
    lowest = earlier + [lost] + later + List.filled(missing, Cents(0))
    highest = earlier + [lost] + later + List.filled(missing, price)
    raising_never_lowers(earlier + later + List.filled(missing + 1, Cents(0)), lowest)
    raising_never_lowers(lowest, highest)

    // If the lost vote was above the price, it was above both middle ones too.
    prove 2 * count_up_to(highest, price) > size
    prove every amount: Cents {
      if amount >= price { 2 * count_up_to(highest, amount) > size }
    }

    raising_never_lowers(highest, earlier + later + List.filled(missing + 1, price))
  }
}

spec fn count_up_to(proposals: [Cents], amount: Int) -> Int {
  proposals.count(each => each <= amount)
}

// `high` is `low` with some of its proposals raised, in any order. Any that are above both middle
// ones may also be lowered, so long as they stay there.
proof fn raising_never_lowers(low: [Cents], high: [Cents]) {
  require 2 <= low.size <= 1000 and low.size % 2 == 0 and high.size == low.size
  require every amount: Cents {
    count_up_to(high, amount) <= count_up_to(low, amount) or 2 * count_up_to(low, amount) > low.size
  }

  claim middle(low) <= middle(high)

  half = low.size / 2

  // `low` has enough proposals up to each of `high`'s two middle ones for its own to be no higher.
  prove count_up_to(low, ranked(high, half - 1)) >= half
  prove count_up_to(low, ranked(high, half)) > half
  prove ranked(low, half - 1) <= ranked(high, half - 1)
  prove ranked(low, half) <= ranked(high, half)
}

pub data Split { refund: Cents, remainder: Cents }

// Divides the price between the buyer and the seller.
pub fn split(price: Cents, refund: Cents) -> Split {
  require refund <= price
  claim result.refund == refund and result.refund + result.remainder == price

  Split { refund, remainder: price - refund }
}
