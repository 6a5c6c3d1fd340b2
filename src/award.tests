expect middle([900, 100, 400, 600, 0, 1000]) == 500
expect middle([0, 0, 0, 1001, 1001, 1001]) == 500
expect middle([7, 7, 7, 7, 0, 1000]) == 7

// Of six jurors, four who agree decide it, and three don't.
expect decided([], 6, 1000) is none
expect decided([400, 400, 400], 6, 1000) is none
expect decided([1000, 1000, 1000], 6, 1000) is none
expect decided([400, 400, 400, 400], 6, 1000) == 400
expect decided([0, 400, 400, 400, 900], 6, 1000) == 400
expect decided([0, 400, 400, 402, 900], 6, 1000) is none

// The last vote could only move the award by half a cent.
expect decided([0, 400, 400, 401, 900], 6, 1000) == 400

expect split(1001, 500) == Split { refund: 500, remainder: 501 }

// Every award that the panel could still reach, found by trying every vote of every other juror.
fn reachable(cast: [Cents], size: Int, price: Cents) -> Set<Int> {
  if cast.size == size {
    var left = copy cast
    while left.size > 2 {
      _ = left.remove(left.find_min_by(each => each) else panic("it isn't empty"))
      _ = left.remove(left.find_max_by(each => each) else panic("it isn't empty"))
    }

    return Set.of([left.sum() / 2])
  }

  var awards = Set<Int>()
  for proposal in 0..=price { awards.add_all(reachable(cast + [proposal], size, price)) }
  awards
}

fn check_from(cast: [Cents], size: Int, price: Cents) {
  awards = reachable(cast, size, price).keys()
  expect decided(cast, size, price) == if awards.size == 1 { some(awards[0]) } else { none }
  if cast.size == size { return }
  for proposal in 0..=price { check_from(cast + [proposal], size, price) }
}

test "a panel is decided just when one award is left, in every small case" {
  (size, price) = each((2, 5), (6, 1), (6, 3), (10, 1))
  check_from([], size, price)
}
