// The cheapest way to fill one group. Each option has a cost, or none if it can't be had, and
// `picks` says which options are taken.

// Every pick is of an option that can be had.
pub spec fn are_possible(costs: [Size?], picks: [Bool]) -> Bool {
  picks.size == costs.size and every i in 0..picks.size { not picks[i] or costs[i] is not none }
}

pub spec fn count_of(picks: [Bool]) -> Int { picks.count(is_picked => is_picked) }

pub spec fn cost_of(costs: [Size?], picks: [Bool]) -> Int {
  range_list(0, costs.size).sum(i => if picks.get(i) == true { costs[i] else 0 } else { 0 })
}

// No pick costs more than `limit`, and no option that's left costs less.
spec fn are_split_at(costs: [Size?], picks: [Bool], limit: Int) -> Bool {
  picks.size == costs.size and every i in 0..picks.size {
    if costs[i] is some(cost) {
      if picks[i] { cost <= limit } else { limit <= cost }
    }
  }
}

pub data Picked { picks: List<Bool>, cents: Size }

// Picks `count` options, or returns none if there aren't that many. A tie goes to the earlier one.
pub fn cheapest(costs: [Size?], count: Size) -> Picked? {
  claim (result is none) == (costs.count(cost => cost is not none) < count)
  claim if result is some(best) {
    are_possible(costs, best.picks)
      and count_of(best.picks) == count
      and cost_of(costs, best.picks) == best.cents
  }

  // Taking other options, or more of them, is never cheaper.
  claim every other: List<Bool> {
    if are_possible(costs, other) and count_of(other) >= count {
      result is some(best) and best.cents <= cost_of(costs, other)
    }
  }

  var picks = List.filled(costs.size, false), cents: Size = 0
  spec var dearest = 0
  for done in 0..count {
    invariant are_possible(costs, picks) and count_of(picks) == done
    invariant cost_of(costs, picks) == cents
    invariant dearest >= 0 and are_split_at(costs, picks, dearest)

    (at, cost) = cheapest_left(costs, picks) else return none

    proof one_more_pick(costs, picks, at)
    picks[at] = true
    cents += cost
    spec dearest = cost
  }

  prove every other: List<Bool> {
    if are_possible(costs, other) and count_of(other) >= count { cents <= cost_of(costs, other) }
  } by {
    none_is_cheaper(costs, picks, other, dearest)
  }

  Picked { picks, cents }
}

// The position and the cost of the cheapest option that hasn't been picked.
fn cheapest_left(costs: [Size?], picks: [Bool]) -> (Size, Size)? {
  require picks.size == costs.size
  claim if result is some((at, cost)) { at < costs.size and not picks[at] and costs[at] == cost }
  claim every i in 0..costs.size {
    if not picks[i] and costs[i] is some(other) { result is some((_, cost)) and cost <= other }
  }

  var best: (Size, Size)? = none
  for at, option in costs {
    cost = option else continue
    if picks[at] { continue }
    if best is some((_, lowest)) and lowest <= cost { continue }
    best = (at, cost)
  }

  best
}

proof fn one_more_pick(costs: [Size?], picks: [Bool], at: Int) {
  require picks.size == costs.size, 0 <= at < picks.size, not picks[at]
  claim cost_of(costs, picks.with_item_at(at, true)) == cost_of(costs, picks) + (costs[at] else 0)
}

// Each option that `other` adds costs at least `limit`, and each that it drops saves at most that.
proof fn none_is_cheaper(costs: [Size?], picks: [Bool], other: [Bool], limit: Int) {
  require are_possible(costs, picks), are_possible(costs, other), are_split_at(costs, picks, limit)
  claim cost_of(costs, other) - cost_of(costs, picks) >= limit * (count_of(other) - count_of(picks))

  if costs.size > 0 {
    last = costs.size - 1
    none_is_cheaper(costs[..last], picks[..last], other[..last], limit)
  }
}

test "the cheapest options are picked, and the earlier of two equal ones" {
  costs: List<Size?> = [30, none, 10, 30, 0]
  expect cheapest(costs, 0)?.cents == 0
  expect cheapest(costs, 3) == Picked { picks: [true, false, true, false, true], cents: 40 }
  expect cheapest(costs, 4)?.cents == 70
  expect cheapest(costs, 5) is none
}
