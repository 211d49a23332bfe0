// Assignments that are judged by a second total too. `penalties` has an amount for every pair that
// `costs` allows.
part of assignment

// Each split of the search takes about n³ steps for n performers.
const steps_for_splitting = 20_000_000

// The search isn't cut short for this many performers. If each has one place with no penalty, fewer
// than 2ⁿ splits are needed, which is within those steps.
const most_searched_in_full = 13

data OutOfSplits {}

spec fn has_least_penalty(costs: [List<Int?>], penalties: [List<Int?>], place_of: [Size]) -> Bool {
  is_allowed(costs, place_of) and every other: List<Size> {
    if is_allowed(costs, other) {
      total_cost(penalties, place_of) <= total_cost(penalties, other)
    }
  }
}

// Whether an assignment is less than `tolerance` dearer than the cheapest.
pub spec fn is_near_cheapest(costs: [List<Int?>], place_of: [Size], tolerance: Int) -> Bool {
  is_allowed(costs, place_of) and every other: List<Size> {
    if is_allowed(costs, other) {
      total_cost(costs, place_of) < total_cost(costs, other) + tolerance
    }
  }
}

// Whether `fewer` only rules out some of the assignments, and leaves the others' totals alone.
spec fn is_narrowed(fewer: [List<Int?>], costs: [List<Int?>]) -> Bool {
  every other: List<Size> {
    if is_allowed(fewer, other) {
      is_allowed(costs, other) and total_cost(fewer, other) == total_cost(costs, other)
    }
  }
}

// Of the assignments with the least total penalty, returns one with the least total cost.
pub fn by_penalty_then_cost(costs: Costs, penalties: Costs, evenness_unit: Size = 1) -> List<Size> {
  claim if succeeds { has_least_penalty(costs, penalties, result) }
  claim if succeeds {
    every other: List<Size> {
      if is_allowed(costs, other)
          and total_cost(penalties, other) == total_cost(penalties, result) {
        total_cost(costs, result) <= total_cost(costs, other)
      }
    }
  }

  cheapest_within(least_penalised(costs, penalties), 0, evenness_unit)
}

// Of the assignments that are less than `tolerance` dearer than the cheapest, returns one with the
// least total penalty, and then shares the cost evenly.
//
// Swaps that each add less than that may add more together, and choosing the best of them can
// take exponential time. If it takes too long, this settles for the best that it can find, which
// has no more penalty than any of the very cheapest.
pub fn by_cost_then_penalty(
  costs: Costs,
  penalties: Costs,
  tolerance: Size = 1,
  evenness_unit: Size = 1,
) -> List<Size> {
  require tolerance > 0
  claim if succeeds { is_allowed(costs, result) }
  claim if succeeds {
    every other: List<Size> {
      if is_allowed(costs, other) {
        total_cost(costs, result) < total_cost(costs, other) + tolerance
      }
    }
  }

  claim if succeeds {
    every other: List<Size> {
      if is_near_cheapest(
        costs,
        other,
        if costs.size <= most_searched_in_full { tolerance } else { 1 },
      ) {
        total_cost(penalties, result) <= total_cost(penalties, other)
      }
    }
  }

  least = checked_search(costs)
  max_total = add_up(costs, least.place_of) + tolerance - 1
  var splits_left: Size = steps_for_splitting / max(costs.size, 1).pow(3)
  found = least_penalty_within(
    costs,
    penalties,
    least,
    max_total,
    evenness_unit,
    edit splits_left,
  ) catch OutOfSplits(_) {
    return small_penalty_within(costs, penalties, least, max_total, evenness_unit)
  }

  found else panic("the cheapest assignment is within the limit")
}

// Returns the best assignment that's found in a short search of those that cost at most
// `max_total`.
fn small_penalty_within(
  costs: Costs,
  penalties: Costs,
  least: Priced,
  max_total: Int,
  evenness_unit: Size,
) -> List<Size> {
  proved require is_priced_exactly(costs, least)
  claim if succeeds {
    is_allowed(costs, result) and total_cost(costs, result) <= max_total
  }

  claim if succeeds {
    every other: List<Size> {
      if is_allowed(costs, other)
          and total_cost(costs, other) <= total_cost(costs, least.place_of) {
        total_cost(penalties, result) <= total_cost(penalties, other)
      }
    }
  }

  allowance = max_total - add_up(costs, least.place_of)
  plain = by_penalty_then_cost(near_price(costs, costs, least, 0), penalties, evenness_unit)
  traded = trade(costs, penalties, least, allowance, evenness_unit)

  // Trading takes no care to share the cost, so undo the swaps that gained nothing, and then even
  // out the rest.
  wanted = with_swaps_from(costs, penalties, max_total, evenness_unit, traded, plain)
  choices = no_more_penalised(near_price(costs, costs, least, allowance), penalties, wanted)
  wanted_total = add_up(choices, checked_search(choices).place_of)
  if wanted_total > max_total { panic("trading went over the limit") }
  evenest = cheapest_within(choices, max_total - wanted_total, evenness_unit)
  if add_up(penalties, evenest) > add_up(penalties, plain) { panic("trading raised the penalty") }
  evenest
}

// Rules out the pairs that would give a performer a larger penalty than `place_of` does.
fn no_more_penalised(costs: Costs, penalties: Costs, place_of: [Size]) -> Costs {
  claim is_narrowed(result, costs)

  map_pairs(costs, (place, performer, cost) => {
    most = amount(penalties, place_of[performer], performer)
    if amount(penalties, place, performer) > most { none } else { some(cost) }
  })
}

// Returns an assignment with the least penalty of those that cost at most `max_total`, if any does.
fn least_penalty_within(
  costs: Costs,
  penalties: Costs,
  least: Priced,
  max_total: Int,
  evenness_unit: Size,
  edit splits_left: Size,
) -> List<Size>? fails Shortage | OutOfSplits {
  proved require is_priced_exactly(costs, least)
  claim if fails OutOfSplits(_) { costs.size > most_searched_in_full }
  claim if succeeds and result is some(place_of) {
    is_allowed(costs, place_of) and total_cost(costs, place_of) <= max_total
  }

  claim if succeeds {
    every other: List<Size> {
      if is_allowed(costs, other) and total_cost(costs, other) <= max_total {
        result is some(place_of) and total_cost(penalties, place_of) <= total_cost(penalties, other)
      }
    }
  }

  allowance = max_total - add_up(costs, least.place_of)
  if allowance < 0 { return none }
  choices = least_penalised(near_price(costs, costs, least, allowance), penalties)
  wanted = checked_search(choices).place_of
  wanted_total = add_up(choices, wanted)
  if wanted_total <= max_total {
    return cheapest_within(choices, max_total - wanted_total, evenness_unit)
  }

  // Its pairs are too dear together, so try with and without one that lowers the penalty.
  if costs.size > most_searched_in_full {
    splits_left = Size.of(splits_left - 1) else fail OutOfSplits {}
  }

  performer = first_to_gain(penalties, least.place_of, wanted)
  kept = with_pair(costs, wanted[performer], performer, is_used: true)
  barred = with_pair(costs, wanted[performer], performer, is_used: false)
  better_of(
    costs,
    penalties,
    evenness_unit,
    least_penalty_within(
      kept,
      penalties,
      checked_search(kept),
      max_total,
      evenness_unit,
      edit splits_left,
    ),
    least_penalty_within(
      barred,
      penalties,
      checked_search(barred),
      max_total,
      evenness_unit,
      edit splits_left,
    ),
  )
}

fn first_to_gain(penalties: Costs, from: [Size], to: [Size]) -> Size {
  for performer in 0..from.size {
    if amount(penalties, to[performer], performer) < amount(penalties, from[performer], performer) {
      return performer
    }
  }

  panic("an assignment is only wanted over the cheapest for its smaller penalty")
}

// Keeps just the assignments that put a performer in a place, or just those that don't.
fn with_pair(costs: Costs, place: Size, performer: Size, is_used: Bool) -> Costs {
  require performer < costs.size
  claim is_narrowed(result, costs)
  claim every other: List<Size> {
    if is_allowed(costs, other) and (other[performer] == place) == is_used {
      is_allowed(result, other)
    }
  }

  map_pairs(costs, (at, who, cost) => {
    if who == performer and (at == place) != is_used { none } else { some(cost) }
  })
}

// The one with the smaller penalty, or else the more even one, or else the cheaper.
fn better_of(
  costs: Costs,
  penalties: Costs,
  evenness_unit: Size,
  take one: List<Size>?,
  take other: List<Size>?,
) -> List<Size>? {
  (some(first), some(second)) = (one, other) else return one else other
  if drawbacks(costs, penalties, evenness_unit, first)
      <= drawbacks(costs, penalties, evenness_unit, second) {
    one
  } else {
    other
  }
}

fn drawbacks(
  costs: Costs,
  penalties: Costs,
  evenness_unit: Size,
  place_of: [Size],
) -> (Int, Int, Int) {
  var squares = 0
  for performer, place in place_of {
    squares += (amount(costs, place, performer) / evenness_unit).pow(2)
  }

  (add_up(penalties, place_of), squares, add_up(costs, place_of))
}

fn checked_search(costs: Costs) -> Priced {
  claim if succeeds { is_priced_exactly(costs, result) }

  priced = search(costs)
  if not shows_least(costs, priced) { panic("the search's prices don't support its answer") }
  proof prices_bound_total(costs, priced, priced.place_of, 0)
  prove every other: List<Size> {
    if is_allowed(costs, other) {
      total_cost(costs, priced.place_of) <= total_cost(costs, other)
    }
  } by {
    prices_bound_total(costs, priced, other, 0)
  }

  priced
}

// Whether an assignment costs just the sum of its prices, and so is the cheapest.
spec fn is_priced_exactly(costs: [List<Int?>], priced: Priced) -> Bool {
  is_underpriced(costs, priced)
    and is_allowed(costs, priced.place_of)
    and total_cost(costs, priced.place_of) == all_prices(priced, costs.size)
    and every other: List<Size> {
      if is_allowed(costs, other) {
        total_cost(costs, priced.place_of) <= total_cost(costs, other)
      }
    }
}

fn add_up(costs: Costs, place_of: [Size]) -> Int {
  claim result == total_cost(costs, place_of)

  var total = 0
  for performer, place in place_of { total += amount(costs, place, performer) }
  total
}

fn amount(costs: Costs, place: Size, performer: Size) -> Int {
  costs[place][performer] else panic("a pair that's allowed has a cost and a penalty")
}

// Rules out pairs, so that the assignments that are left are just those with the least penalty.
fn least_penalised(costs: Costs, penalties: Costs) -> Costs {
  claim if succeeds { is_narrowed(result, costs) }
  claim if succeeds {
    every other: List<Size> {
      is_allowed(result, other) == has_least_penalty(costs, penalties, other)
    }
  }

  ranking = map_pairs(costs, (place, performer, _) => some(amount(penalties, place, performer)))
  prove every other: List<Size> { is_allowed(ranking, other) == is_allowed(costs, other) }
  prove every other: List<Size> {
    if is_allowed(costs, other) { total_cost(ranking, other) == total_cost(penalties, other) }
  }

  least = checked_search(ranking)
  prove every other: List<Size> {
    if is_allowed(ranking, other) and is_near_price(ranking, least, other, 0) {
      total_cost(ranking, other) == total_cost(ranking, least.place_of)
    }
  } by {
    prices_bound_total(ranking, least, other, 0)
  }

  near_price(costs, ranking, least, 0)
}

// Keeps the costs of the pairs that `ranking` puts within `allowance` of their prices.
fn near_price(costs: Costs, ranking: Costs, priced: Priced, allowance: Size) -> Costs {
  require ranking.size == costs.size
  proved require is_priced_exactly(ranking, priced)
  claim is_narrowed(result, costs)
  claim every other: List<Size> {
    is_allowed(result, other)
      == (is_allowed(costs, other) and is_near_price(ranking, priced, other, allowance))
  }

  claim every other: List<Size> {
    if is_allowed(ranking, other)
        and total_cost(ranking, other) <= total_cost(ranking, priced.place_of) + allowance {
      is_allowed(result, other) == is_allowed(costs, other)
    }
  } by {
    total_bounds_pairs(ranking, priced, other, allowance)
  }

  map_pairs(costs, (place, performer, cost) => {
    rank = try ranking[place][performer]
    if rank > priced.price(place, performer) + allowance { none } else { some(cost) }
  })
}

// No pair costs less than its prices, so none is further above them than the whole total is.
proof fn total_bounds_pairs(costs: [List<Int?>], priced: Priced, place_of: [Size], allowance: Int) {
  require is_underpriced(costs, priced), is_allowed(costs, place_of)
  require total_cost(costs, place_of) <= all_prices(priced, costs.size) + allowance
  claim is_near_price(costs, priced, place_of, allowance)

  pays_each_price(priced, place_of)
  everyone = range_list(0, costs.size)
  prove everyone.sum(performer => excess_of(costs, priced, place_of, performer)) <= allowance
  prove every performer in everyone { excess_of(costs, priced, place_of, performer) >= 0 }
}

spec fn excess_of(costs: [List<Int?>], priced: Priced, place_of: [Size], performer: Int) -> Int {
  place = place_of.get(performer) else 0
  (cost_of(costs, place, performer) else 0) - priced.exact_price(place, performer)
}
