// Assignments that are judged by a second total too. `penalties` has an amount for every pair that
// `costs` allows.
part of assignment

spec fn has_least_penalty(costs: [List<Int?>], penalties: [List<Int?>], place_of: [Size]) -> Bool {
  is_allowed(costs, place_of) and every other: List<Size> {
    if is_allowed(costs, other) {
      total_cost(penalties, place_of) <= total_cost(penalties, other)
    }
  }
}

// Whether `fewer` only rules out some of the assignments, and leaves the others' totals alone.
spec fn is_narrowed(fewer: [List<Int?>], costs: [List<Int?>]) -> Bool {
  every other: List<Size> {
    if is_allowed(fewer, other) {
      is_allowed(costs, other) and total_cost(fewer, other) == total_cost(costs, other)
    }
  }
}

// Of the assignments with the least total penalty, returns one with the least total cost.
pub fn by_penalty_then_cost(costs: Costs, penalties: Costs, grain: Size = 1) -> List<Size> {
  claim if succeeds { has_least_penalty(costs, penalties, result) }
  claim if succeeds {
    every other: List<Size> {
      if is_allowed(costs, other)
          and total_cost(penalties, other) == total_cost(penalties, result) {
        total_cost(costs, result) <= total_cost(costs, other)
      }
    }
  }

  cheapest_within(least_penalised(costs, penalties), 0, grain)
}

// Of the assignments that are less than a grain dearer than the cheapest, returns one with the
// least total penalty, and then shares the cost evenly.
//
// Swaps that each add less than a grain may add more together. No quick way is known to choose the
// best of them, so then the allowance is halved until those that are left fit within it.
pub fn by_cost_then_penalty(costs: Costs, penalties: Costs, grain: Size = 1) -> List<Size> {
  require grain > 0
  claim if succeeds { is_allowed(costs, result) }
  claim if succeeds {
    every other: List<Size> {
      if is_allowed(costs, other) { total_cost(costs, result) < total_cost(costs, other) + grain }
    }
  }

  claim if succeeds {
    every other: List<Size> {
      if is_allowed(costs, other) and total_cost(costs, other) <= total_cost(costs, result) {
        total_cost(penalties, result) <= total_cost(penalties, other)
      }
    }
  }

  least = checked_search(costs)
  var allowance: Size = grain - 1
  loop {
    invariant allowance < grain

    if least_penalty_within(costs, penalties, least, allowance, grain) is some(place_of) {
      return place_of
    }

    allowance /= 2
  }
}

// Takes the least penalty from the pairs that each add at most `allowance` to the least cost.
// Returns none if they add more together, which they can't when it's 0.
fn least_penalty_within(
  costs: Costs,
  penalties: Costs,
  least: Priced,
  allowance: Size,
  grain: Size,
) -> List<Size>? {
  proved require is_priced_exactly(costs, least)
  spec limit = total_cost(costs, least.place_of) + allowance
  claim if succeeds and result is some(place_of) {
    is_allowed(costs, place_of) and total_cost(costs, place_of) <= limit
  }

  claim if succeeds and result is some(place_of) {
    every other: List<Size> {
      if is_allowed(costs, other) and total_cost(costs, other) <= limit {
        total_cost(penalties, place_of) <= total_cost(penalties, other)
      }
    }
  }

  choices = least_penalised(near_price(costs, costs, least, allowance), penalties)
  extra = add_up(choices, checked_search(choices).place_of) - add_up(costs, least.place_of)
  if extra > allowance { return none }
  cheapest_within(choices, allowance - extra, grain)
}

fn checked_search(costs: Costs) -> Priced {
  claim if succeeds { is_priced_exactly(costs, result) }

  priced = search(costs)
  if not shows_least(costs, priced) { panic("the search's prices don't support its answer") }
  proof prices_bound_total(costs, priced, priced.place_of, 0)
  prove every other: List<Size> {
    if is_allowed(costs, other) {
      total_cost(costs, priced.place_of) <= total_cost(costs, other)
    }
  } by {
    prices_bound_total(costs, priced, other, 0)
  }

  priced
}

// Whether an assignment costs just the sum of its prices, and so is the cheapest.
spec fn is_priced_exactly(costs: [List<Int?>], priced: Priced) -> Bool {
  is_underpriced(costs, priced)
    and is_allowed(costs, priced.place_of)
    and total_cost(costs, priced.place_of) == all_prices(priced, costs.size)
    and every other: List<Size> {
      if is_allowed(costs, other) {
        total_cost(costs, priced.place_of) <= total_cost(costs, other)
      }
    }
}

fn add_up(costs: Costs, place_of: [Size]) -> Int {
  claim result == total_cost(costs, place_of)

  var total = 0
  for performer, place in place_of {
    total += costs[place][performer] else panic("the search only takes pairs that are allowed")
  }

  total
}

// Rules out pairs, so that the assignments that are left are just those with the least penalty.
fn least_penalised(costs: Costs, penalties: Costs) -> Costs {
  claim if succeeds { is_narrowed(result, costs) }
  claim if succeeds {
    every other: List<Size> {
      is_allowed(result, other) == has_least_penalty(costs, penalties, other)
    }
  }

  ranking: Costs = List.filled_by(costs.size, place => List.filled_by(costs.size, performer => {
    if costs[place][performer] is none { return none }
    some(penalties[place][performer] else panic("a pair that's allowed has a penalty"))
  }))

  prove every other: List<Size> { is_allowed(ranking, other) == is_allowed(costs, other) }
  prove every other: List<Size> {
    if is_allowed(costs, other) { total_cost(ranking, other) == total_cost(penalties, other) }
  }

  least = checked_search(ranking)
  prove every other: List<Size> {
    if is_allowed(ranking, other) and is_near_price(ranking, least, other, 0) {
      total_cost(ranking, other) == total_cost(ranking, least.place_of)
    }
  } by {
    prices_bound_total(ranking, least, other, 0)
  }

  near_price(costs, ranking, least, 0)
}

// Keeps the costs of the pairs that `ranking` puts within `slack` of their prices.
fn near_price(costs: Costs, ranking: Costs, priced: Priced, slack: Size) -> Costs {
  require ranking.size == costs.size
  proved require is_priced_exactly(ranking, priced)
  claim is_narrowed(result, costs)
  claim every other: List<Size> {
    is_allowed(result, other)
      == (is_allowed(costs, other) and is_near_price(ranking, priced, other, slack))
  }

  claim every other: List<Size> {
    if is_allowed(ranking, other)
        and total_cost(ranking, other) <= total_cost(ranking, priced.place_of) + slack {
      is_allowed(result, other) == is_allowed(costs, other)
    }
  } by {
    total_bounds_pairs(ranking, priced, other, slack)
  }

  List.filled_by(costs.size, place => List.filled_by(costs.size, performer => {
    rank = try ranking[place][performer]
    if rank > priced.price(place, performer) + slack { return none }
    costs[place][performer]
  }))
}

// No pair costs less than its prices, so none is further above them than the whole total is.
proof fn total_bounds_pairs(costs: [List<Int?>], priced: Priced, place_of: [Size], slack: Int) {
  require is_underpriced(costs, priced), is_allowed(costs, place_of)
  require total_cost(costs, place_of) <= all_prices(priced, costs.size) + slack
  claim is_near_price(costs, priced, place_of, slack)

  pays_each_price(priced, place_of)
  everyone = range_list(0, costs.size)
  prove everyone.sum(performer => excess_of(costs, priced, place_of, performer)) <= slack
  prove every performer in everyone { excess_of(costs, priced, place_of, performer) >= 0 }
}

spec fn excess_of(costs: [List<Int?>], priced: Priced, place_of: [Size], performer: Int) -> Int {
  place = place_of.get(performer) else 0
  (cost_of(costs, place, performer) else 0) - priced.exact_price(place, performer)
}
