// Gives each performer a place of their own. There are three ways to ask:
// - `cheapest` goes by cost alone.
// - `by_penalty_then_cost` and `by_cost_then_penalty` judge a second total too. Their `penalties`
//   have an amount for every pair of a place and a performer that `costs` allows.
//
// All three use the Hungarian method, and end by sharing the cost evenly. The last also has to
// choose among near ties, by an exact search or, if that takes too long, by trading. The Hungarian
// method and trading aren't proved. Their answers are checked, and it's proved that an answer
// that passes meets the claims below.
//
// These names mean the same in every part:
// - `tolerance`: totals that are less than this apart count as the same.
// - `allowance`: how much a total may be above the least one.
// - `max_total`: the most that a total may be, which is the least one plus an allowance.
// - `excess`: how far one pair's cost is above its prices, which `Priced` explains.
// - `evenness_unit`: costs are rounded down to whole units of this before evenness is judged.
part assignment_rules, assignment_costs
part assignment_hungarian, assignment_prices, assignment_shortage
part assignment_evenness, assignment_exact, assignment_trading

// `costs[place][performer]` is none if that performer may not stand there.
pub type Costs = List<List<Int?>> where every row in it { row.size == it.size }

// The reason that there's no assignment: only these performers may take these places, and there are
// too few of them.
pub data Shortage { places: List<Size>, performers: List<Size> }

// Returns each performer's place. Of the assignments with the least total, it takes one that shares
// the cost most evenly, so that five people each take a step and not one person five. Totals
// less than `tolerance` apart may count as the same, so that rounding doesn't break a tie.
pub fn cheapest(costs: Costs, tolerance: Size = 1, evenness_unit: Size = 1) -> List<Size> {
  require tolerance > 0

  cheapest_within(costs, tolerance - 1, evenness_unit)
}

// Of the assignments with the least total penalty, returns one with the least total cost.
pub fn by_penalty_then_cost(costs: Costs, penalties: Costs, evenness_unit: Size = 1) -> List<Size> {
  claim if succeeds { has_least_penalty(costs, penalties, result) }
  claim if succeeds {
    every other: List<Size> {
      if is_allowed(costs, other)
          and total_cost(penalties, other) == total_cost(penalties, result) {
        total_cost(costs, result) <= total_cost(costs, other)
      }
    }
  }

  cheapest_within(least_penalised(costs, penalties), 0, evenness_unit)
}

// Of the assignments that are less than `tolerance` dearer than the cheapest, returns one with the
// least total penalty, and then shares the cost evenly.
//
// Swaps that each add less than that may add more together, and choosing the best of them can
// take exponential time. If it takes too long, this settles for the best that it can find, which
// has no more penalty than any of the very cheapest.
pub fn by_cost_then_penalty(
  costs: Costs,
  penalties: Costs,
  tolerance: Size = 1,
  evenness_unit: Size = 1,
) -> List<Size> {
  require tolerance > 0
  claim if succeeds { is_allowed(costs, result) }
  claim if succeeds {
    every other: List<Size> {
      if is_allowed(costs, other) {
        total_cost(costs, result) < total_cost(costs, other) + tolerance
      }
    }
  }

  claim if succeeds {
    every other: List<Size> {
      if is_near_cheapest(
        costs,
        other,
        if costs.size <= most_searched_in_full { tolerance } else { 1 },
      ) {
        total_cost(penalties, result) <= total_cost(penalties, other)
      }
    }
  }

  least = checked_search(costs)
  max_total = add_up(costs, least.place_of) + tolerance - 1
  var splits_left: Size = steps_for_splitting / max(costs.size, 1).pow(3)
  found = least_penalty_within(
    costs,
    penalties,
    least,
    max_total,
    evenness_unit,
    edit splits_left,
  ) catch OutOfSplits(_) {
    return small_penalty_within(costs, penalties, least, max_total, evenness_unit)
  }

  found else panic("the cheapest assignment is within the limit")
}
