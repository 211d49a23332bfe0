// The exact search for the least penalty. Where the pairs with the least penalty cost too much
// together, it splits the assignments in two and searches both halves.
part of assignment

// Each split of the search takes about n³ steps for n performers.
const steps_for_splitting = 20_000_000

// The search isn't cut short for this many performers. If each has one place with no penalty, fewer
// than 2ⁿ splits are needed, which is within those steps.
const most_searched_in_full = 13

data OutOfSplits {}

// Returns an assignment with the least penalty of those that cost at most `max_total`, if any does.
fn least_penalty_within(
  costs: Costs,
  penalties: Costs,
  least: Priced,
  max_total: Int,
  evenness_unit: Size,
  edit splits_left: Size,
) -> List<Size>? fails Shortage | OutOfSplits {
  proved require is_priced_exactly(costs, least)
  claim if fails OutOfSplits(_) { costs.size > most_searched_in_full }
  claim if succeeds and result is some(place_of) {
    is_allowed(costs, place_of) and total_cost(costs, place_of) <= max_total
  }

  claim if succeeds {
    every other: List<Size> {
      if is_allowed(costs, other) and total_cost(costs, other) <= max_total {
        result is some(place_of) and total_cost(penalties, place_of) <= total_cost(penalties, other)
      }
    }
  }

  allowance = max_total - add_up(costs, least.place_of)
  if allowance < 0 { return none }
  choices = least_penalised(near_price(costs, costs, least, allowance), penalties)
  wanted = checked_search(choices).place_of
  wanted_total = add_up(choices, wanted)
  if wanted_total <= max_total {
    return cheapest_within(choices, max_total - wanted_total, evenness_unit)
  }

  // Its pairs are too dear together, so try with and without one that lowers the penalty.
  if costs.size > most_searched_in_full {
    splits_left = Size.of(splits_left - 1) else fail OutOfSplits {}
  }

  performer = first_to_gain(penalties, least.place_of, wanted)
  kept = with_pair(costs, wanted[performer], performer, is_used: true)
  barred = with_pair(costs, wanted[performer], performer, is_used: false)
  better_of(
    costs,
    penalties,
    evenness_unit,
    least_penalty_within(
      kept,
      penalties,
      checked_search(kept),
      max_total,
      evenness_unit,
      edit splits_left,
    ),
    least_penalty_within(
      barred,
      penalties,
      checked_search(barred),
      max_total,
      evenness_unit,
      edit splits_left,
    ),
  )
}

// The one with the smaller penalty, or else the more even one, or else the cheaper.
fn better_of(
  costs: Costs,
  penalties: Costs,
  evenness_unit: Size,
  take one: List<Size>?,
  take other: List<Size>?,
) -> List<Size>? {
  (some(first), some(second)) = (one, other) else return one else other
  if drawbacks(costs, penalties, evenness_unit, first)
      <= drawbacks(costs, penalties, evenness_unit, second) {
    one
  } else {
    other
  }
}

// Rules out pairs, so that the assignments that are left are just those with the least penalty.
fn least_penalised(costs: Costs, penalties: Costs) -> Costs {
  claim if succeeds { is_narrowed(result, costs) }
  claim if succeeds {
    every other: List<Size> {
      is_allowed(result, other) == has_least_penalty(costs, penalties, other)
    }
  }

  ranking = map_pairs(costs, (place, performer, _) => some(amount(penalties, place, performer)))
  prove every other: List<Size> { is_allowed(ranking, other) == is_allowed(costs, other) }
  prove every other: List<Size> {
    if is_allowed(costs, other) { total_cost(ranking, other) == total_cost(penalties, other) }
  }

  least = checked_search(ranking)
  prove every other: List<Size> {
    if is_allowed(ranking, other) and is_near_price(ranking, least, other, 0) {
      total_cost(ranking, other) == total_cost(ranking, least.place_of)
    }
  } by {
    prices_bound_total(ranking, least, other, 0)
  }

  near_price(costs, ranking, least, 0)
}
