// The last step of every search, which shares the cost evenly among the performers.
part of assignment

// Spends at most `allowance` above the least total to share the cost more evenly.
fn cheapest_within(costs: Costs, allowance: Size, evenness_unit: Size) -> List<Size> {
  require evenness_unit > 0
  claim if succeeds { is_allowed(costs, result) }
  claim if succeeds {
    every other: List<Size> {
      if is_allowed(costs, other) {
        total_cost(costs, result) <= total_cost(costs, other) + allowance
      }
    }
  }

  claim if fails {
    every other: List<Size> { not is_allowed(costs, other) }
  }

  claim if fails Shortage(shortage) { is_shortage(costs, shortage) and is_whole(costs, shortage) }

  least = search(costs) catch stuck {
    // The search stops at the first place that it can't fill, and there may be more like it.
    shortage = Shortage { ..stuck, places: places_only_for(costs, stuck.performers) }
    if not shows_shortage(costs, shortage) { panic("the search gave up without a shortage") }
    prove every other: List<Size> { not is_allowed(costs, other) } by {
      shortage_rules_out(costs, shortage, other)
    }

    fail shortage
  }

  max_excess = allowance / max(costs.size, 1)
  evenest = search(squares_near_price(costs, least, max_excess, evenness_unit)) catch _ {
    panic("the first answer is an assignment of the pairs that are left")
  }

  answer = Priced { ..least, place_of: evenest.place_of }
  if not shows_least(costs, answer, max_excess) {
    panic("the search's prices don't support its answer")
  }

  prove every other: List<Size> {
    if is_allowed(costs, other) {
      total_cost(costs, answer.place_of) <= total_cost(costs, other) + allowance
    }
  } by {
    prices_bound_total(costs, answer, answer.place_of, max_excess)
    prices_bound_total(costs, answer, other, max_excess)
  }

  answer.place_of
}

// The cheapest assignments are just those whose pairs all cost exactly their prices. This keeps
// the pairs that are within `max_excess` of that, and squares their costs in whole units, so that
// large ones count for more.
fn squares_near_price(
  costs: Costs,
  priced: Priced,
  max_excess: Size,
  evenness_unit: Size,
) -> Costs {
  map_pairs(costs, (place, performer, cost) => {
    if cost > priced.price(place, performer) + max_excess { return none }
    some((cost / evenness_unit).pow(2))
  })
}
