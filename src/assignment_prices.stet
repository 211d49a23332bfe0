// Prices are the evidence that an assignment is the cheapest. This checks them, and proves that the
// check is enough.
part of assignment

// An assignment, with a price for each place and performer. If no pair costs less than its two
// prices, then no assignment costs less than the sum of all the prices.
data Priced { place_of: List<Size>, place_prices: List<Int>, performer_prices: List<Int> }

fn Priced.price(self, place: Int, performer: Int) -> Int {
  @place_prices[place] + @performer_prices[performer]
}

fn checked_search(costs: Costs) -> Priced {
  claim if succeeds { is_priced_exactly(costs, result) }

  priced = search(costs)
  if not shows_least(costs, priced) { panic("the search's prices don't support its answer") }
  proof prices_bound_total(costs, priced, priced.place_of, 0)
  prove every other: List<Size> {
    if is_allowed(costs, other) {
      total_cost(costs, priced.place_of) <= total_cost(costs, other)
    }
  } by {
    prices_bound_total(costs, priced, other, 0)
  }

  priced
}

fn shows_least(costs: Costs, priced: Priced, max_excess: Size = 0) -> Bool {
  claim if result { is_allowed(costs, priced.place_of) }
  claim if result {
    is_underpriced(costs, priced) and is_near_price(costs, priced, priced.place_of, max_excess)
  }

  if priced.place_of.size != costs.size or not are_distinct_places(costs.size, priced.place_of) {
    return false
  }

  for performer, place in priced.place_of {
    cost = costs[place][performer] else return false
    if cost > priced.price(place, performer) + max_excess { return false }
  }

  for place, row in costs {
    for performer, cost in row {
      if cost is some(amount) and amount < priced.price(place, performer) { return false }
    }
  }

  true
}

fn are_distinct_places(count: Size, places: [Size]) -> Bool {
  claim if result {
    places.all_distinct(place => place) and every place in places { place < count }
  }

  for at, place in places {
    if place >= count or places[..at].has(place) { return false }
  }

  true
}

// Keeps the costs of the pairs that `ranking` puts within `allowance` of their prices.
fn near_price(costs: Costs, ranking: Costs, priced: Priced, allowance: Size) -> Costs {
  require ranking.size == costs.size
  proved require is_priced_exactly(ranking, priced)
  claim is_narrowed(result, costs)
  claim every other: List<Size> {
    is_allowed(result, other)
      == (is_allowed(costs, other) and is_near_price(ranking, priced, other, allowance))
  }

  claim every other: List<Size> {
    if is_allowed(ranking, other)
        and total_cost(ranking, other) <= total_cost(ranking, priced.place_of) + allowance {
      is_allowed(result, other) == is_allowed(costs, other)
    }
  } by {
    total_bounds_pairs(ranking, priced, other, allowance)
  }

  map_pairs(costs, (place, performer, cost) => {
    rank = try ranking[place][performer]
    if rank > priced.price(place, performer) + allowance { none } else { some(cost) }
  })
}

spec fn Priced.exact_price(self, place: Int, performer: Int) -> Int {
  (@place_prices.get(place) else 0) + (@performer_prices.get(performer) else 0)
}

spec fn all_prices(priced: Priced, count: Int) -> Int {
  range_list(0, count).sum(place => priced.place_prices.get(place) else 0)
    + range_list(0, count).sum(performer => priced.performer_prices.get(performer) else 0)
}

spec fn excess_of(costs: [List<Int?>], priced: Priced, place_of: [Size], performer: Int) -> Int {
  place = place_of.get(performer) else 0
  (cost_of(costs, place, performer) else 0) - priced.exact_price(place, performer)
}

spec fn is_underpriced(costs: [List<Int?>], priced: Priced) -> Bool {
  every place in 0..costs.size {
    every performer in 0..costs.size {
      if cost_of(costs, place, performer) is some(cost) {
        priced.exact_price(place, performer) <= cost
      }
    }
  }
}

spec fn is_near_price(
  costs: [List<Int?>],
  priced: Priced,
  place_of: [Size],
  max_excess: Int,
) -> Bool {
  every performer, place in place_of {
    cost_of(costs, place, performer) is some(cost)
      and cost <= priced.exact_price(place, performer) + max_excess
  }
}

// Whether an assignment costs just the sum of its prices, and so is the cheapest.
spec fn is_priced_exactly(costs: [List<Int?>], priced: Priced) -> Bool {
  is_underpriced(costs, priced)
    and is_allowed(costs, priced.place_of)
    and total_cost(costs, priced.place_of) == all_prices(priced, costs.size)
    and every other: List<Size> {
      if is_allowed(costs, other) {
        total_cost(costs, priced.place_of) <= total_cost(costs, other)
      }
    }
}

// Every assignment pays each price once, so none costs less than their sum.
proof fn prices_bound_total(
  costs: [List<Int?>],
  priced: Priced,
  place_of: [Size],
  max_excess: Int,
) {
  require is_underpriced(costs, priced), is_allowed(costs, place_of)
  claim total_cost(costs, place_of) >= all_prices(priced, costs.size)
  claim if is_near_price(costs, priced, place_of, max_excess) {
    total_cost(costs, place_of) <= all_prices(priced, costs.size) + costs.size * max_excess
  }

  pays_each_price(priced, place_of)
  if is_near_price(costs, priced, place_of, max_excess) {
    sum_le(
      range_list(0, costs.size),
      performer => cost_of(costs, place_of.get(performer) else 0, performer) else 0,
      performer => priced.exact_price(place_of.get(performer) else 0, performer) + max_excess,
    )
  }
}

// No pair costs less than its prices, so none is further above them than the whole total is.
proof fn total_bounds_pairs(costs: [List<Int?>], priced: Priced, place_of: [Size], allowance: Int) {
  require is_underpriced(costs, priced), is_allowed(costs, place_of)
  require total_cost(costs, place_of) <= all_prices(priced, costs.size) + allowance
  claim is_near_price(costs, priced, place_of, allowance)

  pays_each_price(priced, place_of)
  everyone = range_list(0, costs.size)
  prove everyone.sum(performer => excess_of(costs, priced, place_of, performer)) <= allowance
  prove every performer in everyone { excess_of(costs, priced, place_of, performer) >= 0 }
}

proof fn pays_each_price(priced: Priced, place_of: [Size]) {
  require is_one_each(place_of.size, place_of)
  claim range_list(0, place_of.size)
      .sum(performer => priced.exact_price(place_of.get(performer) else 0, performer))
    == all_prices(priced, place_of.size)

  everyone = range_list(0, place_of.size)
  places = everyone.map(performer => Int(place_of.get(performer) else 0))
  prove every place in places { 0 <= place < place_of.size and everyone[place] == place }
  same_items_same_sum(places, everyone, place => priced.place_prices.get(place) else 0)
}

proof fn same_items_same_sum(some_order: [Int], other_order: [Int], value: fn(Int) -> Int) {
  require some_order.size == other_order.size, some_order.all_distinct(item => item)
  require every item in some_order { other_order.has(item) }
  claim some_order.sum(value) == other_order.sum(value)
  decreases some_order.size

  if some_order.last() is some(last) and other_order.find(last) is some(at) {
    same_items_same_sum(some_order[..some_order.size - 1], other_order.without(at), value)
  }
}
