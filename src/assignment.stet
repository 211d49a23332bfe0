// Gives each performer a place of their own at the least total cost.
//
// The search is the Hungarian method, which isn't proved. Each answer comes with evidence that's
// quick to check, and it's proved that an answer whose evidence passes is the right one.
part assignment_search, assignment_penalties, assignment_trading

// `costs[place][performer]` is none if that performer may not stand there.
pub type Costs = List<List<Int?>> where every row in it { row.size == it.size }

// The reason that there's no assignment: only these performers may take these places, and there are
// too few of them.
pub data Shortage { places: List<Size>, performers: List<Size> }

// An assignment, with a price for each place and performer. If no pair costs less than its two
// prices, then no assignment costs less than the sum of all the prices.
data Priced { place_of: List<Size>, place_prices: List<Int>, performer_prices: List<Int> }

// Whether each of `count` performers has one of `count` places, and no two have the same.
pub spec fn is_one_each(count: Int, place_of: [Size]) -> Bool {
  place_of.size == count
    and (every place in place_of { place < count })
    and place_of.all_distinct(place => place)
}

pub spec fn cost_of(costs: [List<Int?>], place: Int, performer: Int) -> Int? {
  try (try costs.get(place)).get(performer)
}

pub spec fn is_allowed(costs: [List<Int?>], place_of: [Size]) -> Bool {
  is_one_each(costs.size, place_of)
    and every performer, place in place_of { cost_of(costs, place, performer) is not none }
}

pub spec fn total_cost(costs: [List<Int?>], place_of: [Size]) -> Int {
  range_list(0, place_of.size)
    .sum(performer => cost_of(costs, place_of.get(performer) else 0, performer) else 0)
}

// Returns each performer's place. Of the assignments with the least total, it takes one that shares
// the cost most evenly, so that five people each take a step and not one person five. Totals
// less than `tolerance` apart may count as the same, so that rounding doesn't break a tie.
pub fn cheapest(costs: Costs, tolerance: Size = 1, evenness_unit: Size = 1) -> List<Size> {
  require tolerance > 0

  cheapest_within(costs, tolerance - 1, evenness_unit)
}

// Spends at most `allowance` above the least total to share the cost more evenly.
fn cheapest_within(costs: Costs, allowance: Size, evenness_unit: Size) -> List<Size> {
  require evenness_unit > 0
  claim if succeeds { is_allowed(costs, result) }
  claim if succeeds {
    every other: List<Size> {
      if is_allowed(costs, other) {
        total_cost(costs, result) <= total_cost(costs, other) + allowance
      }
    }
  }

  claim if fails {
    every other: List<Size> { not is_allowed(costs, other) }
  }

  claim if fails Shortage(shortage) { is_shortage(costs, shortage) and is_whole(costs, shortage) }

  least = search(costs) catch stuck {
    // The search stops at the first place that it can't fill, and there may be more like it.
    shortage = Shortage { ..stuck, places: places_only_for(costs, stuck.performers) }
    if not shows_shortage(costs, shortage) { panic("the search gave up without a shortage") }
    prove every other: List<Size> { not is_allowed(costs, other) } by {
      shortage_rules_out(costs, shortage, other)
    }

    fail shortage
  }

  max_excess = allowance / max(costs.size, 1)
  evenest = search(squares_near_price(costs, least, max_excess, evenness_unit)) catch _ {
    panic("the first answer is an assignment of the pairs that are left")
  }

  answer = Priced { ..least, place_of: evenest.place_of }
  if not shows_least(costs, answer, max_excess) {
    panic("the search's prices don't support its answer")
  }

  prove every other: List<Size> {
    if is_allowed(costs, other) {
      total_cost(costs, answer.place_of) <= total_cost(costs, other) + allowance
    }
  } by {
    prices_bound_total(costs, answer, answer.place_of, max_excess)
    prices_bound_total(costs, answer, other, max_excess)
  }

  answer.place_of
}

// The cheapest assignments are just those whose pairs all cost exactly their prices. This keeps
// the pairs that are within `max_excess` of that, and squares their costs in whole units, so that
// large ones count for more.
fn squares_near_price(
  costs: Costs,
  priced: Priced,
  max_excess: Size,
  evenness_unit: Size,
) -> Costs {
  map_pairs(costs, (place, performer, cost) => {
    if cost > priced.price(place, performer) + max_excess { return none }
    some((cost / evenness_unit).pow(2))
  })
}

// Calls `new_cost` with the place, performer and cost of each pair that's allowed. It returns none
// to rule the pair out.
inline fn map_pairs(costs: Costs, new_cost: fn(Size, Size, Int) -> Int?) -> Costs {
  List.filled_by(costs.size, place => List.filled_by(costs.size, performer => {
    new_cost(place, performer, try costs[place][performer])
  }))
}

fn Priced.price(self, place: Int, performer: Int) -> Int {
  @place_prices[place] + @performer_prices[performer]
}

spec fn Priced.exact_price(self, place: Int, performer: Int) -> Int {
  (@place_prices.get(place) else 0) + (@performer_prices.get(performer) else 0)
}

spec fn is_underpriced(costs: [List<Int?>], priced: Priced) -> Bool {
  every place in 0..costs.size {
    every performer in 0..costs.size {
      if cost_of(costs, place, performer) is some(cost) {
        priced.exact_price(place, performer) <= cost
      }
    }
  }
}

spec fn is_near_price(
  costs: [List<Int?>],
  priced: Priced,
  place_of: [Size],
  max_excess: Int,
) -> Bool {
  every performer, place in place_of {
    cost_of(costs, place, performer) is some(cost)
      and cost <= priced.exact_price(place, performer) + max_excess
  }
}

fn shows_least(costs: Costs, priced: Priced, max_excess: Size = 0) -> Bool {
  claim if result { is_allowed(costs, priced.place_of) }
  claim if result {
    is_underpriced(costs, priced) and is_near_price(costs, priced, priced.place_of, max_excess)
  }

  if priced.place_of.size != costs.size or not are_distinct_places(costs.size, priced.place_of) {
    return false
  }

  for performer, place in priced.place_of {
    cost = costs[place][performer] else return false
    if cost > priced.price(place, performer) + max_excess { return false }
  }

  for place, row in costs {
    for performer, cost in row {
      if cost is some(amount) and amount < priced.price(place, performer) { return false }
    }
  }

  true
}

pub spec fn is_shortage(costs: [List<Int?>], shortage: Shortage) -> Bool {
  shortage.performers.size < shortage.places.size
    and shortage.places.all_distinct(place => place)
    and every place in shortage.places {
      place < costs.size and every performer in 0..costs.size {
        if cost_of(costs, place, performer) is not none { shortage.performers.has(performer) }
      }
    }
}

// Whether each place that a shortage leaves out could go to someone else.
pub spec fn is_whole(costs: [List<Int?>], shortage: Shortage) -> Bool {
  every place in 0..costs.size {
    shortage.places.has(place) or any performer in 0..costs.size {
      cost_of(costs, place, performer) is not none and not shortage.performers.has(performer)
    }
  }
}

fn places_only_for(costs: Costs, performers: List<Size>) -> List<Size> {
  claim is_whole(costs, Shortage { places: result, performers })

  var places = List<Size>()
  for place, row in costs {
    if not has_other_taker(row, performers) { places.push(place) }
  }

  places
}

fn has_other_taker(row: [Int?], performers: [Size]) -> Bool {
  claim result == any performer, cost in row { cost is not none and not performers.has(performer) }

  for performer, cost in row {
    if cost is not none and not performers.has(performer) { return true }
  }

  false
}

fn shows_shortage(costs: Costs, shortage: Shortage) -> Bool {
  claim if result { is_shortage(costs, shortage) }

  if shortage.performers.size >= shortage.places.size { return false }
  if not are_distinct_places(costs.size, shortage.places) { return false }
  for place in shortage.places {
    if has_other_taker(costs[place], shortage.performers) { return false }
  }

  true
}

fn are_distinct_places(count: Size, places: [Size]) -> Bool {
  claim if result {
    places.all_distinct(place => place) and every place in places { place < count }
  }

  for at, place in places {
    if place >= count or places[..at].has(place) { return false }
  }

  true
}

// Every assignment pays each price once, so none costs less than their sum.
proof fn prices_bound_total(
  costs: [List<Int?>],
  priced: Priced,
  place_of: [Size],
  max_excess: Int,
) {
  require is_underpriced(costs, priced), is_allowed(costs, place_of)
  claim total_cost(costs, place_of) >= all_prices(priced, costs.size)
  claim if is_near_price(costs, priced, place_of, max_excess) {
    total_cost(costs, place_of) <= all_prices(priced, costs.size) + costs.size * max_excess
  }

  pays_each_price(priced, place_of)
  if is_near_price(costs, priced, place_of, max_excess) {
    sum_le(
      range_list(0, costs.size),
      performer => cost_of(costs, place_of.get(performer) else 0, performer) else 0,
      performer => priced.exact_price(place_of.get(performer) else 0, performer) + max_excess,
    )
  }
}

proof fn pays_each_price(priced: Priced, place_of: [Size]) {
  require is_one_each(place_of.size, place_of)
  claim range_list(0, place_of.size)
      .sum(performer => priced.exact_price(place_of.get(performer) else 0, performer))
    == all_prices(priced, place_of.size)

  everyone = range_list(0, place_of.size)
  places = everyone.map(performer => Int(place_of.get(performer) else 0))
  prove every place in places { 0 <= place < place_of.size and everyone[place] == place }
  same_items_same_sum(places, everyone, place => priced.place_prices.get(place) else 0)
}

spec fn all_prices(priced: Priced, count: Int) -> Int {
  range_list(0, count).sum(place => priced.place_prices.get(place) else 0)
    + range_list(0, count).sum(performer => priced.performer_prices.get(performer) else 0)
}

proof fn same_items_same_sum(some_order: [Int], other_order: [Int], value: fn(Int) -> Int) {
  require some_order.size == other_order.size, some_order.all_distinct(item => item)
  require every item in some_order { other_order.has(item) }
  claim some_order.sum(value) == other_order.sum(value)
  decreases some_order.size

  if some_order.last() is some(last) and other_order.find(last) is some(at) {
    same_items_same_sum(some_order[..some_order.size - 1], other_order.without(at), value)
  }
}

// An assignment would give the short places to different performers, and there aren't enough.
proof fn shortage_rules_out(costs: [List<Int?>], shortage: Shortage, place_of: [Size]) {
  require is_shortage(costs, shortage)
  claim not is_allowed(costs, place_of)

  if is_allowed(costs, place_of) {
    pigeonhole_in_range(place_of, place => place, 0, costs.size)
    pigeonhole(shortage.places, place => place_of.find(place) else 0, shortage.performers)
  }
}
