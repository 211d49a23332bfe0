// Assignments that are judged by a second total too. `penalties` has an amount for every pair that
// `costs` allows.
part of assignment

// Of the assignments with the least total penalty, returns one with the least total cost.
pub fn by_penalty_then_cost(costs: Costs, penalties: Costs, grain: Size = 1) -> List<Size> {
  cheapest_within(least_penalised(costs, penalties), 0, grain)
}

// Of the assignments that are less than a grain dearer than the cheapest, returns one with the
// least total penalty, and then shares the cost evenly.
//
// Swaps that each add less than a grain may add more together. No quick way is known to choose the
// best of them, so then the allowance is halved until those that are left fit within it.
pub fn by_cost_then_penalty(costs: Costs, penalties: Costs, grain: Size = 1) -> List<Size> {
  require grain > 0

  least = search(costs)
  var allowance: Size = grain - 1
  loop {
    choices = least_penalised(near_price(costs, costs, least, allowance), penalties)
    extra = add_up(costs, search(choices).place_of) - add_up(costs, least.place_of)
    if extra <= allowance { return cheapest_within(choices, allowance - extra, grain) }
    allowance /= 2
  }
}

fn add_up(costs: Costs, place_of: [Size]) -> Int {
  var total = 0
  for performer, place in place_of {
    total += costs[place][performer] else panic("the search only takes pairs that are allowed")
  }

  total
}

// Rules out pairs, so that the assignments that are left are just those with the least penalty.
fn least_penalised(costs: Costs, penalties: Costs) -> Costs {
  ranking: Costs = List.filled_by(costs.size, place => List.filled_by(costs.size, performer => {
    if costs[place][performer] is none { return none }
    some(penalties[place][performer] else panic("a pair that's allowed has a penalty"))
  }))

  near_price(costs, ranking, search(ranking), 0)
}

// Keeps the costs of the pairs that `ranking` puts within `slack` of their prices.
fn near_price(costs: Costs, ranking: Costs, priced: Priced, slack: Size) -> Costs {
  List.filled_by(costs.size, place => List.filled_by(costs.size, performer => {
    rank = try ranking[place][performer]
    if rank > priced.price(place, performer) + slack { return none }
    costs[place][performer]
  }))
}
