// Assignments that are judged by a second total too. `penalties` has an amount for every pair that
// `costs` allows.
part of assignment

// Of the assignments with the least total penalty, returns one with the least total cost.
pub fn by_penalty_then_cost(costs: Costs, penalties: Costs, grain: Size = 1) -> List<Size> {
  cheapest_within(least_penalised(costs, penalties), 0, grain)
}

// Rules out pairs, so that the assignments that are left are just those with the least penalty.
fn least_penalised(costs: Costs, penalties: Costs) -> Costs {
  ranking: Costs = List.filled_by(costs.size, place => List.filled_by(costs.size, performer => {
    if costs[place][performer] is none { return none }
    some(penalties[place][performer] else panic("a pair that's allowed has a penalty"))
  }))

  near_price(costs, ranking, search(ranking), 0)
}

// Keeps the costs of the pairs that `ranking` puts within `slack` of their prices.
fn near_price(costs: Costs, ranking: Costs, priced: Priced, slack: Size) -> Costs {
  List.filled_by(costs.size, place => List.filled_by(costs.size, performer => {
    rank = try ranking[place][performer]
    if rank > priced.price(place, performer) + slack { return none }
    costs[place][performer]
  }))
}
