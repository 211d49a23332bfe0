type SmallCost = Int where 0 <= it <= 9
type SmallCount = Int where 0 <= it <= 5

// Tries every assignment, and returns the least total with the least sum of squares for that total.
fn best_by_trying_all(costs: Costs, taken: List<Int>) -> (Int, Int)? {
  if taken.size == costs.size { return (0, 0) }
  var totals = List<(Int, Int)>()
  for place in 0..costs.size {
    if taken.has(place) { continue }
    cost = costs[place][taken.size] else continue
    (total, squares) = best_by_trying_all(costs, taken + [place]) else continue
    totals.push((total + cost, squares + cost * cost))
  }

  totals.min()
}

test "matches trying every assignment" (count: SmallCount, cells: [SmallCost?; 25]) {
  var rows = List<List<Int?>>()
  for place in 0..count {
    rows.push(
      List.filled_by(count, performer => cells[5 * place + performer].map(cost => Int(cost)))
    )
  }

  best = best_by_trying_all(rows, []) else {
    expect cheapest(rows) fails Shortage { .. }
    return
  }

  place_of = cheapest(rows)
  paid =
    List.filled_by(count, performer => rows[place_of[performer]][performer] else panic("barred"))
  expect place_of.sorted() == List.filled_by(count, place => Size(place))
  expect (paid.sum(), paid.sum(cost => cost * cost)) == best
}

test "the cheapest pair is passed over when the total is less without it" {
  expect cheapest([[1, 2], [2, 9]]) == [1, 0]
}

test "a tie goes to the assignment that shares the cost" {
  expect cheapest([[1, 0], [2, 1]]) == [0, 1]
  expect cheapest([[0, 1], [1, 2]]) == [1, 0]
}

test "a total that's less than the tolerance dearer may be taken if it's more even" {
  expect cheapest([[1001, 0], [2000, 1001]], tolerance: 10, evenness_unit: 10) == [0, 1]
  expect cheapest([[1005, 0], [2000, 1005]], tolerance: 10, evenness_unit: 10) == [1, 0]
}

test "a shortage names the places and who could take them" {
  expect cheapest([[1, 1, 1], [none, 1, none], [none, 1, none]]) fails Shortage {
    places: [1, 2],
    performers: [1],
  }
}

test "the checks reject wrong answers" {
  costs: Costs = [[1, 2], [2, 9]]
  right = Priced { place_of: [1, 0], place_prices: [0, 1], performer_prices: [1, 2] }
  expect shows_least(costs, right)
  expect not shows_least(costs, Priced { ..right, place_of: [0, 1] })
  expect not shows_least(costs, Priced { ..right, place_of: [0, 0] })
  expect not shows_least(costs, Priced { ..right, place_of: [0, 1], place_prices: [0, 7] })
  expect not shows_shortage(costs, Shortage { places: [0, 1], performers: [0] })
}

test "a smaller penalty outweighs any cost, and the cost settles a tie" {
  costs: Costs = [[900, 1], [1, 900]]
  expect by_penalty_then_cost(costs, [[0, 1], [1, 1]]) == [0, 1]
  expect by_penalty_then_cost(costs, [[0, 1], [0, 1]]) == [1, 0]
}

test "after the penalty, nothing is spent on sharing the cost" {
  expect by_penalty_then_cost([[1001, 0], [2000, 1001]], [[1, 1], [1, 1]], evenness_unit: 10)
    == [1, 0]
}

test "among the cheapest, a smaller penalty outweighs sharing the cost" {
  expect by_cost_then_penalty([[1, 0], [2, 1]], [[1, 0], [1, 1]]) == [1, 0]
  expect by_cost_then_penalty([[1, 0], [2, 1]], [[1, 1], [1, 1]]) == [0, 1]
}

test "a smaller penalty is worth less than the tolerance" {
  penalties: Costs = [[0, 1], [1, 0]]
  expect by_cost_then_penalty([[9, 0], [0, 0]], penalties, tolerance: 10, evenness_unit: 10)
    == [0, 1]
  expect by_cost_then_penalty([[5, 0], [0, 5]], penalties, tolerance: 10, evenness_unit: 10)
    == [1, 0]
}

test "swaps that each add less than the tolerance can't reach it together" {
  costs: Costs = [[7, 0, none, none], [0, 0, none, none], [none, none, 4, 0], [none, none, 0, 0]]
  penalties: Costs = [[0, 1, 1, 1], [1, 0, 1, 1], [1, 1, 0, 1], [1, 1, 1, 0]]
  expect by_cost_then_penalty(costs, penalties, tolerance: 12, evenness_unit: 12) == [0, 1, 2, 3]
  expect by_cost_then_penalty(costs, penalties, tolerance: 11, evenness_unit: 11) == [1, 0, 2, 3]
}

test "with too many near ties to try, the whole allowance is still used" {
  // Each of 30 couples can lose their penalties by swapping, which costs 1.
  costs: Costs = List.filled_by(60, place => List.filled_by(60, performer => {
    if place / 2 != performer / 2 {
      none
    } else {
      some(if place > performer { 1 } else { 0 })
    }
  }))

  penalties: Costs = List.filled_by(
    60,
    place => List.filled_by(60, performer => some(if place == performer { 1 } else { 0 })),
  )
  expect totals_of(
    costs,
    penalties,
    by_cost_then_penalty(costs, penalties, tolerance: 16, evenness_unit: 16),
  ) == Totals { cost: 15, penalty: 30, squares: 15 }
}

fn all_orders(count: Size) -> List<List<Size>> {
  places: List<Size> = List.filled_by(count, place => place)
  var orders: List<List<Size>> = [[]]
  for _ in places {
    orders =
      orders.flat_map(order => places.filter(at => not order.has(at)).map(at => order + [at]))
  }

  orders
}

data Totals { cost: Int, penalty: Int, squares: Int }

fn totals_of(costs: Costs, penalties: Costs, place_of: [Size]) -> Totals? {
  var totals = Totals { cost: 0, penalty: 0, squares: 0 }
  for performer, place in place_of {
    cost = try costs[place][performer]
    totals.cost += cost
    totals.penalty += try penalties[place][performer]
    totals.squares += cost * cost
  }

  totals
}

data Pair { cost: SmallCost?, is_penalised: Bool }
type Tolerance = Int where 1 <= it <= 12

test "with penalties, matches trying every assignment" (
  pairs: [[Pair; 5]; 5],
  tolerance: Tolerance,
) {
  evenness_unit = tolerance
  costs: Costs = pairs.map(row => row.map(pair => pair.cost.map(cost => Int(cost))))
  penalties: Costs = pairs.map(row => row.map(pair => some(if pair.is_penalised { 1 } else { 0 })))
  all = all_orders(5).filter_map(order => totals_of(costs, penalties, order))
  best = all.map(each => (each.cost, each.penalty, each.squares)).min() else {
    expect by_cost_then_penalty(costs, penalties) fails Shortage { .. }
    expect by_penalty_then_cost(costs, penalties) fails Shortage { .. }
    return
  }

  exact = totals_of(costs, penalties, by_cost_then_penalty(costs, penalties)) else panic("barred")
  expect (exact.cost, exact.penalty, exact.squares) == best

  near = totals_of(
    costs,
    penalties,
    by_cost_then_penalty(costs, penalties, tolerance, evenness_unit),
  ) else panic("barred")
  expect near.cost < exact.cost + tolerance
  expect all.all(other => other.cost >= exact.cost + tolerance or other.penalty >= near.penalty)

  mildest = totals_of(costs, penalties, by_penalty_then_cost(costs, penalties, evenness_unit))
    else panic("barred")
  expect all.map(each => (each.penalty, each.cost)).min() == (mildest.penalty, mildest.cost)
}

test "trading matches trying every assignment" (pairs: [[Pair; 5]; 5], tolerance: Tolerance) {
  evenness_unit = tolerance
  costs: Costs = pairs.map(row => row.map(pair => some(Int(pair.cost else 0))))
  penalties: Costs = pairs.map(row => row.map(pair => some(if pair.is_penalised { 1 } else { 0 })))
  all = all_orders(5).filter_map(order => totals_of(costs, penalties, order))
  (cost, penalty) = all.map(each => (each.cost, each.penalty)).min() else panic("none is barred")
  max_total = cost + tolerance - 1

  least = checked_search(costs)
  traded = Deal(costs, penalties, trade(costs, penalties, least, tolerance - 1, evenness_unit))
  expect all.filter(each => each.cost <= max_total).map(each => (each.penalty, each.cost)).min()
    == (traded.penalty, traded.cost)

  settled =
    Deal(costs, penalties, small_penalty_within(costs, penalties, least, max_total, evenness_unit))
  expect settled.cost <= max_total and settled.penalty == traded.penalty

  // A very large group has no splits to spend.
  excesses =
    map_pairs(costs, (place, performer, each) => some(each - least.price(place, performer)))
  best = Deal(excesses, penalties, least.place_of)
  var hurried = Trader { penalties, allowance: tolerance - 1, evenness_unit, best, splits_left: 0 }
  hurried.explore(excesses)
  expect add_up(costs, hurried.best.place_of) <= max_total and hurried.best.penalty <= penalty
}

test "trading finds a poor bargain when the good one is too dear" {
  // Moving all three saves 3 for 12, and swapping the first two saves 1 for 9.
  costs: Costs = [[0, 5, 4], [4, 0, none], [none, 4, 0]]
  penalties: Costs = [[1, 1, 0], [0, 1, 1], [1, 0, 1]]
  expect trade(costs, penalties, search(costs), 9, 10) == [1, 0, 2]
}

test "the cost is still shared evenly after trading" {
  (costs, expected): (Costs, List<Size>) =
    each(([[1, 0], [2, 1]], [0, 1]), ([[0, 1], [1, 2]], [1, 0]))
  penalties: Costs = each([[1, 1], [1, 1]], [[0, 0], [1, 1]])
  expect small_penalty_within(costs, penalties, checked_search(costs), 2, 1) == expected
}
