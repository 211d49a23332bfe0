// The ways to read and narrow a table of costs that the searches share.
part of assignment

fn amount(costs: Costs, place: Size, performer: Size) -> Int {
  costs[place][performer] else panic("a pair that's allowed has a cost and a penalty")
}

fn add_up(costs: Costs, place_of: [Size]) -> Int {
  claim result == total_cost(costs, place_of)

  var total = 0
  for performer, place in place_of { total += amount(costs, place, performer) }
  total
}

fn drawbacks(
  costs: Costs,
  penalties: Costs,
  evenness_unit: Size,
  place_of: [Size],
) -> (Int, Int, Int) {
  var squares = 0
  for performer, place in place_of {
    squares += (amount(costs, place, performer) / evenness_unit).pow(2)
  }

  (add_up(penalties, place_of), squares, add_up(costs, place_of))
}

fn first_to_gain(penalties: Costs, from: [Size], to: [Size]) -> Size {
  for performer in 0..from.size {
    if amount(penalties, to[performer], performer) < amount(penalties, from[performer], performer) {
      return performer
    }
  }

  panic("an assignment is only wanted over the cheapest for its smaller penalty")
}

// Calls `new_cost` with the place, performer and cost of each pair that's allowed. It returns none
// to rule the pair out.
inline fn map_pairs(costs: Costs, new_cost: fn(Size, Size, Int) -> Int?) -> Costs {
  List.filled_by(costs.size, place => List.filled_by(costs.size, performer => {
    new_cost(place, performer, try costs[place][performer])
  }))
}

// Keeps just the assignments that put a performer in a place, or just those that don't.
fn with_pair(costs: Costs, place: Size, performer: Size, is_used: Bool) -> Costs {
  require performer < costs.size
  claim is_narrowed(result, costs)
  claim every other: List<Size> {
    if is_allowed(costs, other) and (other[performer] == place) == is_used {
      is_allowed(result, other)
    }
  }

  map_pairs(costs, (at, who, cost) => {
    if who == performer and (at == place) != is_used { none } else { some(cost) }
  })
}
