// A shortage is the evidence that there's no assignment. This checks it, and proves that the check
// is enough.
part of assignment

fn places_only_for(costs: Costs, performers: List<Size>) -> List<Size> {
  claim is_whole(costs, Shortage { places: result, performers })

  var places = List<Size>()
  for place, row in costs {
    if not has_other_taker(row, performers) { places.push(place) }
  }

  places
}

fn has_other_taker(row: [Int?], performers: [Size]) -> Bool {
  claim result == any performer, cost in row { cost is not none and not performers.has(performer) }

  for performer, cost in row {
    if cost is not none and not performers.has(performer) { return true }
  }

  false
}

fn shows_shortage(costs: Costs, shortage: Shortage) -> Bool {
  claim if result { is_shortage(costs, shortage) }

  if shortage.performers.size >= shortage.places.size { return false }
  if not are_distinct_places(costs.size, shortage.places) { return false }
  for place in shortage.places {
    if has_other_taker(costs[place], shortage.performers) { return false }
  }

  true
}

// An assignment would give the short places to different performers, and there aren't enough.
proof fn shortage_rules_out(costs: [List<Int?>], shortage: Shortage, place_of: [Size]) {
  require is_shortage(costs, shortage)
  claim not is_allowed(costs, place_of)

  if is_allowed(costs, place_of) {
    pigeonhole_in_range(place_of, place => place, 0, costs.size)
    pigeonhole(shortage.places, place => place_of.find(place) else 0, shortage.performers)
  }
}
