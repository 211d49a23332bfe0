// The terms in which an assignment, or a shortage, is claimed to be right.
part of assignment

// Whether each of `count` performers has one of `count` places, and no two have the same.
pub spec fn is_one_each(count: Int, place_of: [Size]) -> Bool {
  place_of.size == count
    and (every place in place_of { place < count })
    and place_of.all_distinct(place => place)
}

pub spec fn cost_of(costs: [List<Int?>], place: Int, performer: Int) -> Int? {
  try (try costs.get(place)).get(performer)
}

pub spec fn is_allowed(costs: [List<Int?>], place_of: [Size]) -> Bool {
  is_one_each(costs.size, place_of)
    and every performer, place in place_of { cost_of(costs, place, performer) is not none }
}

pub spec fn total_cost(costs: [List<Int?>], place_of: [Size]) -> Int {
  range_list(0, place_of.size)
    .sum(performer => cost_of(costs, place_of.get(performer) else 0, performer) else 0)
}

// Whether an assignment is less than `tolerance` dearer than the cheapest.
pub spec fn is_near_cheapest(costs: [List<Int?>], place_of: [Size], tolerance: Int) -> Bool {
  is_allowed(costs, place_of) and every other: List<Size> {
    if is_allowed(costs, other) {
      total_cost(costs, place_of) < total_cost(costs, other) + tolerance
    }
  }
}

spec fn has_least_penalty(costs: [List<Int?>], penalties: [List<Int?>], place_of: [Size]) -> Bool {
  is_allowed(costs, place_of) and every other: List<Size> {
    if is_allowed(costs, other) {
      total_cost(penalties, place_of) <= total_cost(penalties, other)
    }
  }
}

// Whether `fewer` only rules out some of the assignments, and leaves the others' totals alone.
spec fn is_narrowed(fewer: [List<Int?>], costs: [List<Int?>]) -> Bool {
  every other: List<Size> {
    if is_allowed(fewer, other) {
      is_allowed(costs, other) and total_cost(fewer, other) == total_cost(costs, other)
    }
  }
}

pub spec fn is_shortage(costs: [List<Int?>], shortage: Shortage) -> Bool {
  shortage.performers.size < shortage.places.size
    and shortage.places.all_distinct(place => place)
    and every place in shortage.places {
      place < costs.size and every performer in 0..costs.size {
        if cost_of(costs, place, performer) is not none { shortage.performers.has(performer) }
      }
    }
}

// Whether each place that a shortage leaves out could go to someone else.
pub spec fn is_whole(costs: [List<Int?>], shortage: Shortage) -> Bool {
  every place in 0..costs.size {
    shortage.places.has(place) or any performer in 0..costs.size {
      cost_of(costs, place, performer) is not none and not shortage.performers.has(performer)
    }
  }
}
