// Matches performers to places where the order matters, and not the cost.
//
// `takers[place]` lists the performers who may stand there, each less than `performer_count`.

data Matching { place_of: List<Size?> }

// Whether `performer_at` gives each of the wanted places to a different one of its takers.
pub spec fn fills(takers: [List<Size>], is_wanted: [Bool], performer_at: [Size]) -> Bool {
  performer_at.size == takers.size
    and is_wanted.size == takers.size
    and every place, performer in performer_at {
      if is_wanted[place] {
        takers[place].has(performer) and every earlier in 0..place {
          not is_wanted[earlier] or performer_at[earlier] != performer
        }
      }
    }
}

// A place, and those before it that are filled.
pub spec fn with_earlier(is_filled: [Bool], last: Int) -> [Bool] {
  range_list(0, is_filled.size)
    .map(place => place == last or place < last and is_filled.get(place) == true)
}

// Whether no empty place could be filled along with the filled ones before it.
pub spec fn is_filled_in_order(is_filled: [Bool], takers: [List<Size>]) -> Bool {
  is_filled.size == takers.size and every place in 0..takers.size {
    every other: List<Size> {
      is_filled[place] or not fills(takers, with_earlier(is_filled, place), other)
    }
  }
}

// Goes through the places in order, and fills each that can be filled along with those already
// chosen. Returns whether each was.
pub fn fill_in_order(takers: [List<Size>], performer_count: Size) -> List<Bool> {
  claim is_filled_in_order(result, takers)

  var matching = Matching { place_of: List.filled(performer_count, none) }
  var is_filled = List<Bool>()

  // The first place that each performer couldn't be freed for. They can't be for a later one
  // either.
  var stuck_from = List.filled(performer_count, Size(takers.size))
  for place in 0..takers.size {
    var is_tried = stuck_from.map(first => first < place)
    is_filled.push(matching.fill(takers, place, edit is_tried))
    if is_filled[place] { continue }
    for performer, was_tried in is_tried {
      if was_tried { stuck_from[performer] = min(stuck_from[performer], place) }
    }
  }

  if not shows_stuck(takers, is_filled, matching.place_of, stuck_from) {
    panic("a place was left empty without a reason")
  }

  prove every place in 0..takers.size {
    every other: List<Size> {
      is_filled[place] or not fills(takers, with_earlier(is_filled, place), other)
    }
  } by {
    stuck_rules_out(takers, is_filled, matching.place_of, stuck_from, place, other)
  }

  is_filled
}

// Each place in turn gets the first of its takers that still lets all the later places be filled.
// Returns the performer for each, or none if they can't all be filled.
pub fn first_choices(takers: [List<Size>], performer_count: Size) -> List<Size>? {
  claim if result is some(chosen) {
    chosen.size == takers.size and every place, performer in chosen { takers[place].has(performer) }
  }

  var matching = Matching { place_of: List.filled(performer_count, none) }
  for place in 0..takers.size {
    var is_tried = List.filled(performer_count, false)
    if not matching.fill(takers, place, edit is_tried) { return none }
  }

  // Each place chooses again while all the others stay filled, and earlier choices stand.
  for place in 0..takers.size {
    matching.place_of[matching.performer_at(takers, place)] = none
    var is_tried = matching.place_of.map(held => held is some(other) and other < place)
    if not matching.fill_by_preference(takers, place, edit is_tried) {
      panic("whoever had the place can take it back")
    }
  }

  List.filled_by(takers.size, place => matching.performer_at(takers, place))
}

fn Matching.performer_at(self, takers: [List<Size>], place: Size) -> Size {
  takers[place].first_where(performer => @place_of[performer] == place)
    else panic("the place is filled")
}

// Gives a place to any of its takers, moving others if it has to. Returns false if it can't.
fn Matching.fill(edit self, takers: [List<Size>], place: Size, edit is_tried: List<Bool>) -> Bool {
  free = takers[place].first_where(performer => @place_of[performer] is none)
    else return @fill_by_preference(takers, place, edit is_tried)
  @place_of[free] = place
  true
}

// Gives a place to the first of its takers who's free, or whose own place can go to someone else.
// Those who've been tried aren't moved.
fn Matching.fill_by_preference(
  edit self,
  takers: [List<Size>],
  place: Size,
  edit is_tried: List<Bool>,
) -> Bool {
  for performer in takers[place] {
    if is_tried[performer] { continue }
    is_tried[performer] = true
    held = @place_of[performer]
    if held is some(other) and not @fill(takers, other, edit is_tried) { continue }
    @place_of[performer] = place
    return true
  }

  false
}

spec fn are_stuck(performers: [Size], stuck_from: [Size], place: Int) -> Bool {
  every performer in performers { stuck_from.get(performer) is some(first) and first <= place }
}

// Whether all who may take an empty place are stuck by then: each has an earlier place of their
// own, which only those who are stuck may take.
spec fn explains_empties(
  takers: [List<Size>],
  is_filled: [Bool],
  place_of: [Size?],
  stuck_from: [Size],
) -> Bool {
  is_filled.size == takers.size
    and place_of.size == stuck_from.size
    and (every place, performers in takers {
      is_filled[place] or are_stuck(performers, stuck_from, place)
    })
    and every performer, first in stuck_from {
      first >= takers.size
        or place_of[performer] is some(place)
          and place < first
          and is_filled[place]
          and not place_of[..performer].has(place_of[performer])
          and are_stuck(takers[place], stuck_from, first)
    }
}

fn shows_stuck(
  takers: [List<Size>],
  is_filled: [Bool],
  place_of: [Size?],
  stuck_from: [Size],
) -> Bool {
  claim if result { explains_empties(takers, is_filled, place_of, stuck_from) }

  if is_filled.size != takers.size or place_of.size != stuck_from.size { return false }
  for place, performers in takers {
    if not is_filled[place] and performers.any(taker => stuck_from[taker] > place) { return false }
  }

  for performer, first in stuck_from {
    if first >= takers.size { continue }
    place = place_of[performer] else return false
    if place >= first or not is_filled[place] or place_of[..performer].has(some(place)) {
      return false
    }

    if takers[place].any(taker => stuck_from[taker] > first) { return false }
  }

  true
}

// The places of those who are stuck need every one of them, which leaves nobody for the empty one.
proof fn stuck_rules_out(
  takers: [List<Size>],
  is_filled: [Bool],
  place_of: [Size?],
  stuck_from: [Size],
  empty: Int,
  other: [Size],
) {
  require explains_empties(takers, is_filled, place_of, stuck_from), 0 <= empty < takers.size
  claim is_filled[empty] or not fills(takers, with_earlier(is_filled, empty), other)

  if not is_filled[empty] and fills(takers, with_earlier(is_filled, empty), other) {
    stuck = range_list(0, stuck_from.size)
      .filter(performer => (stuck_from.get(performer) else 0) <= empty)
    prove every performer, first in stuck_from { stuck.has(performer) == (first <= empty) }
    prove with_earlier(is_filled, empty)[empty]
    prove takers[empty].has(other[empty])
    prove every performer in stuck { stuck_from.get(performer) is some(first) and first <= empty }
    prove every performer in stuck {
      place_of[performer] is some(place)
        and place < empty
        and with_earlier(is_filled, empty)[place]
        and takers[place].has(other[place])
    }

    // Whoever replaces someone who's stuck is stuck too.
    prove every performer in stuck {
      stuck_from.get(replacement(place_of, other, performer)) is some(first) and first <= empty
    }

    pigeonhole(stuck, performer => replacement(place_of, other, performer), stuck)
  }
}

// Whom `other` puts in a performer's place.
spec fn replacement(place_of: [Size?], other: [Size], performer: Int) -> Int {
  if place_of.get(performer) is some(some(place)) { other.get(place) else 0 } else { 0 }
}
