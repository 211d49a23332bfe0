// The terms in which a turnout is claimed to be right.
part of turnout

pub spec fn may_stand(groups: [Group], stand_ins: StandIns, who: Who, performer: Size) -> Bool {
  (if who is :fixed(leader) { performer == (stand_ins.get(leader) else leader) } else { true })
    and if who is :group(index) {
      groups.get(index) is some(group) and group.members.has(performer)
    } else {
      true
    }
}

pub spec fn filled_place(places: [Place], turnout: Turnout, at: Int) -> Place? {
  places.get(try turnout.filled.get(at))
}

pub spec fn is_whole_group(turnout: Turnout, count: Int) -> Bool {
  turnout.present.size == count
    and turnout.stand_ins.is_empty()
    and turnout.filled == turnout.present
    and every at, performer in turnout.present { performer == at }
}

spec fn are_positions(some_of: [Size], count: Int) -> Bool {
  every at, position in some_of {
    position < count and every earlier in 0..at { some_of[earlier] < position }
  }
}

spec fn are_present(present: [Size], count: Int, away: Set<Size>) -> Bool {
  are_positions(present, count) and every performer: Size {
    if performer < count { present.has(performer) != away.has(performer) }
  }
}

// Whether a fixed place is empty just when its owner is away and has no understudy line.
spec fn keeps_fixed_places(filled: [Size], show: Show, away: Set<Size>, places: [Place]) -> Bool {
  every at, place in places {
    if place.who is :fixed(leader) {
      filled.has(at) == (not away.has(leader) or show.understudies.has(leader))
    }
  }
}

// Nearer the front, or else nearer the centre line, or else on the audience's left. There are no
// ties in a layout, since no two of its places share a spot.
spec fn ranks_above(a: Point, b: Point) -> Bool {
  if a.back != b.back { return a.back < b.back }
  if a.left.abs() != b.left.abs() { return a.left.abs() < b.left.abs() }
  a.left <= b.left
}

// Whether `at` is the empty place, or a filled one that's fixed or ranks above it.
spec fn is_wanted(at: Int, empty: Int, filled: [Size], places: [Place]) -> Bool {
  (some(place), some(hole)) = (places.get(at), places.get(empty)) else return false
  at == empty or filled.has(at) and (place.who is :fixed(_) or ranks_above(place.at, hole.at))
}

// Whether `performer_at` fills an empty place from those present, without emptying a fixed or
// higher-ranked one, or breaking a grouping.
spec fn fills_hole(
  performer_at: [Size],
  empty: Int,
  turnout: Turnout,
  groups: [Group],
  places: [Place],
) -> Bool {
  performer_at.size == places.size and every at, performer in performer_at {
    if is_wanted(at, empty, turnout.filled, places) {
      turnout.present.has(performer)
        and may_stand(groups, turnout.stand_ins, places[at].who, performer)
        and every other in 0..places.size {
          if other != at and is_wanted(other, empty, turnout.filled, places) {
            performer_at[other] != performer
          }
        }
    }
  }
}

spec fn is_hole(at: Int, filled: [Size], places: [Place]) -> Bool {
  places.get(at) is some(place) and place.who is not :fixed(_) and not filled.has(at)
}

spec fn has_no_needless_hole(turnout: Turnout, groups: [Group], places: [Place]) -> Bool {
  every empty in 0..places.size {
    every other: List<Size> {
      if is_hole(empty, turnout.filled, places) {
        not fills_hole(other, empty, turnout, groups, places)
      }
    }
  }
}

// All that's promised of who takes part in a formation, and which of its places are filled.
pub spec fn is_turnout(turnout: Turnout, show: Show, away: Set<Size>, places: [Place]) -> Bool {
  are_present(turnout.present, show.performers.size, away)
    and are_understudies(turnout.stand_ins, show, away)
    and are_positions(turnout.filled, places.size)
    and keeps_fixed_places(turnout.filled, show, away, places)
    and has_no_needless_hole(turnout, show.groups, places)
}
