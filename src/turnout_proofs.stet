// The lemmas behind the claims about turnouts.
part of turnout

pub proof fn whole_group_is_turnout(
  turnout: Turnout,
  show: Show,
  away: Set<Size>,
  places: [Place],
) {
  require is_whole_group(turnout, show.performers.size)
  require places.size == show.performers.size, away.is_empty()
  claim is_turnout(turnout, show, away, places)
}

// Whether this has each place once, after all those that are fixed or rank above it.
spec fn is_ranking(ranked: [Size], places: [Place]) -> Bool {
  ranked.size == places.size
    and (every at in ranked { at < places.size })
    and (every at, _ in places { ranked.has(at) })
    and every i in 0..ranked.size {
      every j in 0..i {
        (earlier, later) = (places[ranked[j]], places[ranked[i]])
        ranked[j] != ranked[i]
          and (earlier.who is :fixed(_)
            or later.who is not :fixed(_) and ranks_above(earlier.at, later.at))
      }
    }
}

// Whether `takers` has everyone who may stand in each place, in the ranking's order.
spec fn are_takers(
  takers: [List<Size>],
  ranked: [Size],
  turnout: Turnout,
  groups: [Group],
  places: [Place],
) -> Bool {
  takers.size == ranked.size and every turn, at in ranked {
    every performer in turnout.present {
      if places.get(at) is some(place)
          and may_stand(groups, turnout.stand_ins, place.who, performer) {
        takers[turn].has(performer)
      }
    }
  }
}

// A way to fill a hole would have filled it when its turn came in the ranking.
proof fn hole_had_its_turn(
  turnout: Turnout,
  groups: [Group],
  places: [Place],
  ranked: List<Size>,
  takers: [List<Size>],
  is_filled: [Bool],
  empty: Size,
  other: [Size],
) {
  require is_ranking(ranked, places), are_takers(takers, ranked, turnout, groups, places)
  require is_filled_in_order(is_filled, takers)
  require every turn, at in ranked { turnout.filled.has(at) == is_filled[turn] }
  require is_hole(empty, turnout.filled, places)
  claim not fills_hole(other, empty, turnout, groups, places)

  if fills_hole(other, empty, turnout, groups, places) and ranked.find(empty) is some(last) {
    reordered: List<Size> = ranked.map(at => other.get(at) else 0)
    wanted = matching.with_earlier(is_filled, last)
    prove not is_filled[last]
    prove every turn, at in ranked {
      if wanted[turn] { is_wanted(at, empty, turnout.filled, places) }
    }

    prove every turn, at in ranked { reordered[turn] == other[at] }
    prove every turn, at in ranked {
      if wanted[turn] { takers[turn].has(other[at]) }
    }

    prove matching.fills(takers, wanted, reordered)
  }
}
