// Who takes part in a formation, and which of its places they fill.
import ./layout { Place }
import ./length { Point }
import ./matching { fill_in_order, is_filled_in_order }
import ./show { Group, Show, Who }
import ./understudy { StandIns, are_understudies }

part turnout_rules, turnout_proofs

// `present` has performers in their listed order, and `filled` has positions in the formation's
// places, also in order.
pub data Turnout { present: List<Size>, stand_ins: StandIns = Map(), filled: List<Size> }

pub fn Turnout.whole_group(count: Size) -> Turnout {
  claim is_whole_group(result, count)

  Turnout { present: positions(count), filled: positions(count) }
}

// Those who aren't away, in the highest-ranked places that they can fill.
pub fn Turnout.around(
  show: Show,
  away: Set<Size>,
  stand_ins: StandIns,
  places: [Place],
) -> Turnout {
  proved require are_understudies(stand_ins, show, away)
  claim is_turnout(result, show, away, places)

  present = positions(show.performers.size).filter(performer => not away.has(performer))
  turnout = fill_places(show, present, stand_ins, places)
  for at, place in places {
    :fixed(leader) = place.who else continue
    is_vacant = away.has(leader) and not show.understudies.has(leader)
    if turnout.filled.has(at) == is_vacant {
      panic("a fixed place goes to its owner or their understudy")
    }
  }

  turnout
}

fn fill_places(show: Show, present: [Size], stand_ins: StandIns, places: [Place]) -> Turnout {
  claim result.present == present and identical(result.stand_ins, stand_ins)
  claim are_positions(result.filled, places.size)
  claim has_no_needless_hole(result, show.groups, places)

  ranked = ranking(places)
  takers = ranked.map(
    at => present.filter(performer => admits(show.groups, stand_ins, places[at].who, performer))
  )
  is_filled = fill_in_order(takers, show.performers.size)
  filled = positions(places.size).filter(at => ranked.find(at) is some(turn) and is_filled[turn])
  turnout = Turnout { present, stand_ins, filled }
  prove every empty in 0..places.size {
    every other: List<Size> {
      if is_hole(empty, turnout.filled, places) {
        not fills_hole(other, empty, turnout, show.groups, places)
      }
    }
  } by {
    hole_had_its_turn(turnout, show.groups, places, ranked, takers, is_filled, empty, other)
  }

  turnout
}

// Fixed places come first, and the rest leave their holes at the back and the ends.
fn ranking(places: [Place]) -> List<Size> {
  claim is_ranking(result, places)

  positions(places.size).sorted_by(position => {
    Place { at, who } = places[position]
    (who is not :fixed(_), at.back, at.left.abs(), at.left)
  })
}

fn positions(count: Size) -> List<Size> { List.filled_by(count, at => at) }

pub fn admits(groups: [Group], stand_ins: StandIns, who: Who, performer: Size) -> Bool {
  match who {
    :anyone => true
    :group(index) => groups[index].members.has(performer)
    :fixed(leader) => performer == (stand_ins.get(leader) else leader)
  }
}
