// Who takes part in a formation, and which of its places they fill.
import ./layout { Place }
import ./matching { fill_in_order }
import ./show { Group, Show, Who }
import ./understudy { StandIns }

part turnout_rules

// `present` has performers in their listed order, and `filled` has positions in the formation's
// places, also in order.
pub data Turnout { present: List<Size>, stand_ins: StandIns = Map(), filled: List<Size> }

pub fn Turnout.whole_group(count: Size) -> Turnout {
  claim is_whole_group(result, count)

  Turnout { present: positions(count), filled: positions(count) }
}

// Those who aren't away, in the highest-ranked places that they can fill.
pub fn Turnout.around(
  show: Show,
  away: Set<Size>,
  stand_ins: StandIns,
  places: [Place],
) -> Turnout {
  present = positions(show.performers.size).filter(performer => not away.has(performer))
  Turnout { present, stand_ins, filled: places_to_fill(show, present, stand_ins, places) }
}

fn places_to_fill(show: Show, present: [Size], stand_ins: StandIns, places: [Place]) -> List<Size> {
  ranked = positions(places.size).sorted_by(at => rank(places[at]))
  takers = ranked.map(
    at => present.filter(performer => admits(show.groups, stand_ins, places[at].who, performer))
  )
  is_filled = fill_in_order(takers, show.performers.size)
  positions(places.size).filter(at => is_filled[ranked.find(at) else panic("each place is ranked")])
}

// Fixed places come first, and the rest leave their holes at the back and the ends.
fn rank(place: Place) -> (Bool, Int, Int, Int) {
  (place.who is not :fixed(_), place.at.back, place.at.left.abs(), place.at.left)
}

fn positions(count: Size) -> List<Size> { List.filled_by(count, at => at) }

pub fn admits(groups: [Group], stand_ins: StandIns, who: Who, performer: Size) -> Bool {
  match who {
    :anyone => true
    :group(index) => groups[index].members.has(performer)
    :fixed(leader) => performer == (stand_ins.get(leader) else leader)
  }
}
