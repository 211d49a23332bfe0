// Chooses who stands in for the leaders who are away.
import ./matching { first_choices }
import ./show { Formation, Show }

// Who takes each absent leader's fixed place in a formation, in the order of the understudy lines.
pub type StandIns = Map<Size, Size>

// A formation's absent leaders who have understudy lines. They can't all be covered.
pub data Uncovered { leaders: List<Size> }

// Whether each is on the list of a leader who's away.
pub spec fn are_understudies(stand_ins: StandIns, show: Show, away: Set<Size>) -> Bool {
  every leader, stand_in in stand_ins {
    away.has(leader) and show.understudies.get(leader) is some(listed) and listed.has(stand_in)
  }
}

pub fn choose_stand_ins(show: Show, away: Set<Size>, formation: Formation) -> StandIns
    fails Uncovered {
  claim if succeeds { are_understudies(result, show, away) }

  fixed = leaders_of(show, formation)
  leaders = show.understudies.keys().filter(leader => away.has(leader) and fixed.has(leader))
  takers = leaders.map(
    leader => show.understudies[leader].filter(each => not away.has(each) and not fixed.has(each))
  )
  chosen = first_choices(takers, show.performers.size) else fail Uncovered { leaders }

  var stand_ins: StandIns = Map()
  for at, leader in leaders { stand_ins[leader] = chosen[at] }
  stand_ins
}

// Everyone who has a fixed place or a solo.
fn leaders_of(show: Show, formation: Formation) -> Set<Size> {
  var leaders = Set<Size>()
  for row in formation.rows {
    for cell in row.cells {
      if cell is some(who) and show.owner(who) is some(leader) { _ = leaders.add(leader) }
    }
  }

  leaders
}
