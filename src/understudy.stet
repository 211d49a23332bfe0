// Chooses who stands in for the leaders who are away, or finds that a stage is short-handed.
import ./matching { first_choices }
import ./show { Formation, Show }

// Who takes each absent leader's fixed place in a formation, in the order of the understudy lines.
pub type StandIns = Map<Size, Size>

// The stand-ins for a whole show on one stage, as `cover[item][formation]`.
pub type Cover = List<List<StandIns>>

// A formation's absent leaders who have understudy lines. They can't all be covered.
pub data Uncovered { item: Size, formation: Size, leaders: List<Size> }

// Every reason that a stage can't do without those who are away.
pub data ShortHanded { is_everyone_away: Bool, uncovered: List<Uncovered> }
  where is_everyone_away or not uncovered.is_empty()

// Whether each is on the list of a leader who's away.
pub spec fn are_understudies(stand_ins: StandIns, show: Show, away: Set<Size>) -> Bool {
  every leader, stand_in in stand_ins {
    away.has(leader) and show.understudies.get(leader) is some(listed) and listed.has(stand_in)
  }
}

pub spec fn has_only_understudies(cover: [List<StandIns>], show: Show, away: Set<Size>) -> Bool {
  every in_item in cover {
    every stand_ins in in_item { are_understudies(stand_ins, show, away) }
  }
}

// This needs no layout, so it can be asked even of a stage that's too small.
pub fn choose_cover(show: Show, away: Set<Size>) -> Cover fails ShortHanded {
  claim if succeeds { has_only_understudies(result, show, away) }

  var cover: Cover = [], uncovered = List<Uncovered>()
  for item in 0..show.items.size {
    var in_item = List<StandIns>()
    for formation in 0..show.items[item].formations.size {
      stand_ins = choose_stand_ins(show, away, item, formation) catch problem {
        uncovered.push(problem)
        continue
      }

      in_item.push(stand_ins)
    }

    cover.push(in_item)
  }

  is_everyone_away = away.size == show.performers.size
  if is_everyone_away or not uncovered.is_empty() {
    fail ShortHanded { is_everyone_away, uncovered }
  }

  cover
}

fn choose_stand_ins(show: Show, away: Set<Size>, item: Size, formation: Size) -> StandIns
    fails Uncovered {
  claim if succeeds { are_understudies(result, show, away) }

  fixed = leaders_of(show, show.items[item].formations[formation])
  leaders = show.understudies.keys().filter(leader => away.has(leader) and fixed.has(leader))
  takers = leaders.map(
    leader => show.understudies[leader].filter(each => not away.has(each) and not fixed.has(each))
  )
  chosen = first_choices(takers, show.performers.size)
    else fail Uncovered { item, formation, leaders }

  var stand_ins: StandIns = Map()
  for at, leader in leaders { stand_ins[leader] = chosen[at] }
  stand_ins
}

// Everyone who has a fixed place or a solo.
fn leaders_of(show: Show, formation: Formation) -> Set<Size> {
  var leaders = Set<Size>()
  for row in formation.rows {
    for cell in row.cells {
      if cell is some(who) and show.owner(who) is some(leader) { _ = leaders.add(leader) }
    }
  }

  leaders
}
