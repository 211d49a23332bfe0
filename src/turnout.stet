// Who takes part in a formation, and which of its places they fill.
import ./layout { Place }
import ./show { Group, Who }

part turnout_rules

// `present` has performers in their listed order, and `filled` has positions in the formation's
// places, also in order.
pub data Turnout { present: List<Size>, filled: List<Size> }

pub fn Turnout.whole_group(count: Size) -> Turnout {
  claim is_whole_group(result, count)

  all = List.filled_by(count, at => Size(at))
  Turnout { present: all, filled: all }
}

pub fn admits(groups: [Group], who: Who, performer: Size) -> Bool {
  match who {
    :anyone => true
    :group(index) => groups[index].members.has(performer)
    :fixed(leader) => performer == leader
  }
}
