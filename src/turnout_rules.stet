// The terms in which a turnout is claimed to be right.
part of turnout

pub spec fn may_stand(groups: [Group], stand_ins: StandIns, who: Who, performer: Size) -> Bool {
  (if who is :fixed(leader) { performer == (stand_ins.get(leader) else leader) } else { true })
    and if who is :group(index) {
      groups.get(index) is some(group) and group.members.has(performer)
    } else {
      true
    }
}

pub spec fn filled_place(places: [Place], turnout: Turnout, at: Int) -> Place? {
  places.get(try turnout.filled.get(at))
}

pub spec fn is_whole_group(turnout: Turnout, count: Int) -> Bool {
  turnout.present.size == count
    and turnout.stand_ins.is_empty()
    and turnout.filled == turnout.present
    and every at, performer in turnout.present { performer == at }
}
