// The terms in which a stage's plan is claimed to be right.
part of plan

spec fn may_stand(groups: [Group], who: Who, performer: Size) -> Bool {
  (if who is :fixed(leader) { performer == leader } else { true })
    and if who is :group(index) {
      groups.get(index) is some(group) and group.members.has(performer)
    } else {
      true
    }
}

// Whether everyone has exactly one place, and it's one that the tutors allow them.
spec fn is_lineup(show: Show, places: [Place], place_of: [Size]) -> Bool {
  places.size == show.performers.size
    and is_one_each(show.performers.size, place_of)
    and every performer, place in place_of {
      places.get(place) is some(found) and may_stand(show.groups, found.who, performer)
    }
}

spec fn spot_of(places: [Place], place_of: [Size], performer: Int) -> Point {
  places.get(place_of.get(performer) else 0)?.at else Point { left: 0, back: 0 }
}

spec fn walking(from: Scene, places: [Place], place_of: [Size]) -> Int {
  range_list(0, place_of.size).sum(
    performer => distance(
      spot_of(from.layout.places, from.place_of, performer),
      spot_of(places, place_of, performer),
    )
  )
}

// Whether no other lineup would save as much as a millimetre in all.
spec fn is_least_walking(show: Show, from: Scene, to: Scene) -> Bool {
  every other: List<Size> {
    if is_lineup(show, to.layout.places, other) {
      walking(from, to.layout.places, to.place_of)
        < walking(from, to.layout.places, other) + nanometres_per_mm
    }
  }
}

// Whether each leader stands where the tutors wrote their name. A row that may fold can't name one.
spec fn leaders_are_unmoved(show: Show, stage: Stage, scene: Scene) -> Bool {
  rows = rows_of(scene.layout, show.items)
  every index, row in rows {
    every position, cell in row.cells {
      if not row.may_fold and cell is some(:fixed(leader)) {
        spot = spot_of(scene.layout.places, scene.place_of, leader)
        is_unmoved(spot, rows, index, position, scene.layout.spacing, stage)
      }
    }
  }
}

// Whether no place is left empty, or taken by someone that it wasn't meant for.
spec fn is_filled(show: Show, scene: Scene) -> Bool {
  every at, place in scene.layout.places {
    scene.place_of.find_where(taken => taken == at) is some(performer)
      and may_stand(show.groups, place.who, performer)
  }
}

// All that's promised of a stage's plan.
pub spec fn is_plan(scenes: [Scene], show: Show, stage: Stage) -> Bool {
  scenes.size == show.items.sum(item => item.formations.size)
    and scenes.map(scene => position_of(scene.layout)) == running_order(show.items)
    and (every scene in scenes { keeps_room(scene.layout, show.items, stage) })
    and (every scene in scenes { follows_rows(scene.layout, show.items, stage) })
    and (every scene in scenes { is_lineup(show, scene.layout.places, scene.place_of) })
    and (every scene in scenes { is_filled(show, scene) })
    and (every scene in scenes { leaders_are_unmoved(show, stage, scene) })
    and every at in 1..scenes.size { is_least_walking(show, scenes[at - 1], scenes[at]) }
}

// Whether these are all of the layout's places for each leader or group that they name.
spec fn are_counted_in_full(counted: [Size], places: [Place]) -> Bool {
  every at in counted {
    every other, place in places {
      if places.get(at)?.who == place.who { counted.has(other) }
    }
  }
}

// Whether there's no lineup, for the reason given: these places outnumber all who may stand in
// them.
spec fn is_unfillable(problem: Unfillable, show: Show) -> Bool {
  Unfillable { layout, shortage } = problem
  (every other: List<Size> { not is_lineup(show, layout.places, other) })
    and shortage.performers.size < shortage.places.size
    and shortage.places.all_distinct(at => at)
    and are_counted_in_full(shortage.places, layout.places)
    and every at in shortage.places {
      layout.places.get(at) is some(place) and every performer in 0..show.performers.size {
        if may_stand(show.groups, place.who, performer) { shortage.performers.has(performer) }
      }
    }
}

proof fn lineup_keeps_rows(show: Show, stage: Stage, scene: Scene) {
  require follows_rows(scene.layout, show.items, stage)
  require is_lineup(show, scene.layout.places, scene.place_of)
  claim is_filled(show, scene) and leaders_are_unmoved(show, stage, scene)

  pigeonhole_in_range(scene.place_of, place => place, 0, scene.place_of.size)

  rows = rows_of(scene.layout, show.items)
  prove every index, row in rows {
    every position, cell in row.cells {
      if not row.may_fold and cell is some(:fixed(leader)) {
        spot = spot_of(scene.layout.places, scene.place_of, leader)
        is_unmoved(spot, rows, index, position, scene.layout.spacing, stage)
      }
    }
  } by {
    plain_row_is_unmoved(scene.layout, show.items, stage, index, position)
  }
}
