// The terms in which a stage's plan is claimed to be right. A `person` is a position in a turnout's
// `present`, and their `place` is one in its `filled`.
part of plan

spec fn may_take(show: Show, places: [Place], turnout: Turnout, person: Int, place: Int) -> Bool {
  turnout.present.get(person) is some(performer)
    and filled_place(places, turnout, place) is some(found)
    and may_stand(show.groups, turnout.stand_ins, found.who, performer)
}

// Whether everyone present has exactly one filled place, and it's one that the tutors allow them.
spec fn is_lineup(show: Show, places: [Place], turnout: Turnout, place_of: [Size]) -> Bool {
  places.size == show.performers.size
    and turnout.filled.size == turnout.present.size
    and is_one_each(turnout.present.size, place_of)
    and every person, place in place_of { may_take(show, places, turnout, person, place) }
}

spec fn is_scene_of(scene: Scene, show: Show, layout: Layout, turnout: Turnout) -> Bool {
  scene.layout == layout
    and identical(scene.turnout, turnout)
    and is_lineup(show, layout.places, turnout, scene.place_of)
}

spec fn is_whole_group_scene(scene: Scene, show: Show, layout: Layout) -> Bool {
  is_whole_group(scene.turnout, show.performers.size)
    and is_scene_of(scene, show, layout, scene.turnout)
}

spec fn spot_of(places: [Place], turnout: Turnout, place: Int) -> Point {
  filled_place(places, turnout, place)?.at else Point { left: 0, back: 0 }
}

spec fn spot_in(scene: Scene, person: Int) -> Point {
  spot_of(scene.layout.places, scene.turnout, scene.place_of.get(person) else 0)
}

spec fn walking(from: Scene, places: [Place], turnout: Turnout, place_of: [Size]) -> Int {
  range_list(0, place_of.size).sum(
    person => distance(spot_in(from, person), spot_of(places, turnout, place_of.get(person) else 0))
  )
}

// The same, from a list of where each person starts.
spec fn walking_from(starts: [Point], places: [Place], turnout: Turnout, place_of: [Size]) -> Int {
  range_list(0, place_of.size).sum(
    person => distance(
      starts.get(person) else Point { left: 0, back: 0 },
      spot_of(places, turnout, place_of.get(person) else 0),
    )
  )
}

// Whether no other lineup of the same people and places would save as much as a millimetre in all.
spec fn is_least_walking(show: Show, from: Scene, to: Scene) -> Bool {
  every other: List<Size> {
    if is_lineup(show, to.layout.places, to.turnout, other) {
      walking(from, to.layout.places, to.turnout, to.place_of)
        < walking(from, to.layout.places, to.turnout, other) + nanometres_per_mm
    }
  }
}

// Whether each leader stands where the tutors wrote their name. A row that may fold can't name one.
spec fn leaders_are_unmoved(show: Show, stage: Stage, scene: Scene) -> Bool {
  rows = rows_of(scene.layout, show.items)
  every index, row in rows {
    every position, cell in row.cells {
      if not row.may_fold and cell is some(:fixed(leader)) {
        spot = spot_in(scene, leader)
        is_unmoved(spot, rows, index, position, scene.layout.spacing, stage)
      }
    }
  }
}

// Whether no place is left empty, or taken by someone that it wasn't meant for.
spec fn is_filled(show: Show, scene: Scene) -> Bool {
  every at, place in scene.layout.places {
    scene.place_of.find_where(taken => taken == at) is some(performer)
      and may_stand(show.groups, scene.turnout.stand_ins, place.who, performer)
  }
}

// All that's promised of the whole group's plan for a stage.
pub spec fn is_plan(scenes: [Scene], show: Show, stage: Stage) -> Bool {
  scenes.size == show.items.sum(item => item.formations.size)
    and scenes.map(scene => position_of(scene.layout)) == running_order(show.items)
    and (every scene in scenes { keeps_room(scene.layout, show.items, stage) })
    and (every scene in scenes { follows_rows(scene.layout, show.items, stage) })
    and (every scene in scenes {
      is_lineup(show, scene.layout.places, scene.turnout, scene.place_of)
    })
    and (every scene in scenes { is_whole_group(scene.turnout, show.performers.size) })
    and (every scene in scenes { is_filled(show, scene) })
    and (every scene in scenes { leaders_are_unmoved(show, stage, scene) })
    and every at in 1..scenes.size { is_least_walking(show, scenes[at - 1], scenes[at]) }
}

// Whether a fixed place only goes to its owner or, when they're away, to one of their understudies.
spec fn honours_leaders(scene: Scene, show: Show, away: Set<Size>) -> Bool {
  every person, place in scene.place_of {
    if filled_place(scene.layout.places, scene.turnout, place)?.who is some(:fixed(leader)) {
      scene.turnout.present.get(person) is some(performer)
        and (performer == leader
          or away.has(leader)
            and show.understudies.get(leader) is some(listed)
            and listed.has(performer))
    }
  }
}

spec fn is_scene_around(scene: Scene, show: Show, away: Set<Size>) -> Bool {
  is_turnout(scene.turnout, show, away, scene.layout.places)
    and is_lineup(show, scene.layout.places, scene.turnout, scene.place_of)
    and honours_leaders(scene, show, away)
}

// Whether a place is for a group that has this performer and nobody else.
spec fn is_solo(place: Place, soloist: Size, show: Show) -> Bool {
  place.who is :group(index)
    and show.groups.get(index) is some(group)
    and group.members.size == 1
    and group.members.has(soloist)
}

// Whether a layout is the usual one, except that a solo may be its soloist's fixed place.
spec fn only_fixes_solos(layout: Layout, usual: Layout, show: Show) -> Bool {
  Layout { ..layout, places: usual.places } == usual
    and layout.places.size == usual.places.size
    and every at, place in layout.places {
      place.at == usual.places[at].at
        and (place.who == usual.places[at].who
          or place.who is :fixed(soloist) and is_solo(usual.places[at], soloist, show))
    }
}

spec fn fixes_every_solo(layout: Layout, usual: Layout, show: Show) -> Bool {
  every at, place in usual.places {
    every soloist: Size {
      if is_solo(place, soloist, show) { layout.places.get(at)?.who == :fixed(soloist) }
    }
  }
}

// Whether a solo goes to its soloist or, when they're away, to one of their understudies, and is
// empty just when they're away with no understudy line.
spec fn keeps_solos(scene: Scene, usual: Layout, show: Show, away: Set<Size>) -> Bool {
  every at, place in usual.places {
    every soloist: Size {
      if is_solo(place, soloist, show) { is_kept_for(soloist, at, scene, show, away) }
    }
  }
}

spec fn is_kept_for(owner: Size, at: Int, scene: Scene, show: Show, away: Set<Size>) -> Bool {
  scene.turnout.filled.has(at) == (not away.has(owner) or show.understudies.has(owner))
    and every person, place in scene.place_of {
      if scene.turnout.filled.get(place) == at {
        scene.turnout.present.get(person) is some(performer)
          and if away.has(owner) {
            show.understudies.get(owner) is some(listed) and listed.has(performer)
          } else {
            performer == owner
          }
      }
    }
}

// A person's mark in the whole group's scene.
spec fn usual_spot(usual: Scene, turnout: Turnout, person: Int) -> Point {
  spot_in(usual, turnout.present.get(person) else 0)
}

spec fn is_usual_mark(usual: Scene, turnout: Turnout, person: Int, place: Int) -> Bool {
  spot_of(usual.layout.places, turnout, place) == usual_spot(usual, turnout, person)
}

// How many people a lineup takes off their usual marks.
spec fn count_moved(usual: Scene, turnout: Turnout, place_of: [Size]) -> Int {
  range_list(0, place_of.size)
    .sum(person => if is_usual_mark(usual, turnout, person, place_of.get(person) else 0) {
      0
    } else {
      1
    })
}

// The total of the straight distances between people's usual marks and those in a lineup.
spec fn distance_moved(usual: Scene, turnout: Turnout, place_of: [Size]) -> Int {
  range_list(0, place_of.size).sum(
    person => distance(
      usual_spot(usual, turnout, person),
      spot_of(usual.layout.places, turnout, place_of.get(person) else 0),
    )
  )
}

// Whether no other lineup moves fewer people off their usual marks, or as few by less in all.
spec fn starts_on_usual_marks(show: Show, usual: Scene, scene: Scene) -> Bool {
  Scene { layout, turnout, place_of } = scene
  every other: List<Size> {
    if is_lineup(show, layout.places, turnout, other) {
      count_moved(usual, turnout, place_of) <= count_moved(usual, turnout, other)
        and if count_moved(usual, turnout, place_of) == count_moved(usual, turnout, other) {
          distance_moved(usual, turnout, place_of) <= distance_moved(usual, turnout, other)
        }
    }
  }
}

// Whether any lineup that moves fewer people off their usual marks takes more than the least
// walking, and for up to 13 people, at least a millimetre more.
spec fn keeps_usual_marks(show: Show, from: Scene, usual: Scene, to: Scene) -> Bool {
  Scene { layout, turnout, place_of } = to
  extra = if turnout.present.size <= 13 { nanometres_per_mm } else { 1 }
  every other: List<Size> {
    if is_lineup(show, layout.places, turnout, other)
        and count_moved(usual, turnout, other) < count_moved(usual, turnout, place_of) {
      any shorter: List<Size> {
        is_lineup(show, layout.places, turnout, shorter)
          and walking(from, layout.places, turnout, shorter) + extra
            <= walking(from, layout.places, turnout, other)
      }
    }
  }
}

// All that's promised of the plan for those who are present.
pub spec fn is_plan_around(plan: Plan, show: Show) -> Bool {
  Plan { stage, usual, scenes } = plan
  is_plan(usual, show, stage)
    and scenes.size == usual.size
    and (every at, scene in scenes { only_fixes_solos(scene.layout, usual[at].layout, show) })
    and (every scene in scenes { is_scene_around(scene, show, stage.away) })
    and (every at, scene in scenes { keeps_solos(scene, usual[at].layout, show, stage.away) })
    and (every at in 1..scenes.size { is_least_walking(show, scenes[at - 1], scenes[at]) })
    and if stage.away.is_empty() {
      identical(scenes, usual)
    } else {
      every at, scene in scenes {
        if at == 0 {
          starts_on_usual_marks(show, usual[0], scene)
        } else {
          keeps_usual_marks(show, scenes[at - 1], usual[at], scene)
        }
      }
    }
}

// Whether these are all of the places to fill for each leader or group that they name.
spec fn are_counted_in_full(counted: [Size], places: [Place], turnout: Turnout) -> Bool {
  every at in counted {
    every other in 0..turnout.filled.size {
      if filled_place(places, turnout, at)?.who == filled_place(places, turnout, other)?.who {
        counted.has(other)
      }
    }
  }
}

// Whether there's no lineup of the whole group, for the reason given: these places outnumber all
// who may stand in them.
spec fn is_unfillable(problem: Unfillable, show: Show) -> Bool {
  every turnout: Turnout {
    if is_whole_group(turnout, show.performers.size) { is_unfillable_by(turnout, problem, show) }
  }
}

spec fn is_unfillable_by(turnout: Turnout, problem: Unfillable, show: Show) -> Bool {
  Unfillable { layout, shortage } = problem
  layout.places.size == show.performers.size
    and (every other: List<Size> { not is_lineup(show, layout.places, turnout, other) })
    and shortage.performers.size < shortage.places.size
    and shortage.places.all_distinct(at => at)
    and are_counted_in_full(shortage.places, layout.places, turnout)
    and every at in shortage.places {
      at < turnout.filled.size and every person in 0..turnout.present.size {
        if may_take(show, layout.places, turnout, person, at) { shortage.performers.has(person) }
      }
    }
}

proof fn lineup_keeps_rows(show: Show, stage: Stage, scene: Scene) {
  require follows_rows(scene.layout, show.items, stage)
  require is_lineup(show, scene.layout.places, scene.turnout, scene.place_of)
  require is_whole_group(scene.turnout, show.performers.size)
  claim is_filled(show, scene) and leaders_are_unmoved(show, stage, scene)

  pigeonhole_in_range(scene.place_of, place => place, 0, scene.place_of.size)

  rows = rows_of(scene.layout, show.items)
  prove every index, row in rows {
    every position, cell in row.cells {
      if not row.may_fold and cell is some(:fixed(leader)) {
        spot = spot_in(scene, leader)
        is_unmoved(spot, rows, index, position, scene.layout.spacing, stage)
      }
    }
  } by {
    plain_row_is_unmoved(scene.layout, show.items, stage, index, position)
  }
}

proof fn lineup_honours_leaders(scene: Scene, show: Show, away: Set<Size>) {
  require is_turnout(scene.turnout, show, away, scene.layout.places)
  require is_lineup(show, scene.layout.places, scene.turnout, scene.place_of)
  claim is_scene_around(scene, show, away)
}

proof fn fixing_keeps_solos(scene: Scene, usual: Layout, show: Show, away: Set<Size>) {
  require is_scene_around(scene, show, away), fixes_every_solo(scene.layout, usual, show)
  claim keeps_solos(scene, usual, show, away)
}
