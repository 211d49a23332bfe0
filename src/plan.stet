// Decides where everyone stands in each formation, on one stage.
import ./assignment { Costs, Shortage, cheapest, is_one_each }
import ./layout {
  Layout, Place, TooSmall, all_fit, follows_rows, is_too_small, is_unmoved, keeps_room, lay_out,
  plain_row_is_unmoved, position_of, rows_of, running_order,
}
import ./length { Point, distance, nanometres_per_mm }
import ./show { Group, Show, Stage, Who }

part plan_rules

// Totals of walking that differ by less than this count as the same.
const negligible_walk = nanometres_per_mm

// A formation with its performers in it. `place_of[performer]` is a position in the layout's
// places.
pub data Scene { layout: Layout, place_of: List<Size> }

// The fixed places and groupings of this formation can't all be kept.
pub data Unfillable { layout: Layout, shortage: Shortage }

// Returns a scene for each of the show's formations, in order. The failures are listed so that a
// new kind of refusal can't slip past the claims.
pub fn plan_stage(show: Show, stage: Stage) -> List<Scene> fails TooSmall | Unfillable {
  claim if succeeds { is_plan(result, show, stage) }
  claim if not all_fit(show.items, stage) { fails TooSmall(_) }
  claim if fails TooSmall(problem) { is_too_small(problem, show.items, stage) }
  claim if fails Unfillable(problem) {
    follows_rows(problem.layout, show.items, stage) and is_unfillable(problem, show)
  }

  layouts = lay_out(show.items, stage)
  var scenes = List<Scene>()
  for layout in layouts {
    scene = if scenes.last() is some(previous) {
      change_to(show, previous, layout)
    } else {
      opening(show, layout, layouts.get(1))
    }

    proof lineup_keeps_rows(show, stage, scene)
    scenes.push(scene)
  }

  scenes
}

// Nobody walks to the first formation, so its places are free to suit the second. This starts with
// the performers in their listed order, and works back from the second while that saves walking.
fn opening(show: Show, first: Layout, second: Layout?) -> Scene {
  claim if succeeds {
    result.layout == first and is_lineup(show, first.places, result.place_of)
  }

  claim if fails Unfillable(problem) {
    (problem.layout == first or problem.layout == second) and is_unfillable(problem, show)
  }

  listed = Scene { layout: first, place_of: List.filled_by(first.places.size, place => place) }
  var best = change_to(show, listed, first)
  next_layout = second else return best
  loop {
    next = change_to(show, best, next_layout)
    worked_back = change_to(show, next, first)
    if total_walk(best, next) - total_walk(worked_back, next) < negligible_walk { return best }
    best = worked_back
  }
}

fn change_to(show: Show, from: Scene, layout: Layout) -> Scene {
  require layout.places.size == show.performers.size
  claim if succeeds {
    result.layout == layout and is_lineup(show, layout.places, result.place_of)
  }

  claim if succeeds { is_least_walking(show, from, result) }
  claim if fails {
    every other: List<Size> { not is_lineup(show, layout.places, other) }
  }

  claim if fails Unfillable(problem) { problem.layout == layout and is_unfillable(problem, show) }

  costs = walks(show.groups, from, layout.places)
  prove every other: List<Size> {
    is_lineup(show, layout.places, other) == assignment.is_allowed(costs, other)
  }

  prove every other: List<Size> {
    if is_lineup(show, layout.places, other) {
      walking(from, layout.places, other) == assignment.total_cost(costs, other)
    }
  }

  place_of = cheapest(costs, grain: negligible_walk) catch shortage {
    fail Unfillable { layout, shortage }
  }

  Scene { layout, place_of }
}

// How far each performer would walk to each place that they're allowed.
fn walks(groups: [Group], from: Scene, places: [Place]) -> Costs {
  claim result.size == places.size
  claim every at, place in places {
    every performer in 0..places.size {
      assignment.cost_of(result, at, performer)
        == if may_stand(groups, place.who, performer) {
          some(Int(distance(spot_of(from.layout.places, from.place_of, performer), place.at)))
        } else {
          none
        }
    }
  }

  places.map(place => List.filled_by(places.size, performer => {
    if admits(groups, place.who, performer) {
      some(Int(distance(from.spot(performer), place.at)))
    } else {
      none
    }
  }))
}

fn admits(groups: [Group], who: Who, performer: Size) -> Bool {
  match who {
    :anyone => true
    :group(index) => groups[index].members.has(performer)
    :fixed(leader) => performer == leader
  }
}

pub fn Scene.place(self, performer: Size) -> Place { @layout.places[@place_of[performer]] }

pub fn Scene.spot(self, performer: Size) -> Point { @place(performer).at }

// How far each performer walks at a change, in nanometres.
pub fn each_walk(from: Scene, to: Scene) -> List<Size> {
  List.filled_by(to.place_of.size, performer => distance(from.spot(performer), to.spot(performer)))
}

pub fn total_walk(from: Scene, to: Scene) -> Size { each_walk(from, to).sum() }
