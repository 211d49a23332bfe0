// Decides where everyone stands in each formation, on one stage.
import ./assignment {
  Costs, Shortage, by_cost_then_penalty, by_penalty_then_cost, cheapest, is_one_each,
}
import ./layout {
  Layout, Place, TooSmall, all_fit, follows_rows, is_too_small, is_unmoved, keeps_room, lay_out,
  plain_row_is_unmoved, position_of, rows_of, running_order,
}
import ./length { Point, distance, nanometres_per_mm }
import ./show { Show, Stage }
import ./turnout {
  Turnout, admits, filled_place, is_turnout, is_whole_group, may_stand, whole_group_is_turnout,
}
import ./understudy { Cover, has_only_understudies }

part plan_rules

// Totals of walking that differ by less than this count as the same.
const negligible_walk = nanometres_per_mm

// Evenness is judged by the squares of the walks, which wouldn't fit in an Int as nanometres.
const evenness_unit = nanometres_per_mm

// A formation with its performers in it. For each of the turnout's `present` in turn, `place_of`
// has a position in its `filled`.
pub data Scene { layout: Layout, turnout: Turnout, place_of: List<Size> }

// `scenes` are what's performed on a stage, and `usual` is what would be if nobody were away.
pub data Plan { stage: Stage, usual: List<Scene>, scenes: List<Scene> }

// The fixed places and groupings of this formation can't all be kept, even by the whole group.
pub data Unfillable { layout: Layout, shortage: Shortage }

// Returns the whole group's scene for each of the show's formations, in order. The failures are
// listed so that a new kind of refusal can't slip past the claims.
pub fn plan_stage(show: Show, stage: Stage) -> List<Scene> fails TooSmall | Unfillable {
  claim if succeeds { is_plan(result, show, stage) }
  claim if not all_fit(show.items, stage) { fails TooSmall(_) }
  claim if fails TooSmall(problem) { is_too_small(problem, show.items, stage) }
  claim if fails Unfillable(problem) {
    follows_rows(problem.layout, show.items, stage) and is_unfillable(problem, show)
  }

  scenes = whole_group_scenes(show, lay_out(show.items, stage))
  prove every scene in scenes {
    is_filled(show, scene) and leaders_are_unmoved(show, stage, scene)
  } by {
    lineup_keeps_rows(show, stage, scene)
  }

  scenes
}

// Puts everyone in each layout's places.
fn whole_group_scenes(show: Show, layouts: [Layout]) -> List<Scene> {
  claim if succeeds {
    result.size == layouts.size
      and every at, scene in result { is_whole_group_scene(scene, show, layouts[at]) }
  }

  claim if succeeds {
    every at in 1..result.size { is_least_walking(show, result[at - 1], result[at]) }
  }

  claim if fails Unfillable(problem) {
    layouts.has(problem.layout) and is_unfillable(problem, show)
  }

  var scenes = List<Scene>()
  for at, layout in layouts {
    scene = if scenes.last() is some(previous) {
      whole_group_change(show, previous, layout)
    } else {
      whole_group_opening(show, layouts)
    }

    scenes.push(scene)
  }

  scenes
}

// Nobody walks to the first formation, so its places are free to suit the second. This starts with
// the performers in their listed order, and works back from the second while that saves walking.
fn whole_group_opening(show: Show, layouts: [Layout]) -> Scene {
  require layouts.size > 0
  claim if succeeds { is_whole_group_scene(result, show, layouts[0]) }
  claim if fails Unfillable(problem) {
    layouts.has(problem.layout) and is_unfillable(problem, show)
  }

  layout = layouts[0]
  turnout = Turnout.whole_group(show.performers.size)
  listed = Scene { layout, turnout, place_of: List.filled_by(turnout.filled.size, place => place) }
  var best = whole_group_change(show, listed, layout)
  next_layout = layouts.get(1) else return best
  loop {
    next = whole_group_change(show, best, next_layout)
    worked_back = whole_group_change(show, next, layout)
    if total_walk(best, next) - total_walk(worked_back, next) < negligible_walk { return best }
    best = worked_back
  }
}

fn whole_group_change(show: Show, from: Scene, layout: Layout) -> Scene fails Unfillable {
  require layout.places.size == show.performers.size
  claim if succeeds { is_whole_group_scene(result, show, layout) }
  claim if succeeds { is_least_walking(show, from, result) }
  claim if fails Unfillable(problem) { problem.layout == layout and is_unfillable(problem, show) }

  turnout = Turnout.whole_group(show.performers.size)
  costs = walks(show, from.spots(), layout.places, turnout)
  place_of = cheapest(costs, negligible_walk, evenness_unit) catch shortage {
    fail Unfillable { layout, shortage }
  }

  Scene { layout, turnout, place_of }
}

// Plans for those who are present at a stage, on the whole group's marks.
pub fn plan_around(show: Show, stage: Stage, take usual: List<Scene>, cover: Cover) -> Plan {
  proved require is_plan(usual, show, stage)
  proved require has_only_understudies(cover, show, stage.away)
  claim identical(result.stage, stage) and is_plan_around(result, show)

  if stage.away.is_empty() {
    prove every scene in usual { is_scene_around(scene, show, stage.away) } by {
      whole_group_is_turnout(scene.turnout, show, stage.away, scene.layout.places)
      lineup_honours_leaders(scene, show, stage.away)
    }

    return Plan { stage, usual, scenes: usual }
  }

  var scenes = List<Scene>()
  for usual_scene in usual {
    layout = with_solos_fixed(show, usual_scene.layout)
    stand_ins = cover[layout.item][layout.formation]
    turnout = Turnout.around(show, stage.away, stand_ins, layout.places)
    scene = {
      if scenes.last() is some(previous) {
        change_around(show, previous, usual_scene, layout, turnout)
      } else {
        opening_around(show, usual_scene, layout, turnout)
      }
    } catch _ {
      panic("the places were chosen so that those present can fill them")
    }

    proof fixing_keeps_solos(scene, usual_scene.layout, show, stage.away)
    scenes.push(scene)
  }

  Plan { stage, usual, scenes }
}

// Turns each solo into its owner's fixed place. The rows have already folded, so nothing moves.
fn with_solos_fixed(show: Show, usual: Layout) -> Layout {
  claim only_fixes_solos(result, usual, show) and fixes_every_solo(result, usual, show)

  places = usual.places.map(place => {
    owner = show.owner(place.who) else return place
    Place { ..place, who: :fixed(owner) }
  })

  Layout { ..usual, places }
}

// Starts as many as possible on their usual marks, and the rest as near to theirs as possible.
//
// Here and in `change_around`, `usual` is the whole group's scene, which says whose usual mark is
// where. `layout` says who may stand in each place now. It has the same places in the same order as
// `usual.layout`, and differs only in that each solo is its owner's fixed place.
fn opening_around(show: Show, usual: Scene, layout: Layout, turnout: Turnout) -> Scene {
  require layout.places.size == show.performers.size
  proved require only_fixes_solos(layout, usual.layout, show)
  claim if succeeds { is_scene_of(result, show, layout, turnout) }
  claim if succeeds { starts_on_usual_marks(show, usual, result) }

  // Nobody walks to the first formation, so the cost is how far each is from their usual mark.
  usual_marks = turnout.present.map(performer => usual.nth_place(performer).at)
  prove every other: List<Size> {
    if other.size == turnout.present.size {
      walking_from(usual_marks, layout.places, turnout, other)
        == distance_moved(usual, turnout, other)
    }
  }

  costs = walks(show, usual_marks, layout.places, turnout)
  place_of = by_penalty_then_cost(costs, new_marks(usual, turnout), evenness_unit)
  Scene { layout, turnout, place_of }
}

// Takes the least walking, and then leaves as many as possible on their usual marks.
fn change_around(show: Show, from: Scene, usual: Scene, layout: Layout, turnout: Turnout) -> Scene {
  require layout.places.size == show.performers.size
  claim if succeeds { is_scene_of(result, show, layout, turnout) }
  claim if succeeds { is_least_walking(show, from, result) }
  claim if succeeds { keeps_usual_marks(show, from, usual, result) }

  costs = walks(show, from.spots(), layout.places, turnout)
  place_of = by_cost_then_penalty(costs, new_marks(usual, turnout), negligible_walk, evenness_unit)
  Scene { layout, turnout, place_of }
}

// For each of those present, 0 for their usual mark and 1 for any other filled place.
fn new_marks(usual: Scene, turnout: Turnout) -> Costs {
  require turnout.filled.size == turnout.present.size
  claim every lineup: List<Size> {
    if is_one_each(turnout.present.size, lineup) {
      assignment.total_cost(result, lineup) == count_moved(usual, turnout, lineup)
    }
  }

  turnout.filled.map(at => turnout.present.map(performer => {
    some(if usual.layout.places[at].at == usual.nth_place(performer).at { 0 } else { 1 })
  }))
}

// How far it is from each person's start to each of the filled places that they're allowed.
fn walks(show: Show, starts: [Point], places: [Place], turnout: Turnout) -> Costs {
  require places.size == show.performers.size
  require starts.size == turnout.present.size
  require turnout.filled.size == turnout.present.size
  claim result.size == turnout.filled.size
  claim every place in 0..result.size {
    every person in 0..result.size {
      assignment.cost_of(result, place, person)
        == if may_take(show, places, turnout, person, place) {
          some(Int(distance(starts[person], spot_of(places, turnout, place))))
        } else {
          none
        }
    }
  }

  claim every other: List<Size> {
    is_lineup(show, places, turnout, other) == assignment.is_allowed(result, other)
  }

  claim every other: List<Size> {
    if is_lineup(show, places, turnout, other) {
      walking_from(starts, places, turnout, other) == assignment.total_cost(result, other)
    }
  }

  turnout.filled.map(at => List.filled_by(turnout.present.size, person => {
    if admits(show.groups, turnout.stand_ins, places[at].who, turnout.present[person]) {
      some(Int(distance(starts[person], places[at].at)))
    } else {
      none
    }
  }))
}

// `person` is a position among those who are present.
fn Scene.nth_place(self, person: Size) -> Place {
  @layout.places[@turnout.filled[@place_of[person]]]
}

// Where each of those present stands.
fn Scene.spots(self) -> List<Point> {
  claim result.size == @place_of.size
  claim every places: List<Place>, turnout: Turnout, other: List<Size> {
    if other.size == result.size {
      walking_from(result, places, turnout, other) == walking(self, places, turnout, other)
    }
  }

  List.filled_by(@place_of.size, person => @nth_place(person).at)
}

pub fn Scene.place(self, performer: Size) -> Place {
  person = @turnout.present.partition_point(other => other < performer)
  if @turnout.present.get(person) != performer { panic("someone who's away has no place") }
  @nth_place(person)
}

pub fn Scene.spot(self, performer: Size) -> Point { @place(performer).at }

// Everyone who's present, in their listed order, with their place.
pub fn Scene.lineup(self) -> List<(Size, Place)> {
  List.filled_by(@place_of.size, person => (@turnout.present[person], @nth_place(person)))
}

pub fn Scene.filled_spots(self) -> List<Point> { @turnout.filled.map(at => @layout.places[at].at) }

// In the tape sheet's order.
pub fn Scene.empty_spots(self) -> List<Point> {
  var spots = List<Point>()
  for at, place in @layout.places {
    if not @turnout.filled.has(at) { spots.push(place.at) }
  }

  spots.sorted_by(point => (point.back, point.left))
}

// Where a performer usually stands in scene `at`, if an absence has put them somewhere else.
pub fn Plan.moved_from(self, at: Size, performer: Size) -> Point? {
  usual = @usual[at].spot(performer)
  if usual == @scenes[at].spot(performer) { none } else { usual }
}

// How far each of those present walks at a change, in nanometres.
pub fn each_walk(from: Scene, to: Scene) -> List<Size> {
  to.turnout.present.map(performer => distance(from.spot(performer), to.spot(performer)))
}

pub fn total_walk(from: Scene, to: Scene) -> Size { each_walk(from, to).sum() }
