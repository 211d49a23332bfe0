// The whole group's plan. Plans around absences are in plan_around.tests.
import ./layout { Span }
import ./length { Extent }
import ./lineup_model { Drawn, all_ways, true_walking, unevenness, written }
import ./samples { quartet }
import ./show { Item }
import ./understudy { choose_cover }

// The plan for a show's first stage, around whoever's away from it.
pub fn first_plan(show: Show) -> Plan {
  stage = show.stages[0]
  plan_around(show, stage, plan_stage(show, stage), choose_cover(show, stage.away))
}

fn planned(formations: [Text]) -> List<Scene> {
  show = quartet(formations)
  plan_stage(show, show.stages[0])
}

test "a lone formation is filled in the listed order" {
  expect planned(["2 anyone / 2 anyone"])[0].place_of == [0, 1, 2, 3]
}

test "someone in two groups stands where they're needed" {
  expect planned(["altos, poi, Ana, anyone"])[0].place_of == [2, 3, 1, 0]
}

test "a leader starts near the place that's fixed for them next" {
  scenes = planned(["4 anyone", "3 anyone, Ana"])
  expect total_walk(scenes[0], scenes[1]) == 0
}

test "a row that shifts along takes one step each" {
  scenes = planned(["Ana, Hemi, Kiri, Tama, 2 gaps", "gap, 4 anyone, gap"])
  expect each_walk(scenes[0], scenes[1]) == List.filled(4, 1000 * nanometres_per_mm)
}

test "a diagonal that shifts along takes one step each" {
  var show = quartet([
    "Ana, 4 gaps / gap, Hemi, 3 gaps / 2 gaps, Kiri, 2 gaps / 3 gaps, Tama, gap",
    "gap / gap, anyone, 3 gaps / 2 gaps, anyone, 2 gaps / 3 gaps, anyone, gap / 4 gaps, anyone",
  ])
  show.items[0].spread = Extent { across: 1000, deep: 1500 }
  expect plan_stage(show, show.stages[0])[1].place_of == [0, 1, 2, 3]
}

test "a group can't fill its places while a member is fixed elsewhere" {
  expect planned(["4 anyone", "2 poi, Kiri, anyone"]) fails Unfillable {
    layout: Layout { formation: 1, .. },
    ..,
  }
}

test "scenes follow the show's order, each with its own item's room" {
  var show = quartet(["4 anyone", "2 anyone / 2 anyone"])
  show.items.push(Item { ..show.items[0], poi_reach: 800 })
  layouts = plan_stage(show, show.stages[0]).map(scene => scene.layout)
  expect layouts.map(layout => (layout.item, layout.formation, layout.spacing.across))
    == [(0, 0, 1000), (0, 1, 1000), (1, 0, 1600), (1, 1, 1600)]
}

// What the tutors write for a place, with the performers who may take it.
table Word | text: Str | allowed: List<Int> {
  anyone   | "anyone"  | [0, 1, 2, 3]
  free     | "anyone"  | [0, 1, 2, 3]
  poi      | "poi"     | [0, 2]
  altos    | "altos"   | [2, 3]
  hemi     | "Hemi"    | [1]
}

// Who stands in each of the whole group's places.
fn performer_at(scene: Scene) -> List<Int> {
  List.filled_by(scene.place_of.size, at => scene.place_of.find(at) else panic("a place is empty"))
}

test "matches trying every lineup" (formations: [[Drawn<Word>; 4]; 3]) {
  if formations.any(places => places.count(place => place.word is :hemi) > 1) { return }
  texts = formations.map(places => written(places, word => word.text))
  allowed = formations.map(places => all_ways(places.map(place => place.word.allowed)))
  if allowed.any(lineups => lineups.is_empty()) {
    expect planned(texts) fails Unfillable { .. }
    return
  }

  scenes = planned(texts)
  expect scenes.size == 3
  for at, scene in scenes {
    lineups = allowed[at]
    expect lineups.has(performer_at(scene))
    if at == 0 { continue }

    // Totals that are within a millimetre count as the same.
    chosen = true_walking(scenes[at - 1], scene.layout.places, performer_at(scene))
    expect lineups.all(
      other => chosen <= true_walking(scenes[at - 1], scene.layout.places, other) + 1.00001
    )
  }
}

type Centimetres = Int where -200 <= it <= 200
type Steps = Int where 0 <= it <= 5

// A point that's some steps along a line, or a metre to the left of there.
data NearLine { steps: Steps, is_aside: Bool }

fn layout_near_line(across: Int, deep: Int, points: [NearLine]) -> Layout {
  places = points.map(point => Place {
    at: Point {
      left: 10 * across * point.steps + if point.is_aside { 1000 } else { 0 },
      back: 10 * deep * point.steps,
    },
    who: :anyone,
  })

  Layout { item: 0, formation: 0, spacing: Span { across: 0, deep: 0 }, places }
}

test "the least walking is shared most evenly, in any direction" (
  across: Centimetres,
  deep: Centimetres,
  starts: [NearLine; 4],
  ends: [NearLine; 4],
) {
  turnout = Turnout.whole_group(4)
  from = Scene { layout: layout_near_line(across, deep, starts), turnout, place_of: [0, 1, 2, 3] }
  to = whole_group_change(quartet(["4 anyone"]), from, layout_near_line(across, deep, ends))
  places = to.layout.places
  anyone_anywhere = List.filled(4, Word.anyone.allowed)
  lineups = all_ways(anyone_anywhere).sorted_by(lineup => true_walking(from, places, lineup))

  least = true_walking(from, places, lineups[0])
  expect true_walking(from, places, performer_at(to)) < least + 1.00001

  // Evenness is judged on whole millimetres, which changes a square by up to twice the walk.
  rounding = 2.0 * (least + 4.0)
  for lineup in lineups {
    if true_walking(from, places, lineup) > least + 1e-9 { break }
    expect unevenness(from, places, performer_at(to)) <= unevenness(from, places, lineup) + rounding
  }
}
