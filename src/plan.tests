import ./layout { Span }
import ./length { Extent }
import ./show { Item }
import ./show_file { read_show }

// Four performers, on a grid of one metre. Each string is a formation, with `/` between its rows.
fn show_of(formations: [Text]) -> Show {
  var text = """
    performers: Ana, Hemi, Kiri, Tama
    group poi: Ana, Kiri
    group altos: Kiri, Tama
    stage: Hall
    size: 30 x 30
    item: Waiata
    room: 1 x 1
    spread: 1 x 1
    """
  for rows in formations {
    text.add("\nformation: Next\nrow: {rows.replace("/", "\nrow:")}")
  }

  read_show(text)
}

fn planned(formations: [Text]) -> List<Scene> {
  show = show_of(formations)
  plan_stage(show, show.stages[0])
}

test "a lone formation is filled in the listed order" {
  expect planned(["2 anyone / 2 anyone"])[0].place_of == [0, 1, 2, 3]
}

test "someone in two groups stands where they're needed" {
  expect planned(["altos, poi, Ana, anyone"])[0].place_of == [2, 3, 1, 0]
}

test "a leader starts near the place that's fixed for them next" {
  scenes = planned(["4 anyone", "3 anyone, Ana"])
  expect total_walk(scenes[0], scenes[1]) == 0
}

test "a row that shifts along takes one step each" {
  scenes = planned(["Ana, Hemi, Kiri, Tama, 2 gaps", "gap, 4 anyone, gap"])
  expect each_walk(scenes[0], scenes[1]) == List.filled(4, 1000 * nanometres_per_mm)
}

test "a diagonal that shifts along takes one step each" {
  var show = show_of([
    "Ana, 4 gaps / gap, Hemi, 3 gaps / 2 gaps, Kiri, 2 gaps / 3 gaps, Tama, gap",
    "gap / gap, anyone, 3 gaps / 2 gaps, anyone, 2 gaps / 3 gaps, anyone, gap / 4 gaps, anyone",
  ])
  show.items[0].spread = Extent { across: 1000, deep: 1500 }
  expect plan_stage(show, show.stages[0])[1].place_of == [0, 1, 2, 3]
}

test "a group can't fill its places while a member is fixed elsewhere" {
  expect planned(["4 anyone", "2 poi, Kiri, anyone"]) fails Unfillable {
    layout: Layout { formation: 1, .. },
    ..,
  }
}

test "scenes follow the show's order, each with its own item's room" {
  var show = show_of(["4 anyone", "2 anyone / 2 anyone"])
  show.items.push(Item { ..show.items[0], poi_reach: 800 })
  layouts = plan_stage(show, show.stages[0]).map(scene => scene.layout)
  expect layouts.map(layout => (layout.item, layout.formation, layout.spacing.across))
    == [(0, 0, 1000), (0, 1, 1000), (1, 0, 1600), (1, 1, 1600)]
}

// A place in a generated formation, with the performers who may take it.
table Mark | word: Str | allowed: List<Int> {
  anyone   | "anyone"  | [0, 1, 2, 3]
  free     | "anyone"  | [0, 1, 2, 3]
  poi      | "poi"     | [0, 2]
  altos    | "altos"   | [2, 3]
  hemi     | "Hemi"    | [1]
}

data Drawn { mark: Mark, after_gap: Bool, starts_row: Bool }

fn written(places: [Drawn]) -> Text {
  var text = "gap"
  for place in places {
    text.add(if place.starts_row { " / " } else { ", " })
    text.add(if place.after_gap { "gap, {place.mark.word}" } else { place.mark.word })
  }

  text
}

fn all_lineups(places: [Drawn]) -> List<List<Size>> {
  var lineups = List<List<Size>>()
  for code in 0..256 {
    lineup: List<Size> = [code % 4, code / 4 % 4, code / 16 % 4, code / 64]
    is_kept = [0, 1, 2, 3].all(performer => places[lineup[performer]].mark.allowed.has(performer))
    if is_kept and Set.of(lineup).size == 4 { lineups.push(lineup) }
  }

  lineups
}

fn true_walking(from: Scene, places: [Place], lineup: [Size]) -> F64 {
  var total = 0.0
  for performer, place in lineup {
    start = from.layout.places[from.place_of[performer]].at
    total += F64(places[place].at.left - start.left).hypot(F64(places[place].at.back - start.back))
  }

  total
}

test "matches trying every lineup" (formations: [[Drawn; 4]; 3]) {
  if formations.any(places => places.count(place => place.mark is :hemi) > 1) { return }
  texts = formations.map(places => written(places))
  if formations.any(places => all_lineups(places).is_empty()) {
    expect planned(texts) fails Unfillable { .. }
    return
  }

  scenes = planned(texts)
  expect scenes.size == 3
  for at, scene in scenes {
    lineups = all_lineups(formations[at])
    expect lineups.has(scene.place_of)
    if at == 0 { continue }

    // Totals that are within a millimetre count as the same.
    chosen = true_walking(scenes[at - 1], scene.layout.places, scene.place_of)
    expect lineups.all(
      other => chosen <= true_walking(scenes[at - 1], scene.layout.places, other) + 1.00001
    )
  }
}

type Centimetres = Int where -200 <= it <= 200
type Steps = Int where 0 <= it <= 5

// A point that's some steps along a line, or a metre to the left of there.
data NearLine { steps: Steps, is_aside: Bool }

fn layout_near_line(across: Int, deep: Int, points: [NearLine]) -> Layout {
  places = points.map(point => Place {
    at: Point {
      left: 10 * across * point.steps + if point.is_aside { 1000 } else { 0 },
      back: 10 * deep * point.steps,
    },
    who: :anyone,
  })

  Layout { item: 0, formation: 0, spacing: Span { across: 0, deep: 0 }, places }
}

// The sum of the squares of the walks, which is less when they're more even.
fn unevenness(from: Scene, places: [Place], lineup: [Size]) -> F64 {
  var total = 0.0
  for performer, place in lineup {
    (start, end) = (from.spot(performer), places[place].at)
    total += F64(end.left - start.left).powi(2) + F64(end.back - start.back).powi(2)
  }

  total
}

test "the least walking is shared most evenly, in any direction" (
  across: Centimetres,
  deep: Centimetres,
  starts: [NearLine; 4],
  ends: [NearLine; 4],
) {
  turnout = Turnout.whole_group(4)
  from = Scene { layout: layout_near_line(across, deep, starts), turnout, place_of: [0, 1, 2, 3] }
  to = change_to(show_of(["4 anyone"]), from, layout_near_line(across, deep, ends), turnout)
  places = to.layout.places
  free = Drawn { mark: :anyone, after_gap: false, starts_row: false }
  lineups =
    all_lineups([free, free, free, free]).sorted_by(lineup => true_walking(from, places, lineup))

  least = true_walking(from, places, lineups[0])
  expect true_walking(from, places, to.place_of) < least + 1.00001

  // Evenness is judged on whole millimetres, which changes a square by up to twice the walk.
  rounding = 2.0 * (least + 4.0)
  for lineup in lineups {
    if true_walking(from, places, lineup) > least + 1e-9 { break }
    expect unevenness(from, places, to.place_of) <= unevenness(from, places, lineup) + rounding
  }
}

test "rounding doesn't take anyone on a diagonal off their usual mark" {
  var show = show_of([
    "Ana, 3 gaps / gap, Hemi, 2 gaps / 2 gaps, Kiri, gap / 3 gaps, Tama",
    "anyone, 3 gaps / gap, anyone, 2 gaps / 2 gaps, anyone, gap / 3 gaps, anyone",
  ])
  show.items[0].spread = Extent { across: 1000, deep: 100 * each(10..=20) }
  show.stages[0].away = Set.of([0])
  plan = plan_around(show, show.stages[0], plan_stage(show, show.stages[0]))
  expect plan.scenes[1].place_of == [1, 2, 0]
}

// The second formation of a row that walks far to one side, and a step back. Changing its order
// adds very little to the walking.
fn after_long_walk(gaps: Int, away: Size) -> List<Size> {
  var show = show_of(["Ana, Hemi, Kiri, Tama, {gaps} gaps", "gap / {gaps} gaps, 4 anyone"])
  show.stages[0].size = Extent { across: 200_000, deep: 2000 }
  show.stages[0].away = Set.of([away])
  plan_around(show, show.stages[0], plan_stage(show, show.stages[0])).scenes[1].place_of
}

test "usual marks are worth less than a millimetre of walking, in all" {
  // Keeping Hemi and Kiri on their marks adds 0.95 mm at 16 gaps, and one of them 0.99 mm at 11.
  gaps = each(4..40)
  [hemi, kiri, _] = after_long_walk(gaps, away: 0) else panic("three are present")
  expect [hemi == 1, kiri == 2].count(is_kept => is_kept)
    == if gaps >= 16 { 2 } else if gaps >= 11 { 1 } else { 0 }
}

test "near ties move nobody when everyone's usual mark is filled" {
  expect after_long_walk(each(4..100), away: 3) == [0, 1, 2]
}

// A row that shifts sideways by `gaps` metres, and back by `back` millimetres.
fn shifting_row(count: Size, gaps: Size, back: Size, away: [Size]) -> Plan {
  var show = read_show("""
    performers: {List.filled_by(count, at => "p{at}").join(", ")}
    stage: Arena
    size: {count + gaps} x 20
    item: One
    room: 1 x 1
    formation: Left
    row: {count} anyone, {gaps} gaps
    item: Two
    room: 1 x 1
    formation: Right
    row: {gaps} gaps, {count} anyone
    """)
  show.items[1].spread = Extent { across: 1000, deep: 2000 + 2 * back }
  show.stages[0].away = Set.of(away)
  plan_around(show, show.stages[0], plan_stage(show, show.stages[0]))
}

fn changed_marks(plan: Plan) -> Int {
  plan.scenes[1].turnout.present.count(performer => plan.moved_from(1, performer) is not none)
}

// The walking that's left once the first few people have the places in `taken`, if the rest keep
// their order. Between parallel rows, no other order is shorter.
fn walking_in_order(walks: [List<F64>], first: Size, taken: Int) -> F64 {
  var total = 0.0, person = first
  for place in 0..walks.size {
    if ((taken >> place) & 1) == 1 { continue }
    total += walks[person][place]
    person += 1
  }

  total
}

// The fewest marks that a shifting row can change for `spare` millimetres more than the least
// walking. It tries each person in every place, and keeps the least walking for each set of taken
// places and count of changed marks.
fn fewest_changed_marks(plan: Plan, spare: F64) -> Int {
  starts = plan.scenes[0].lineup().sorted_by(((_, place)) => place.at.left)
  ends = plan.scenes[1].filled_spots()
  walks = starts.map(
    ((_, start)) => ends.map(
      end => F64(end.left - start.at.left).hypot(F64(end.back - start.at.back))
    )
  )
  limit = walking_in_order(walks, 0, 0) + spare

  var ways = Map.of_pairs([(0, Map.of_pairs([(0, 0.0)]))])
  for person, (performer, _) in starts {
    var next = Map<Int, Map<Int, F64>>()
    for taken, by_changed in ways {
      for place, end in ends {
        now_taken = taken | (1 << place)
        if now_taken == taken { continue }
        rest = walking_in_order(walks, person + 1, now_taken)
        added = if end == plan.usual[1].spot(performer) { 0 } else { 1 }
        for changed, walked in by_changed {
          total = walked + walks[person][place]
          if total + rest > limit { continue }
          edit known = next.get_or_insert(now_taken, Map()).get_or_insert(changed + added, total)
          known = min(known, total)
        }
      }
    }

    ways = next
  }

  ways.values()[0].keys().min() else panic("keeping their order is within the limit")
}

type RowLength = Int where 14 <= it <= 36
type Shift = Int where 3 <= it <= 7
type StepsBack = Int where 1 <= it <= 3
type NearEnd = Int where 0 <= it < 8

test "a long row that shifts sideways changes the fewest marks" (
  count: RowLength,
  gaps: Shift,
  back: StepsBack,
  away: NearEnd,
  also_away: [NearEnd?; 2],
) {
  set_time_limit(120s)
  all_away: List<Size> = [away, also_away[0] else away, also_away[1] else away]
  plan = shifting_row(count, gaps, 50 * back, all_away)

  // The plan's walks are rounded to nanometres.
  expect fewest_changed_marks(plan, 1.0001) <= changed_marks(plan)
  expect changed_marks(plan) <= fewest_changed_marks(plan, 0.9999)
}

test "a row that's too long for any splits still spends its millimetre" {
  set_time_limit(120s)

  // Keeping one person on their mark takes their neighbour past them, which adds this much.
  added = 4000.0.hypot(50.0) + 6000.0.hypot(50.0) - 2.0 * 5000.0.hypot(50.0)
  expect F64(changed_marks(shifting_row(450, 6, 50, [0]))) == 449.0 - (1.0 / added).floor()
}
