// Compares plans around absences with two slow models. One tries every way to place five people,
// and the other finds the fewest changed marks for a long row that shifts sideways.
import ./layout { Layout, Place }
import ./length { Extent }
import ./lineup_model { Drawn, all_ways, true_walking, unevenness, written }
import ./plan { Plan, Scene, first_plan, plan_stage }
import ./samples { quartet, shifting_row }
import ./show { Show }
import ./show_file { read_show }
import ./understudy { ShortHanded }

type Performer = Int where 0 <= it < 5
type Leader = Int where 0 <= it < 3

// Someone's always away here, so a place for a group of one is fixed.
table Word | allowed: List<Int> | is_fixed: Bool {
  anyone   | [0, 1, 2, 3, 4]    | false
  poi      | [0, 2, 3]          | false
  altos    | [1, 3, 4]          | false
  p0       | [0]                | true
  p1       | [1]                | true
  p2       | [2]                | true
  solo     | [2]                | true
  caller   | [3]                | true
}

data Line { leader: Leader, listed: [Performer; 3] }

// A leader can only be named once, and the whole group has to be able to fill the places, so any
// word that would break those rules becomes `anyone`.
fn made_valid(drawn: [Drawn<Word>]) -> List<Drawn<Word>> {
  var places = drawn.map(place => Drawn { ..place, word: :anyone })
  for at, place in drawn {
    places[at] = place
    if all_ways(places.map(each => each.word.allowed)).is_empty() { places[at].word = :anyone }
  }

  places
}

fn show_of(formations: [List<Drawn<Word>>], lines: [Line], away: [Performer]) -> Show {
  all_rows = formations.map(places => written(places, word => word.name))
  var show = read_show("""
    performers: P0, P1, P2, P3, P4
    group poi: P0, P2, P3
    group altos: P1, P3, P4
    group solo: P2
    group caller: P3, P3
    stage: Hall
    size: 30 x 30
    away: {away.map(performer => "P{performer}").join(", ")}
    item: Waiata
    room: 1 x 1
    {all_rows.map(rows => "formation: Next\nrow: {rows}").join("\n")}
    """)
  for line in lines {
    listed = line.listed.filter(each => each != line.leader).map(each => Size(each))
    if not listed.is_empty() { show.understudies[line.leader] = listed }
  }

  show
}

// Who may stand in each place once the understudies are chosen, or none if they can't be.
fn allowed_today(show: Show, places: [Drawn<Word>]) -> List<List<Int>>? {
  away = show.stages[0].away
  fixed = places.filter(place => place.word.is_fixed).map(place => place.word.allowed[0])
  var leaders = List<Int>(), lists = List<List<Int>>()
  for leader, listed in show.understudies {
    if not away.has(leader) or not fixed.has(leader) { continue }
    leaders.push(leader)
    lists.push(
      listed.filter(each => not away.has(each) and not fixed.has(each)).map(each => Int(each))
    )
  }

  ways = all_ways(lists)
  chosen = try ways.first()
  places.map(place => {
    if place.word.is_fixed and leaders.find(place.word.allowed[0]) is some(at) {
      return List.filled(1, chosen[at])
    }

    place.word.allowed.filter(each => not away.has(each))
  })
}

fn model_layout(drawn: [Drawn<Word>], take layout: Layout) -> Layout {
  for at, place in drawn {
    if place.word.is_fixed { layout.places[at].who = :fixed(place.word.allowed[0]) }
  }

  layout
}

fn model_filled(drawn: [Drawn<Word>], places: [Place], allowed: [List<Int>]) -> List<Size> {
  all: List<Size> = [0, 1, 2, 3, 4]
  var filled = all.filter(at => drawn[at].word.is_fixed and not allowed[at].is_empty())

  // Places are written from the audience's left, and sorts are stable.
  free = all.filter(at => not drawn[at].word.is_fixed)
  for next in free.sorted_by(at => places[at].at.left.abs()).sorted_by(at => places[at].at.back) {
    if not all_ways((filled + [next]).map(at => allowed[at])).is_empty() { filled.push(next) }
  }

  filled.sorted()
}

fn count_unmoved(usual: Scene, places: [Place], performer_at: [Int]) -> Int {
  List.filled_by(places.size, at => at).count(at => usual.spot(performer_at[at]) == places[at].at)
}

test "matches trying every way" (
  drawn: [[Drawn<Word>; 5]; 2],
  lines: [Line; 2],
  away: [Performer; 2],
  also_away: Performer?,
) {
  formations = drawn.map(places => made_valid(places))
  show = show_of(formations, lines, [away[0], away[1], also_away else away[0]])
  usual = plan_stage(show, show.stages[0])
  allowed = formations.filter_map(places => allowed_today(show, places))
  if allowed.size < formations.size {
    expect first_plan(show) fails ShortHanded { is_everyone_away: false, .. }
    return
  }

  scenes = first_plan(show).scenes
  expect scenes.map(scene => scene.layout)
    == List.filled_by(usual.size, at => model_layout(formations[at], usual[at].layout))
  for at, scene in scenes {
    filled = model_filled(formations[at], scene.layout.places, allowed[at])
    places = filled.map(place => scene.layout.places[place])
    by_spot = Map.of(scene.lineup(), ((performer, place)) => (place.at, Int(performer)))
    expect by_spot.size == 5 - show.stages[0].away.size and scene.turnout.filled == filled

    ways = all_ways(filled.map(place => allowed[at][place]))
    chosen = places.map(place => by_spot[place.at])
    expect ways.has(chosen)
    unmoved = count_unmoved(usual[at], places, chosen)
    if at == 0 {
      expect ways.all(other => count_unmoved(usual[0], places, other) <= unmoved)
      shifted = true_walking(usual[0], places, chosen)
      for other in ways.filter(way => count_unmoved(usual[0], places, way) == unmoved) {
        expect shifted <= true_walking(usual[0], places, other) + 0.00001
      }

      continue
    }

    // Totals that are within a millimetre count as the same.
    walked = true_walking(scenes[at - 1], places, chosen)
    expect ways.all(other => walked <= true_walking(scenes[at - 1], places, other) + 1.00001)

    least = ways.map(other => true_walking(scenes[at - 1], places, other)).min()
      else panic("there's a way")
    for other in ways {
      walk = true_walking(scenes[at - 1], places, other)
      if walk > least + 0.99999 { continue }
      expect count_unmoved(usual[at], places, other) <= unmoved
      if walk > least + 1e-9 or count_unmoved(usual[at], places, other) < unmoved { continue }

      // Evenness is judged on whole millimetres, which changes a square by up to twice the walk.
      expect unevenness(scenes[at - 1], places, chosen)
        <= unevenness(scenes[at - 1], places, other) + 2.0 * (least + 4.0)
    }
  }
}

test "rounding doesn't take anyone on a diagonal off their usual mark" {
  var show = quartet([
    "Ana, 3 gaps / gap, Hemi, 2 gaps / 2 gaps, Kiri, gap / 3 gaps, Tama",
    "anyone, 3 gaps / gap, anyone, 2 gaps / 2 gaps, anyone, gap / 3 gaps, anyone",
  ])
  show.items[0].spread = Extent { across: 1000, deep: 100 * each(10..=20) }
  show.stages[0].away = Set.of([0])
  plan = first_plan(show)
  expect plan.scenes[1].place_of == [1, 2, 0]
}

// The second formation of a row that walks far to one side, and a step back. Changing its order
// adds very little to the walking.
fn after_long_walk(gaps: Int, away: Size) -> List<Size> {
  var show = quartet(["Ana, Hemi, Kiri, Tama, {gaps} gaps", "gap / {gaps} gaps, 4 anyone"])
  show.stages[0].size = Extent { across: 200_000, deep: 2000 }
  show.stages[0].away = Set.of([away])
  first_plan(show).scenes[1].place_of
}

test "usual marks are worth less than a millimetre of walking, in all" {
  // Keeping Hemi and Kiri on their marks adds 0.95 mm at 16 gaps, and one of them 0.99 mm at 11.
  gaps = each(4..40)
  [hemi, kiri, _] = after_long_walk(gaps, away: 0) else panic("three are present")
  expect [hemi == 1, kiri == 2].count(is_kept => is_kept)
    == if gaps >= 16 { 2 } else if gaps >= 11 { 1 } else { 0 }
}

test "near ties move nobody when everyone's usual mark is filled" {
  expect after_long_walk(each(4..100), away: 3) == [0, 1, 2]
}

// A row that shifts sideways by `gaps` metres, and back by `back` millimetres.
fn plan_shifting_row(count: Size, gaps: Size, back: Size, away: [Size]) -> Plan {
  var show = read_show(shifting_row(count, gaps))
  show.items[1].room = show.items[0].room
  show.items[1].spread = Extent { across: 1000, deep: 2000 + 2 * back }
  show.stages[0].away = Set.of(away)
  first_plan(show)
}

fn changed_marks(plan: Plan) -> Int {
  plan.scenes[1].turnout.present.count(performer => plan.moved_from(1, performer) is not none)
}

// The walking that's left once the first few people have the places in `taken`, if the rest keep
// their order. Between parallel rows, no other order is shorter.
fn walking_in_order(walks: [List<F64>], first: Size, taken: Int) -> F64 {
  var total = 0.0, person = first
  for place in 0..walks.size {
    if ((taken >> place) & 1) == 1 { continue }
    total += walks[person][place]
    person += 1
  }

  total
}

// The fewest marks that a shifting row can change for `spare` millimetres more than the least
// walking. It tries each person in every place, and keeps the least walking for each set of taken
// places and count of changed marks.
fn fewest_changed_marks(plan: Plan, spare: F64) -> Int {
  starts = plan.scenes[0].lineup().sorted_by(((_, place)) => place.at.left)
  ends = plan.scenes[1].filled_spots()
  walks = starts.map(
    ((_, start)) => ends.map(
      end => F64(end.left - start.at.left).hypot(F64(end.back - start.at.back))
    )
  )
  limit = walking_in_order(walks, 0, 0) + spare

  var ways = Map.of_pairs([(0, Map.of_pairs([(0, 0.0)]))])
  for person, (performer, _) in starts {
    var next = Map<Int, Map<Int, F64>>()
    for taken, by_changed in ways {
      for place, end in ends {
        now_taken = taken | (1 << place)
        if now_taken == taken { continue }
        rest = walking_in_order(walks, person + 1, now_taken)
        added = if end == plan.usual[1].spot(performer) { 0 } else { 1 }
        for changed, walked in by_changed {
          total = walked + walks[person][place]
          if total + rest > limit { continue }
          edit known = next.get_or_insert(now_taken, Map()).get_or_insert(changed + added, total)
          known = min(known, total)
        }
      }
    }

    ways = next
  }

  ways.values()[0].keys().min() else panic("keeping their order is within the limit")
}

type RowLength = Int where 14 <= it <= 36
type Shift = Int where 3 <= it <= 7
type StepsBack = Int where 1 <= it <= 3
type NearEnd = Int where 0 <= it < 8

test "a long row that shifts sideways changes the fewest marks" (
  count: RowLength,
  gaps: Shift,
  back: StepsBack,
  away: NearEnd,
  also_away: [NearEnd?; 2],
) {
  set_time_limit(120s)
  all_away: List<Size> = [away, also_away[0] else away, also_away[1] else away]
  plan = plan_shifting_row(count, gaps, 50 * back, all_away)

  // The plan's walks are rounded to nanometres.
  expect fewest_changed_marks(plan, 1.0001) <= changed_marks(plan)
  expect changed_marks(plan) <= fewest_changed_marks(plan, 0.9999)
}

test "a row that's too long for any splits still spends its millimetre" {
  set_time_limit(120s)

  // Keeping one person on their mark takes their neighbour past them, which adds this much.
  added = 4000.0.hypot(50.0) + 6000.0.hypot(50.0) - 2.0 * 5000.0.hypot(50.0)
  expect F64(changed_marks(plan_shifting_row(450, 6, 50, [0]))) == 449.0 - (1.0 / added).floor()
}
