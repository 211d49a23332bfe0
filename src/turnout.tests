// Compares plans around absences with a slow model, which tries every way to place five people.
import ./layout { Layout }
import ./plan { Scene, plan_around, plan_stage }
import ./show_file { read_show }
import ./understudy { Uncovered }

type Performer = Int where 0 <= it < 5
type Leader = Int where 0 <= it < 3

// Someone's always away here, so a place for a group of one is fixed.
table Word | allowed: List<Int> | is_fixed: Bool {
  anyone   | [0, 1, 2, 3, 4]    | false
  poi      | [0, 2, 3]          | false
  altos    | [1, 3, 4]          | false
  p0       | [0]                | true
  p1       | [1]                | true
  p2       | [2]                | true
  solo     | [2]                | true
  caller   | [3]                | true
}

data Drawn { word: Word, after_gap: Bool, starts_row: Bool }
data Line { leader: Leader, listed: [Performer; 3] }

// A leader can only be named once, and the whole group has to be able to fill the places, so any
// word that would break those rules becomes `anyone`.
fn made_valid(drawn: [Drawn]) -> List<Drawn> {
  var places = drawn.map(place => Drawn { ..place, word: :anyone })
  for at, place in drawn {
    places[at] = place
    if all_ways(places.map(each => each.word.allowed)).is_empty() { places[at].word = :anyone }
  }

  places
}

fn written(places: [Drawn]) -> Text {
  var text = "formation: Next\nrow: gap"
  for place in places {
    text.add(if place.starts_row { "\nrow: " } else { ", " })
    text.add(if place.after_gap { "gap, {place.word.name}" } else { place.word.name })
  }

  text
}

fn show_of(formations: [List<Drawn>], lines: [Line], away: [Performer]) -> Show {
  var show = read_show("""
    performers: P0, P1, P2, P3, P4
    group poi: P0, P2, P3
    group altos: P1, P3, P4
    group solo: P2
    group caller: P3, P3
    stage: Hall
    size: 30 x 30
    away: {away.map(performer => "P{performer}").join(", ")}
    item: Waiata
    room: 1 x 1
    {formations.map(places => written(places)).join("\n")}
    """)
  for line in lines {
    listed = line.listed.filter(each => each != line.leader).map(each => Size(each))
    if not listed.is_empty() { show.understudies[line.leader] = listed }
  }

  show
}

// Every way to take a different performer from each list, with the earlier choices first.
fn all_ways(lists: [List<Int>]) -> List<List<Int>> {
  var ways: List<List<Int>> = [[]]
  for list in lists {
    ways = ways.flat_map(way => list.filter(each => not way.has(each)).map(each => way + [each]))
  }

  ways
}

// Who may stand in each place once the understudies are chosen, or none if they can't be.
fn allowed_today(show: Show, places: [Drawn]) -> List<List<Int>>? {
  away = show.stages[0].away
  fixed = places.filter(place => place.word.is_fixed).map(place => place.word.allowed[0])
  var leaders = List<Int>(), lists = List<List<Int>>()
  for leader, listed in show.understudies {
    if not away.has(leader) or not fixed.has(leader) { continue }
    leaders.push(leader)
    lists.push(
      listed.filter(each => not away.has(each) and not fixed.has(each)).map(each => Int(each))
    )
  }

  ways = all_ways(lists)
  chosen = try ways.first()
  places.map(place => {
    if place.word.is_fixed and leaders.find(place.word.allowed[0]) is some(at) {
      return List.filled(1, chosen[at])
    }

    place.word.allowed.filter(each => not away.has(each))
  })
}

fn model_layout(drawn: [Drawn], take layout: Layout) -> Layout {
  for at, place in drawn {
    if place.word.is_fixed { layout.places[at].who = :fixed(place.word.allowed[0]) }
  }

  layout
}

fn model_filled(drawn: [Drawn], places: [Place], allowed: [List<Int>]) -> List<Size> {
  all: List<Size> = [0, 1, 2, 3, 4]
  var filled = all.filter(at => drawn[at].word.is_fixed and not allowed[at].is_empty())

  // Places are written from the audience's left, and sorts are stable.
  free = all.filter(at => not drawn[at].word.is_fixed)
  for next in free.sorted_by(at => places[at].at.left.abs()).sorted_by(at => places[at].at.back) {
    if not all_ways((filled + [next]).map(at => allowed[at])).is_empty() { filled.push(next) }
  }

  filled.sorted()
}

fn true_walking(from: Scene, places: [Place], performers: [Int]) -> F64 {
  var total = 0.0
  for at, place in places {
    start = from.spot(performers[at])
    total += F64(place.at.left - start.left).hypot(F64(place.at.back - start.back))
  }

  total
}

// The sum of the squares of the walks, which is less when they're more even.
fn unevenness(from: Scene, places: [Place], performers: [Int]) -> F64 {
  List
    .filled_by(places.size, at => true_walking(from, [places[at]], [performers[at]]).powi(2))
    .sum()
}

fn count_unmoved(usual: Scene, places: [Place], performers: [Int]) -> Int {
  List.filled_by(places.size, at => at).count(at => usual.spot(performers[at]) == places[at].at)
}

test "matches trying every way" (
  drawn: [[Drawn; 5]; 2],
  lines: [Line; 2],
  away: [Performer; 2],
  also_away: Performer?,
) {
  formations = drawn.map(places => made_valid(places))
  show = show_of(formations, lines, [away[0], away[1], also_away else away[0]])
  usual = plan_stage(show, show.stages[0])
  allowed = formations.filter_map(places => allowed_today(show, places))
  if allowed.size < formations.size {
    expect plan_around(show, show.stages[0], usual) fails Uncovered { .. }
    return
  }

  scenes = plan_around(show, show.stages[0], usual).scenes
  expect scenes.map(scene => scene.layout)
    == List.filled_by(usual.size, at => model_layout(formations[at], usual[at].layout))
  for at, scene in scenes {
    filled = model_filled(formations[at], scene.layout.places, allowed[at])
    places = filled.map(place => scene.layout.places[place])
    performer_at = Map.of(scene.lineup(), ((performer, place)) => (place.at, Int(performer)))
    expect performer_at.size == 5 - show.stages[0].away.size and scene.turnout.filled == filled

    ways = all_ways(filled.map(place => allowed[at][place]))
    chosen = places.map(place => performer_at[place.at])
    expect ways.has(chosen)
    unmoved = count_unmoved(usual[at], places, chosen)
    if at == 0 {
      expect ways.all(other => count_unmoved(usual[0], places, other) <= unmoved)
      shifted = true_walking(usual[0], places, chosen)
      for other in ways.filter(way => count_unmoved(usual[0], places, way) == unmoved) {
        expect shifted <= true_walking(usual[0], places, other) + 0.00001
      }

      continue
    }

    // Totals that are within a millimetre count as the same.
    walked = true_walking(scenes[at - 1], places, chosen)
    expect ways.all(other => walked <= true_walking(scenes[at - 1], places, other) + 1.00001)

    least = ways.map(other => true_walking(scenes[at - 1], places, other)).min()
      else panic("there's a way")
    for other in ways {
      walk = true_walking(scenes[at - 1], places, other)
      if walk > least + 0.99999 { continue }
      expect count_unmoved(usual[at], places, other) <= unmoved
      if walk > least + 1e-9 or count_unmoved(usual[at], places, other) < unmoved { continue }

      // Evenness is judged on whole millimetres, which changes a square by up to twice the walk.
      expect unevenness(scenes[at - 1], places, chosen)
        <= unevenness(scenes[at - 1], places, other) + 2.0 * (least + 4.0)
    }
  }
}
