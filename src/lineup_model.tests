// What the slow models in plan.tests and plan_around.tests share. It calls none of the planning
// code. A lineup is listed by place here, so `performer_at[at]` stands in `places[at]`.
import ./layout { Place }
import ./length { Point }
import ./plan { Scene }

// A place in a generated formation. Each model has its own words for who may stand there.
pub data Drawn<Word> { word: Word, after_gap: Bool, starts_row: Bool }

// The rows of a formation, as they follow its first "row:" in a show file.
pub fn written<Word>(places: [Drawn<Word>], text_of: fn(Word) -> Text) -> Text {
  var text = "gap"
  for place in places {
    text.add(if place.starts_row { "\nrow: " } else { ", " })
    if place.after_gap { text.add("gap, ") }
    text.add(text_of(place.word))
  }

  text
}

// Every way to take a different performer from each list, with the earlier choices first.
pub fn all_ways(lists: [List<Int>]) -> List<List<Int>> {
  var ways: List<List<Int>> = [[]]
  for list in lists {
    ways = ways.flat_map(way => list.filter(each => not way.has(each)).map(each => way + [each]))
  }

  ways
}

pub fn true_walking(from: Scene, places: [Place], performer_at: [Int]) -> F64 {
  true_walks(from, places, performer_at).sum()
}

// The sum of the squares of the walks, which is less when they're more even.
pub fn unevenness(from: Scene, places: [Place], performer_at: [Int]) -> F64 {
  true_walks(from, places, performer_at).sum(walk => walk.powi(2))
}

// In millimetres, with no rounding.
fn true_walks(from: Scene, places: [Place], performer_at: [Int]) -> List<F64> {
  List.filled_by(places.size, at => {
    (start, end) = (standing_at(from, performer_at[at]), places[at].at)
    F64(end.left - start.left).hypot(F64(end.back - start.back))
  })
}

fn standing_at(scene: Scene, performer: Size) -> Point {
  person = scene.turnout.present.find(performer) else panic("someone who's away has no place")
  scene.layout.places[scene.turnout.filled[scene.place_of[person]]].at
}
