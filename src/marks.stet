// Tape marks: the spots that an item's formations use, with their names and measurements.
import unicode
import ./length { Point, in_metres }
import ./plan { Scene }
import ./show { Show, Stage }

// One item's marks, from the front row back. `scenes` are the numbers of the formations that use
// one.
pub type Marks { by_point: Map<Point, Mark> }

data Mark { name: Text, scenes: List<Int> }

// Rows are lettered from the front, and marks are numbered from the audience's left.
pub fn Marks.new(scenes: [Scene], item: Size) -> Marks {
  var used = Map<Point, List<Int>>()
  for at, scene in scenes {
    if scene.layout.item != item { continue }
    for place in scene.layout.places { used.get_or_insert(place.at, []).push(at + 1) }
  }

  var by_point = Map<Point, Mark>()
  points = used.keys().sorted_by(point => (point.back, point.left))
  for row, in_row in points.chunks_by(point => point.back) {
    for position, point in in_row {
      by_point[point] = Mark { name: "{row_letters(row)}{position + 1}", scenes: used[point] }
    }
  }

  Marks { by_point }
}

pub fn Marks.name(self, point: Point) -> Str { @by_point[point].name }

// A to Z, then AA, AB and so on.
fn row_letters(row: Size) -> Text {
  letter = "{Char(u8(65 + row % 26))}"
  if row < 26 { letter } else { row_letters(row / 26 - 1) + letter }
}

pub fn from_centre(point: Point) -> Text {
  if point.left == 0 { return "on the centre line" }
  "{in_metres(point.left.abs())} m {if point.left > 0 { "left" } else { "right" }} of centre"
}

pub fn tape_sheet(show: Show, stage: Stage, scenes: [Scene]) -> Text {
  var sheet = """
    {show.title}
    Tape marks for {stage.name}, {stage.size}

    Run a centre line straight back from the middle of the front edge, and measure from those two.
    Left and right are the performers' own, as they face the audience.
    Each item has its own marks, so give each its own colour of tape.

    """
  for index, item in show.items {
    marks = Marks(scenes, index)
    var rows: List<List<Text>> = [["Mark", "From the front", "Across", "Formations"]]
    for point, mark in marks.by_point {
      numbers = mark.scenes.map(number => "{number}").join(", ")
      rows.push([mark.name, "{in_metres(point.back)} m", from_centre(point), numbers])
    }

    sheet.add("\n{item.name}: {marks.by_point.size.with_noun("mark", "marks")}\n")
    sheet.add(unicode.format_table(rows, [:left, :right]))
  }

  sheet
}

expect [0, 25, 26, 701, 702].map(row => row_letters(row)) == ["A", "Z", "AA", "ZZ", "AAA"]
