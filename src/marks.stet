// Tape marks: the spots that each item's formations use, with their names and measurements.
import unicode
import ./length { Point, in_metres }
import ./plan { Plan, Scene }
import ./show { Show }

// All of a stage's marks. Each item has its own, from the front row back.
pub type Marks { by_item: List<Map<Point, Mark>> }

// `scenes` are the numbers of the formations that use the mark.
data Mark { name: Text, scenes: List<Int> }

// Marks come from the whole group's scenes, so an absence never changes them.
pub fn Marks.new(show: Show, plan: Plan) -> Marks {
  Marks { by_item: List.filled_by(show.items.size, item => item_marks(plan.usual, item)) }
}

// Rows are lettered from the front, and marks are numbered from the audience's left.
fn item_marks(scenes: [Scene], item: Size) -> Map<Point, Mark> {
  var used = Map<Point, List<Int>>()
  for at, scene in scenes {
    if scene.layout.item != item { continue }
    for place in scene.layout.places { used.get_or_insert(place.at, []).push(at + 1) }
  }

  var by_point = Map<Point, Mark>()
  points = used.keys().sorted_by(point => (point.back, point.left))
  for row, in_row in points.chunks_by(point => point.back) {
    for position, point in in_row {
      by_point[point] = Mark { name: "{row_letters(row)}{position + 1}", scenes: used[point] }
    }
  }

  by_point
}

pub fn Marks.name(self, item: Size, point: Point) -> Str { @by_item[item][point].name }

// A to Z, then AA, AB and so on.
fn row_letters(row: Size) -> Text {
  letter = "{Char(u8(65 + row % 26))}"
  if row < 26 { letter } else { row_letters(row / 26 - 1) + letter }
}

pub fn from_centre(point: Point) -> Text {
  if point.left == 0 { return "on the centre line" }
  "{in_metres(point.left.abs())} m {if point.left > 0 { "left" } else { "right" }} of centre"
}

pub fn tape_sheet(show: Show, plan: Plan, marks: Marks) -> Text {
  var sheet = """
    {show.title}
    Tape marks for {plan.stage.name}, {plan.stage.size}

    Run a centre line straight back from the middle of the front edge, and measure from those two.
    Left and right are the performers' own, as they face the audience.
    Each item has its own marks, so give each its own colour of tape.

    """
  for index, item in show.items {
    by_point = marks.by_item[index]
    var rows: List<List<Text>> = [["Mark", "From the front", "Across", "Formations"]]
    for point, mark in by_point {
      numbers = mark.scenes.map(number => "{number}").join(", ")
      rows.push([mark.name, "{in_metres(point.back)} m", from_centre(point), numbers])
    }

    sheet.add("\n{item.name}: {by_point.size.with_noun("mark", "marks")}\n")
    sheet.add(unicode.format_table(rows, [:left, :right]))
  }

  sheet
}

expect [0, 25, 26, 701, 702].map(row => row_letters(row)) == ["A", "Z", "AA", "ZZ", "AAA"]
