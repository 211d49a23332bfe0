import ./layout { lay_out }
import ./length { in_metres }
import ./show_file { read_show }

type Count = Int where 0 <= it <= 6
type Decimetres = Int where 1 <= it <= 99

// A row with `gaps` gaps after its first `before` places.
data Line { before: Count, gaps: Count, after: Count, may_fold: Bool }

// The last cell keeps a row from being empty.
fn Line.written(self) -> Text {
  cells = "anyone, ".repeat(@before) + "gap, ".repeat(@gaps) + "anyone, ".repeat(@after)
  "row{if @may_fold { " may fold" } else { "" }}: {cells}anyone"
}

// An item of two formations. The second has everyone in two rows that may fold.
fn item_of(lines: [Line], has_poi: Bool) -> Text {
  count = lines.sum(line => line.before + line.after + 1)
  """
    performers: {List.filled_by(count, number => "P{number}").join(", ")}
    item: Poi
    room: 0.85 x 1
    poi: {if has_poi { "0.6" } else { "0" }}
    formation: Generated
    {lines.map(line => line.written()).join("\n")}
    formation: Halves
    row may fold: {count / 2} anyone
    row may fold: {count - count / 2} anyone
    """
}

// The size that the tutors are told to find, or none if this one will do.
fn size_asked_for(item: Str, across: Int, deep: Int) -> (Int, Int)? {
  size = "{in_metres(across)} x {in_metres(deep)}"
  show = read_show("stage: Hall\nsize: {size}\nmargin: 0.25\n{item}")
  _ = lay_out(show.items, show.stages[0]) catch problem {
    words = why_too_small(show, show.stages[0], problem)[0].words().list()
    ["Hall", "is", _, "x", _, "m,", "but", "Poi", "needs", width, "x", depth, "m,", ..] =
      words else panic("the message has no size")
    return (millimetres(width), millimetres(depth))
  }

  none
}

fn millimetres(metres: Str) -> Int {
  10 * (metres.replace(".", "").to_int() else panic("not a length"))
}

test "the size in a refusal is enough, and a centimetre less isn't" (
  lines: [Line; 2],
  has_poi: Bool,
  across: Decimetres,
  deep: Decimetres,
) {
  item = item_of(lines, has_poi)
  (width, depth) = size_asked_for(item, 100 * across, 100 * deep) else return
  expect size_asked_for(item, width, depth) is none
  expect size_asked_for(item, max(width, 100 * across), depth - 10) is not none
  if width > 100 * across {
    expect size_asked_for(item, width - 10, 1_000_000) is not none
  }
}
