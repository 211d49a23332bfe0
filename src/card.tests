import ./plan { first_plan }
import ./show_file { read_show }

// The audience sees Ana on their left in the first formation, so she's on the performers' right.
const sample = """
  performers: Ana, Hemi, Kiri
  stage: Porch
  size: 3 x 2
  item: Haka
  room: 1 x 1
  formation: Line
  row: 3 anyone
  formation: Wedge
  row: Hemi
  row: 2 anyone
  formation: Swap
  row: gap
  row: Kiri, Hemi, Ana
  """

fn all_directions(performer: Size, text: Str = sample) -> List<List<Text>> {
  show = read_show(text)
  plan = first_plan(show)
  marks = Marks(show, plan)
  card = Card { show, plan, marks, performer }
  List.filled_by(3, at => card.directions(at))
}

test "directions use the performer's own left and right" {
  expect all_directions(0) == [
    [
      "Mark A1",
      "0.50 m from the front, 1.00 m right of centre",
      "Start here",
      "Left: Hemi · Right: nobody",
    ],
    [
      "Mark B2",
      "1.50 m from the front, 0.50 m right of centre",
      "Walk 1.12 m: 1.00 m back, 0.50 m to your left",
      "Left: Kiri · Right: nobody",
    ],
    [
      "Mark B5, your fixed place",
      "1.50 m from the front, 1.00 m left of centre",
      "Walk 1.50 m to your left",
      "Left: nobody · Right: Hemi",
    ],
  ]
}

test "a move may be straight, or no move at all" {
  expect all_directions(1).map(lines => lines[2])
    == ["Start here", "Stay where you are", "Walk 1.00 m back"]
  expect move(Point { left: 0, back: 900 }, Point { left: -300, back: 500 })
    == "Walk 0.50 m: 0.40 m forward, 0.30 m to your right"
}

test "someone who's away isn't a neighbour" {
  directions = all_directions(
    0,
    sample.replace("size:", "away: Hemi\nsize:").replace("3 anyone", "Ana, Hemi, Kiri"),
  )
  expect directions.map(lines => lines[3])
    == ["Left: Kiri · Right: nobody", "Left: Kiri · Right: nobody", "Left: nobody · Right: Kiri"]
}

test "a panel says whom you stand in for, and your usual mark if it's changed" {
  text = sample
    .replace("size:", "away: Hemi\nunderstudy Hemi: Kiri\nsize:")
    .replace("Kiri, Hemi, Ana", "Kiri, anyone, Ana")
  expect all_directions(2, text).map(lines => lines[0]) == [
    "Mark A2, usually A3",
    "Mark A2, standing in for Hemi, usually B4",
    "Mark B1, your fixed place",
  ]
}
