import ./length { Extent }
import ./show { Formation }

// Each string is a row, with `o` for a place and `.` for a gap.
fn drawn(rows: [Str]) -> Formation {
  Formation {
    name: "Drawn",
    rows: rows.map(row => Row {
      cells: row.bytes.map(cell => if cell == 'o' { some(Who.anyone) } else { none }),
    }),
  }
}

fn item_of(formations: List<Formation>) -> Item {
  Item { name: "Haka", room: Extent { across: 850, deep: 1000 }, formations }
}

fn stage_of(across: Int, deep: Int, margin: Int = 0) -> Stage {
  Stage { name: "Hall", size: Extent { across, deep }, margin }
}

fn points(layout: Layout) -> List<(Int, Int)> {
  layout.places.map(place => (place.at.left, place.at.back))
}

// What's refused on a stage that's too small.
fn misfits_on(items: [Item], stage: Stage) -> List<Misfit> {
  _ = lay_out(items, stage) catch problem { return problem.misfits }
  []
}

test "rows are centred, start at the front, and stand in each other's windows" {
  layouts = lay_out([item_of([drawn(["o.o", "oo"])])], stage_of(4000, 3400, margin: 500))
  expect points(layouts[0]) == [(-1000, 1100), (1000, 1100), (-500, 2300), (500, 2300)]
}

test "spacing follows the stage, from the room up to twice the room" {
  items = [item_of([drawn(["oooo", "ooo"])])]
  expect lay_out(items, stage_of(3400, 2000))[0].spacing == Span { across: 850, deep: 1000 }
  expect lay_out(items, stage_of(5000, 3100))[0].spacing == Span { across: 1200, deep: 1500 }
  expect lay_out(items, stage_of(30_000, 30_000))[0].spacing == Span { across: 1700, deep: 2000 }
}

test "the tutors' spread replaces the default" {
  item = Item { ..item_of([drawn(["oo"])]), spread: Extent { across: 3050, deep: 1000 } }
  expect lay_out([item], stage_of(30_000, 30_000))[0].spacing == Span { across: 3050, deep: 1000 }
}

test "a stage that's a centimetre short is refused, with the size that's needed" {
  items = [item_of([drawn(["o"])]), item_of([drawn(["oooo", "ooo"])])]
  stage = each(stage_of(3590, 2200, margin: 100), stage_of(3600, 2190, margin: 100))
  expect misfits_on(items, stage) == [Misfit { item: 1, needed: Span { across: 3600, deep: 2200 } }]
}

test "poi widen the room" {
  item = Item { ..item_of([drawn(["oo", "oo"])]), poi_reach: 700 }
  expect lay_out([item], stage_of(2800, 2800))[0].spacing == Span { across: 1400, deep: 1400 }
  expect lay_out([item], stage_of(2790, 2800)) fails TooSmall { .. }
}

test "an item's formations share one grid" {
  layouts = lay_out([item_of([drawn(["ooooo"]), drawn(["ooo", "o.o"])])], stage_of(5000, 2000))
  expect points(layouts[1])[..3] == points(layouts[0])[1..4]
}

test "gaps at the ends and at the back need no floor" {
  expect points(lay_out([item_of([drawn(["..o..", "."])])], stage_of(850, 1000))[0]) == [(0, 500)]
}

fn folding(cells: Int) -> Item {
  row = Row { cells: List.filled_by(cells, index => some(Who.group(index))), may_fold: true }
  item_of([Formation { name: "Folding", rows: [row, Row { cells: [some(:fixed(0))] }] }])
}

test "a row folds only where it has to, and the rows behind it move back" {
  expect lay_out([folding(5)], stage_of(4250, 3000))[0].places.map(place => place.at.back)
    == [750, 750, 750, 750, 750, 2250]

  narrow = lay_out([folding(5)], stage_of(4240, 3000))[0]
  expect points(narrow)
    == [(-1400, 500), (0, 500), (1400, 500), (-700, 1500), (700, 1500), (0, 2500)]
  expect narrow.places.map(place => place.who)
    == [:group(0), :group(2), :group(4), :group(1), :group(3), :fixed(0)]
}

test "an even row folds into pairs, one behind the other" {
  expect points(lay_out([folding(4)], stage_of(2000, 3000))[0])
    == [(-500, 500), (500, 500), (-500, 1500), (500, 1500), (0, 2500)]
}

test "gaps fold with their row" {
  var formation = drawn([".oo.oo", "o.o.o", "o"])
  for edit row in formation.rows { row.may_fold = true }
  expect points(lay_out([item_of([formation])], stage_of(3000, 4000))[0]) == [
    (0, 500),
    (1000, 500),
    (-1000, 1500),
    (1000, 1500),
    (-1000, 2500),
    (0, 2500),
    (1000, 2500),
    (0, 3500),
  ]
}

test "a folded row still needs its room" {
  stage = each(stage_of(2540, 3000), stage_of(2550, 2990))
  expect misfits_on([folding(5)], stage)
    == [Misfit { item: 0, needed: Span { across: 2550, deep: 3000 } }]
}

test "the size that's needed has no depth for a fold that its width would undo" {
  var formation = drawn(["ooooo", "oooooo"])
  formation.rows[0].may_fold = true
  items = [item_of([formation])]
  expect lay_out(items, stage_of(5100, 2000)) succeeds
  expect misfits_on(items, stage_of(each(500, 4000, 5090), 2000))
    == [Misfit { item: 0, needed: Span { across: 5100, deep: 2000 } }]
}

type Decimetres = Int where 1 <= it <= 90

test "a stage is refused only if someone would be off it at the closest spacing" (
  drawing: List<List<Who?>>,
  across: Decimetres,
  deep: Decimetres,
) {
  rows = drawing.map(cells => Row { cells })
  stage = stage_of(800 + 100 * across, 900 + 100 * deep)
  var fits = true, cells = List<Who>()
  for number, row in rows {
    for position, cell in row.cells {
      who = cell else continue
      cells.push(who)
      left_side = (stage.size.across - 850 * row.cells.size) / 2 + 850 * position
      if left_side < 0 or left_side + 850 > stage.size.across { fits = false }
      if 1000 * (number + 1) > stage.size.deep { fits = false }
    }
  }

  items = [item_of([Formation { name: "Generated", rows }])]
  if fits {
    expect lay_out(items, stage)[0].places.map(place => place.who) == cells
  } else {
    expect lay_out(items, stage) fails TooSmall { .. }
  }
}

type Taken = List<Bool> where 1 <= it.size <= 8
type Abreast = Int where 1 <= it <= 8

test "the only rows that nobody stands in are the tutors' own" (
  drawing: [Taken; 3],
  abreast: Abreast,
) {
  // Each place is for the group with its row's number. The last row shows where the others end.
  var rows = List<Row>()
  for number, taken in drawing {
    cells = taken.map(is_place => if is_place { some(Who.group(number)) } else { none })
    rows.push(Row { cells, may_fold: true })
  }

  rows.push(Row { cells: [some(:group(drawing.size))] })
  var item = item_of([Formation { name: "Generated", rows }])
  item.spread = item.room
  longest = drawing.map(taken => taken.size).max() else panic("there are rows")
  places = lay_out([item], stage_of(850 * max(abreast, longest.ceil_div(2)), 7000))[0].places

  var next = 500
  for number in 0..rows.size {
    backs = Set.of(places.filter(place => place.who == :group(number)).map(place => place.at.back))
    expect backs.all(back => next <= back < next + 1000 * backs.size)
    next += 1000 * max(backs.size, 1)
  }
}
