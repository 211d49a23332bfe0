// The terms in which layouts are claimed to be right. They call none of the code that they judge.
part of layout

pub spec fn are_clear(a: Point, b: Point, across: Int, deep: Int) -> Bool {
  (a.left - b.left).abs() >= across or (a.back - b.back).abs() >= deep
}

// Whether a rectangle that's centred on `at` lies inside the stage's margins.
pub spec fn is_on_stage(at: Point, across: Int, deep: Int, stage: Stage) -> Bool {
  2 * at.left.abs() + across <= stage.size.across - 2 * stage.margin
    and 2 * at.back - deep >= 2 * stage.margin
    and 2 * at.back + deep <= 2 * (stage.size.deep - stage.margin)
}

// Whether each place has a rectangle of this size to itself, on the stage.
pub spec fn all_have(places: [Place], across: Int, deep: Int, stage: Stage) -> Bool {
  (every place in places { is_on_stage(place.at, across, deep, stage) })
    and every i in 0..places.size {
      every j in 0..i { are_clear(places[i].at, places[j].at, across, deep) }
    }
}

pub spec fn keeps_room(layout: Layout, items: [Item], stage: Stage) -> Bool {
  items.get(layout.item) is some(item)
    and all_have(layout.places, item.room.across, item.room.deep, stage)
    and all_have(layout.places, 2 * item.poi_reach, 2 * item.poi_reach, stage)
}

// The position of each item with that of each of its formations, in the order that they're listed.
pub spec fn running_order(items: [Item]) -> [(Int, Int)] {
  last = items.last() else return []
  running_order(items[..items.size - 1])
    + range_list(0, last.formations.size).map(formation => (items.size - 1, formation))
}

pub spec fn position_of(layout: Layout) -> (Int, Int) { (layout.item, layout.formation) }

// The closest spacing that an item allows.
pub spec fn least_across(item: Item) -> Int { max(item.room.across, 2 * item.poi_reach) }

pub spec fn least_deep(item: Item) -> Int { max(item.room.deep, 2 * item.poi_reach) }

// How many half steps a cell is from the middle of its row, toward the audience's right.
spec fn off_centre(position: Int, cells: Int) -> Int { position - (cells - 1 - position) }

spec fn is_all_gaps(row: Row) -> Bool {
  every cell in row.cells { cell is none }
}

// The tutors have to allow it, and there have to be two cells to part.
spec fn can_fold(row: Row) -> Bool { row.may_fold and row.cells.size >= 2 }

spec fn must_fold(row: Row, most_across: Int) -> Bool {
  can_fold(row) and any position, cell in row.cells {
    cell is not none and off_centre(position, row.cells.size).abs() >= most_across
  }
}

// Whether each row folds, if only `most_across` performers can stand side by side.
spec fn folds_within(rows: [Row], most_across: Int) -> [Bool] {
  rows.map(row => must_fold(row, most_across))
}

// Whether there's a place among every second cell of a row, starting from `first`.
spec fn has_place_in_half(row: Row, first: Int) -> Bool {
  any position, cell in row.cells { position % 2 == first and cell is not none }
}

// A folded row only takes a second row if someone stands in each half.
spec fn takes_two_rows(rows: [Row], folds: [Bool], index: Int) -> Bool {
  folds.get(index) == true
    and rows.get(index) is some(row)
    and has_place_in_half(row, 0)
    and has_place_in_half(row, 1)
}

// How many rows stand in front of the tutors' row `index`.
spec fn rows_before(rows: [Row], folds: [Bool], index: Int) -> Int {
  index + range_list(0, index).count(earlier => takes_two_rows(rows, folds, earlier))
}

// A row of the grid, counted from the front, and a number of half steps from the centre line.
spec data OnGrid { row: Int, column: Int }

// Where a cell of the tutors' row `index` belongs. If the row folds, each half is centred, and
// every second cell steps back if the other half has someone to stand in front.
spec fn on_grid(rows: [Row], index: Int, position: Int, folds: [Bool]) -> OnGrid {
  (front, cells) = (rows_before(rows, folds, index), rows.get(index)?.cells.size else 0)
  if folds.get(index) != true {
    OnGrid { row: front, column: off_centre(position, cells) }
  } else if position % 2 == 0 {
    OnGrid { row: front, column: off_centre(position / 2, cells - cells / 2) }
  } else {
    row = if takes_two_rows(rows, folds, index) { front + 1 } else { front }
    OnGrid { row, column: off_centre(position / 2, cells / 2) }
  }
}

// Whether `at` is that point of the grid, whose first row is half a step behind the margin.
spec fn is_at(at: Point, grid: OnGrid, spacing: Span, stage: Stage) -> Bool {
  2 * at.left == grid.column * spacing.across
    and 2 * (at.back - stage.margin) == (2 * grid.row + 1) * spacing.deep
}

// Whether the places are just those of the tutors' rows, each where they drew it and for whom.
spec fn are_as_drawn(
  places: [Place],
  rows: [Row],
  folds: [Bool],
  spacing: Span,
  stage: Stage,
) -> Bool {
  opaque

  (every index, row in rows {
    every position, cell in row.cells {
      cell is none or any place in places {
        cell == place.who and is_at(place.at, on_grid(rows, index, position, folds), spacing, stage)
      }
    }
  })
    and every place in places {
      any index, row in rows {
        any position, cell in row.cells {
          cell == place.who
            and is_at(place.at, on_grid(rows, index, position, folds), spacing, stage)
        }
      }
    }
}

// How many performers can stand side by side in an item, on a floor of this width.
spec fn most_abreast(item: Item, width: Int) -> Int { width / least_across(item) }

// Whether spacing is at least the item's room, and grows no further than its spread.
spec fn is_allowed_spacing(spacing: Span, item: Item) -> Bool {
  (across, deep) = (least_across(item), least_deep(item))
  if item.spread is some(spread) {
    across <= spacing.across <= max(across, spread.across)
      and deep <= spacing.deep <= max(deep, spread.deep)
  } else {
    across <= spacing.across <= 2 * across and deep <= spacing.deep <= 2 * deep
  }
}

// Whether a layout is the formation that it names, with just the rows folded that have to be.
pub spec fn follows_rows(layout: Layout, items: [Item], stage: Stage) -> Bool {
  item = items.get(layout.item) else return false
  formation = item.formations.get(layout.formation) else return false
  folds = folds_within(formation.rows, most_abreast(item, stage.size.across - 2 * stage.margin))
  is_allowed_spacing(layout.spacing, item)
    and are_as_drawn(layout.places, formation.rows, folds, layout.spacing, stage)
}

// The tutors' rows for the formation that a layout names.
pub spec fn rows_of(layout: Layout, items: [Item]) -> [Row] {
  item = items.get(layout.item) else return []
  formation = item.formations.get(layout.formation) else return []
  formation.rows
}

// Whether `at` is where the tutors would look for a cell of a row that isn't folded: as far along
// the row as they drew it, and moved back by no more than the rows in front of it that may fold.
pub spec fn is_unmoved(
  at: Point,
  rows: [Row],
  index: Int,
  position: Int,
  spacing: Span,
  stage: Stage,
) -> Bool {
  row = rows.get(index) else return false
  further = range_list(0, index).count(earlier => rows.get(earlier)?.may_fold == true)
  2 * at.left == (2 * position + 1 - row.cells.size) * spacing.across
    and (2 * index + 1) * spacing.deep
      <= 2 * (at.back - stage.margin)
      <= (2 * (index + further) + 1) * spacing.deep
}

// Whether every place of these rows is on a grid that's this many steps wide and deep.
spec fn is_within(rows: [Row], folds: [Bool], across: Int, deep: Int) -> Bool {
  every index, row in rows {
    every position, cell in row.cells {
      grid = on_grid(rows, index, position, folds)
      cell is none or grid.column.abs() < across and grid.row < deep
    }
  }
}

// The same for all of an item's formations, when they're folded to be `most_across` steps wide.
spec fn grid_holds(item: Item, most_across: Int, across: Int, deep: Int) -> Bool {
  across >= 1 and deep >= 1 and every formation in item.formations {
    is_within(formation.rows, folds_within(formation.rows, most_across), across, deep)
  }
}

// Whether an item fits a stage of this size at its closest spacing. If it doesn't, no other spacing
// or folding would help, as `nothing_else_fits` shows.
pub spec fn fits(item: Item, across: Int, deep: Int, margin: Int) -> Bool {
  abreast = most_abreast(item, across - 2 * margin)
  grid_holds(item, abreast, abreast, (deep - 2 * margin) / least_deep(item))
}

pub spec fn all_fit(items: [Item], stage: Stage) -> Bool {
  every item in items { fits(item, stage.size.across, stage.size.deep, stage.margin) }
}

// What an item's size, in the refusal of a stage of this `width`, promises about a stage of another
// size with the same margins.
spec fn is_true_of(needed: Span, item: Item, width: Int, margin: Int, other: Span) -> Bool {
  Span { across, deep } = other
  if not fits(item, across, deep, margin) { return across < needed.across or deep < needed.deep }

  // The refusal asks for no more width than it has to, and for no more depth at that width.
  (needed.across <= width or needed.across <= across)
    and (needed.deep <= deep or across > max(needed.across, width))
}

spec fn is_size_needed(needed: Span, item: Item, width: Int, margin: Int) -> Bool {
  every other: Span { is_true_of(needed, item, width, margin, other) }
}

spec fn is_misfit(misfit: Misfit, items: [Item], stage: Stage) -> Bool {
  items.get(misfit.item) is some(item)
    and not fits(item, stage.size.across, stage.size.deep, stage.margin)
    and is_size_needed(misfit.needed, item, stage.size.across, stage.margin)
}

spec fn holds_all(size: Span, items: [Item], margin: Int) -> Bool {
  every item in items { fits(item, size.across, size.deep, margin) }
}

// Whether the stage would hold every item if it grew to this size. If it's wider, no less width
// would do at any depth, and if it's deeper, no less depth would do at that width.
spec fn is_size_for_all(size: Span, items: [Item], stage: Stage) -> Bool {
  size.across >= stage.size.across
    and size.deep >= stage.size.deep
    and holds_all(size, items, stage.margin)
    and every other: Span {
      if holds_all(other, items, stage.margin) {
        size.across <= max(other.across, stage.size.across)
          and (size.deep <= max(other.deep, stage.size.deep) or other.across > size.across)
      }
    }
}

// Whether a refusal names just the items that don't fit, in order, and gives the right sizes.
pub spec fn is_too_small(problem: TooSmall, items: [Item], stage: Stage) -> Bool {
  TooSmall { misfits, whole_show } = problem
  misfits.size > 0
    and (every misfit in misfits { is_misfit(misfit, items, stage) })
    and (every at in 1..misfits.size { misfits[at - 1].item < misfits[at].item })
    and (every index, item in items {
      fits(item, stage.size.across, stage.size.deep, stage.margin)
        or any misfit in misfits { misfit.item == index }
    })
    and is_size_for_all(whole_show, items, stage)
}

spec fn are_allowed_folds(folds: [Bool], rows: [Row]) -> Bool {
  every index, row in rows { folds.get(index) != true or can_fold(row) }
}

// Any way that someone might try to lay a formation out, with folds and spacing of their choice.
pub spec data Attempt { folds: List<Bool>, spacing: Span, places: List<Place> }

spec fn Attempt.works(self, item: Item, rows: [Row], stage: Stage) -> Bool {
  are_allowed_folds(@folds, rows)
    and are_as_drawn(@places, rows, @folds, @spacing, stage)
    and @spacing.across >= least_across(item)
    and @spacing.deep >= least_deep(item)
    and all_have(@places, item.room.across, item.room.deep, stage)
    and all_have(@places, 2 * item.poi_reach, 2 * item.poi_reach, stage)
}

// If anyone can lay out each of an item's formations on a stage, that stage isn't refused for it.
pub proof fn nothing_else_fits(item: Item, stage: Stage, attempts: [Attempt]) {
  require attempts.size == item.formations.size
  require attempts.size > 0, attempts[0].places.size > 0
  require every at, attempt in attempts { attempt.works(item, item.formations[at].rows, stage) }
  claim fits(item, stage.size.across, stage.size.deep, stage.margin)

  across = most_abreast(item, stage.size.across - 2 * stage.margin)
  deep = (stage.size.deep - 2 * stage.margin) / least_deep(item)
  prove every at, formation in item.formations {
    is_within(formation.rows, folds_within(formation.rows, across), across, deep)
  } by {
    attempt_is_within(attempts[at], item, formation.rows, stage)
  }
}
