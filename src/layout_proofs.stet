// The steps from the tutors' rows, through folded rows and slots, to places.
part of layout

// Whether the tutors' rows have a place for `who` at this point of the grid.
spec fn is_drawn(rows: [Row], folds: [Bool], who: Who, grid: OnGrid) -> Bool {
  any index, row in rows {
    any position, cell in row.cells {
      cell == who and on_grid(rows, index, position, folds) == grid
    }
  }
}

spec fn Slot.grid(self) -> OnGrid { OnGrid { row: @row, column: @column } }

spec fn are_slots_of(slots: [Slot], rows: [Row], folds: [Bool]) -> Bool {
  (every slot in slots { is_drawn(rows, folds, slot.who, slot.grid()) })
    and every index, row in rows {
      every position, cell in row.cells {
        cell is none or any slot in slots {
          cell == slot.who and slot.grid() == on_grid(rows, index, position, folds)
        }
      }
    }
}

// Whether `half` has every second cell of `row`, starting from `first`.
spec fn is_half(half: Row?, row: Row, first: Int) -> Bool {
  half is some(found)
    and found.cells.size == (row.cells.size + 1 - first) / 2
    and every at, cell in found.cells { row.cells.get(2 * at + first) == some(cell) }
}

spec fn is_fitted_at(fitted: [Row], front: Int, row: Row, folds: Bool) -> Bool {
  if not folds {
    fitted.get(front) == row
  } else if not has_place_in_half(row, 0) {
    is_half(fitted.get(front), row, 1)
  } else if not has_place_in_half(row, 1) {
    is_half(fitted.get(front), row, 0)
  } else {
    is_half(fitted.get(front), row, 0) and is_half(fitted.get(front + 1), row, 1)
  }
}

// Whether `fitted` is what folding makes of the first `count` rows.
spec fn is_folding(fitted: [Row], rows: [Row], folds: [Bool], count: Int) -> Bool {
  count <= rows.size
    and fitted.size == rows_before(rows, folds, count)
    and every index in 0..count {
      is_fitted_at(fitted, rows_before(rows, folds, index), rows[index], folds.get(index) == true)
    }
}

spec fn Slot.is_cell(self, index: Int, row: Row, position: Int) -> Bool {
  @row == index
    and @column == off_centre(position, row.cells.size)
    and row.cells.get(position) == some(some(@who))
}

spec fn Slot.is_in(self, rows: [Row]) -> Bool {
  rows.get(@row) is some(row) and @is_cell(@row, row, (@column + row.cells.size - 1) / 2)
}

// Whether each of a row's first `count` cells is a gap or has a slot.
spec fn cover(slots: [Slot], index: Int, row: Row, count: Int) -> Bool {
  every position, cell in row.cells {
    if position < count and cell is not none {
      any slot in slots { slot.is_cell(index, row, position) }
    }
  }
}

spec fn are_cells_of(slots: [Slot], rows: [Row]) -> Bool {
  (every slot in slots { slot.is_in(rows) })
    and every index, row in rows { cover(slots, index, row, row.cells.size) }
}

// Which of the first `count` rows a fitted row comes from.
spec fn source_of(rows: [Row], folds: [Bool], count: Int, fitted: Int) -> Int {
  claim if count >= 0 and 0 <= fitted < rows_before(rows, folds, count) {
    0 <= result < count
      and (fitted == rows_before(rows, folds, result)
        or takes_two_rows(rows, folds, result) and fitted == rows_before(rows, folds, result) + 1)
  }

  if count <= 0 or rows_before(rows, folds, count - 1) <= fitted {
    count - 1
  } else {
    source_of(rows, folds, count - 1, fitted)
  }
}

proof fn slot_is_drawn(slot: Slot, fitted: [Row], rows: [Row], folds: [Bool]) {
  require is_folding(fitted, rows, folds, rows.size), slot.is_in(fitted)
  claim is_drawn(rows, folds, slot.who, slot.grid())

  index = source_of(rows, folds, rows.size, slot.row)

  prove is_fitted_at(fitted, rows_before(rows, folds, index), rows[index], folds.get(index) == true)
}

proof fn cell_has_slot(
  slots: [Slot],
  fitted: [Row],
  rows: [Row],
  folds: [Bool],
  index: Int,
  position: Int,
) {
  require is_folding(fitted, rows, folds, rows.size), are_cells_of(slots, fitted)
  require 0 <= index < rows.size, 0 <= position < rows[index].cells.size

  spec cell = rows[index].cells[position]
  claim cell is none or any slot in slots {
    cell == slot.who and slot.grid() == on_grid(rows, index, position, folds)
  }
}

proof fn folding_keeps_cells(slots: [Slot], fitted: [Row], rows: [Row], folds: [Bool]) {
  require is_folding(fitted, rows, folds, rows.size), are_cells_of(slots, fitted)
  claim are_slots_of(slots, rows, folds)

  prove every slot in slots { is_drawn(rows, folds, slot.who, slot.grid()) } by {
    slot_is_drawn(slot, fitted, rows, folds)
  }

  prove every index, row in rows {
    every position, cell in row.cells {
      cell is none or any slot in slots {
        cell == slot.who and slot.grid() == on_grid(rows, index, position, folds)
      }
    }
  } by {
    cell_has_slot(slots, fitted, rows, folds, index, position)
  }
}

spec fn are_places_of(places: [Place], slots: [Slot], spacing: Span, stage: Stage) -> Bool {
  places.size == slots.size and every at, slot in slots {
    places[at].who == slot.who and is_at(places[at].at, slot.grid(), spacing, stage)
  }
}

proof fn placing_keeps_cells(
  places: [Place],
  slots: [Slot],
  rows: [Row],
  folds: [Bool],
  spacing: Span,
  stage: Stage,
) {
  require are_slots_of(slots, rows, folds), are_places_of(places, slots, spacing, stage)
  claim are_as_drawn(places, rows, folds, spacing, stage)
}

pub proof fn plain_row_is_unmoved(
  layout: Layout,
  items: [Item],
  stage: Stage,
  index: Int,
  position: Int,
) {
  spec rows = rows_of(layout, items)

  require follows_rows(layout, items, stage)
  require 0 <= index < rows.size, 0 <= position < rows[index].cells.size

  claim if not rows[index].may_fold and rows[index].cells[position] is some(who) {
    any place in layout.places {
      place.who == who and is_unmoved(place.at, rows, index, position, layout.spacing, stage)
    }
  }

  folds = folds_within(rows, most_abreast(items[layout.item], stage.size.across - 2 * stage.margin))
  unfold are_as_drawn(layout.places, rows, folds, layout.spacing, stage)
  prove range_list(0, index).count(earlier => takes_two_rows(rows, folds, earlier))
    <= range_list(0, index).count(earlier => rows.get(earlier)?.may_fold == true)
}
