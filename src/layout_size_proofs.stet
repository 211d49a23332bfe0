// Why a stage is only refused when nothing would fit, and why the size that's asked for is right.
part of layout

proof fn attempt_is_within(attempt: Attempt, item: Item, rows: [Row], stage: Stage) {
  require attempt.works(item, rows, stage)

  spec across = most_abreast(item, stage.size.across - 2 * stage.margin)
  spec deep = (stage.size.deep - 2 * stage.margin) / least_deep(item)
  claim is_within(rows, folds_within(rows, across), across, deep)

  Attempt { folds, spacing, places } = attempt
  prove every index, row in rows {
    every position, cell in row.cells {
      grid = on_grid(rows, index, position, folds)
      cell is none or grid.column.abs() < across and grid.row < deep
    }
  } by {
    prove every place in places {
      grid = on_grid(rows, index, position, folds)
      if is_at(place.at, grid, spacing, stage) { grid.column.abs() < across and grid.row < deep }
    } by {
      on_stage_is_within(item, stage, spacing, place.at, on_grid(rows, index, position, folds))
    }
  }

  least_folding_holds(rows, folds, across, deep)
}

proof fn on_stage_is_within(item: Item, stage: Stage, spacing: Span, at: Point, grid: OnGrid) {
  require spacing.across >= least_across(item), spacing.deep >= least_deep(item), grid.row >= 0
  require is_on_stage(at, least_across(item), least_deep(item), stage)
  claim if is_at(at, grid, spacing, stage) {
    grid.column.abs() < most_abreast(item, stage.size.across - 2 * stage.margin)
      and grid.row < (stage.size.deep - 2 * stage.margin) / least_deep(item)
  }
}

proof fn steps_in(length: Int, step: Int, steps: Int) {
  require step > 0, steps > 0
  claim (length / step >= steps) == (length >= steps * step)
}

// Any folding that's narrow enough folds the rows that must, and folding others only adds depth.
proof fn least_folding_holds(rows: [Row], folds: [Bool], across: Int, deep: Int) {
  require are_allowed_folds(folds, rows), is_within(rows, folds, across, deep)
  claim is_within(rows, folds_within(rows, across), across, deep)

  least = folds_within(rows, across)
  prove every index in 0..rows.size { least.get(index) != true or folds.get(index) == true }
}

proof fn refolding_holds(
  item: Item,
  most_across: Int,
  across: Int,
  deep: Int,
  wider: Int,
  deeper: Int,
) {
  claim if grid_holds(item, most_across, across, deep) and wider >= across and deeper >= deep {
    grid_holds(item, wider, wider, deeper)
  }

  if grid_holds(item, most_across, across, deep) and wider >= across and deeper >= deep {
    prove every formation in item.formations {
      is_within(formation.rows, folds_within(formation.rows, wider), wider, deeper)
    } by {
      least_folding_holds(formation.rows, folds_within(formation.rows, most_across), wider, deeper)
    }
  }
}

// A row that's still too wide for `most_across` after folding is as narrow as it can be.
proof fn folding_is_narrowest(rows: [Row], most_across: Int, steps: Span, across: Int, deep: Int) {
  require is_within(rows, folds_within(rows, most_across), steps.across, steps.deep)
  require is_within(rows, folds_within(rows, across), across, deep)
  claim is_within(rows, folds_within(rows, most_across), max(across, most_across), steps.deep)
}

spec fn is_least_grid(steps: Span, item: Item, most_across: Int) -> Bool {
  grid_holds(item, most_across, steps.across, steps.deep)
    and not grid_holds(item, most_across, steps.across - 1, steps.deep)
    and not grid_holds(item, most_across, steps.across, steps.deep - 1)
}

// Whether some slot is at the side of the grid, and some slot at its back.
spec fn is_tight(steps: Span, formations: [List<Slot>]) -> Bool {
  (steps.across == 1 or any slots in formations {
    any slot in slots { slot.column.abs() + 1 == steps.across }
  })
    and (steps.deep == 1 or any slots in formations {
      any slot in slots { slot.row + 1 == steps.deep }
    })
}

spec fn are_slots_within(formations: [List<Slot>], item: Item, most_across: Int) -> Bool {
  formations.size == item.formations.size and every at, formation in item.formations {
    are_slots_of(formations[at], formation.rows, folds_within(formation.rows, most_across))
  }
}

proof fn tight_grid_is_least(steps: Span, formations: [List<Slot>], item: Item, most_across: Int) {
  require are_slots_within(formations, item, most_across), is_tight(steps, formations)
  require steps.across > 0, steps.deep > 0, every slots in formations { holds(steps, slots) }
  claim is_least_grid(steps, item, most_across)
}

proof fn least_grid_decides(steps: Span, item: Item, most_across: Int, across: Int, deep: Int) {
  require is_least_grid(steps, item, most_across)
  claim grid_holds(item, most_across, across, deep)
    == (across >= steps.across and deep >= steps.deep)
}

// `here` is the grid for the rows as they fold on this stage, and `there` on one as wide as that.
proof fn size_is_true(
  needed: Span,
  item: Item,
  width: Size,
  margin: Length,
  here: Span,
  there: Span,
  other: Span,
) {
  spec edges = 2 * margin
  spec most_across = most_abreast(item, width - edges)

  require is_least_grid(here, item, most_across), is_least_grid(there, item, here.across)
  require needed.across == here.across * least_across(item) + edges
  require needed.deep == there.deep * least_deep(item) + edges

  claim is_true_of(needed, item, width, margin, other)

  across = most_abreast(item, other.across - edges)
  deep = (other.deep - edges) / least_deep(item)

  // The size is enough, and so is any larger one.
  refolding_holds(item, most_across, here.across, here.deep, here.across, here.deep)
  refolding_holds(item, here.across, there.across, there.deep, across, deep)

  if grid_holds(item, across, across, deep) {
    // Less width won't do.
    prove every formation in item.formations {
      is_within(
        formation.rows,
        folds_within(formation.rows, most_across),
        max(across, most_across),
        here.deep,
      )
    } by {
      folding_is_narrowest(formation.rows, most_across, here, across, deep)
    }

    // Nor will less depth, at the width that's asked for.
    refolding_holds(item, across, across, deep, here.across, deep)

    // The same goes for this stage's own width.
    steps_in(other.across - edges, least_across(item), across)
    refolding_holds(item, across, across, deep, most_across, deep)
  }
}

// Whether the first `count` items fit this size and any larger one, and the show needs its width.
spec fn is_width_for(size: Span, items: [Item], count: Int, stage: Stage) -> Bool {
  0 <= count <= items.size and size.across >= stage.size.across and every other: Span {
    (if other.across >= size.across and other.deep >= size.deep {
      holds_all(other, items[..count], stage.margin)
    })
      and if holds_all(other, items, stage.margin) {
        size.across <= max(other.across, stage.size.across)
      }
  }
}

// Whether the first `count` items fit this size, and the show needs its depth unless it's wider.
spec fn is_depth_for(size: Span, items: [Item], count: Int, stage: Stage) -> Bool {
  0 <= count <= items.size
    and size.deep >= stage.size.deep
    and holds_all(size, items[..count], stage.margin)
    and every other: Span {
      if holds_all(other, items, stage.margin) and other.across <= size.across {
        size.deep <= max(other.deep, stage.size.deep)
      }
    }
}

proof fn deepening_holds(
  size: Span,
  needed: Span,
  ample_depth: Size,
  items: [Item],
  at: Int,
  stage: Stage,
) {
  spec ample = Span { ..size, deep: ample_depth }

  require 0 <= at < items.size, is_depth_for(size, items, at, stage)
  require is_width_for(ample, items, items.size, stage)
  require is_size_needed(needed, items[at], size.across, stage.margin)

  spec grown = Span { ..size, deep: max(size.deep, needed.deep) }
  claim is_depth_for(grown, items, at + 1, stage)

  prove holds_all(ample, items, stage.margin)
  prove needed.across <= size.across
  prove is_true_of(needed, items[at], size.across, stage.margin, grown)
}
