// Fits the tutors' rows to a stage.
//
// An item's formations share one grid, so they share tape marks, and a place that's drawn the same
// in two of them is the same spot. Rows are centred, and start from the front.
import ./length { Length, Point, in_metres }
import ./show { Item, Row, Stage, Who }

part layout_rules, layout_proofs, layout_size_proofs

// Spacing that's wider than the room is a multiple of this, which is easier to measure out.
const round_spacing = 100

// Unless the tutors give a spread, spacing grows to at most this many times the room.
const default_spread = 2

pub data Place { at: Point, who: Who }

// An amount across the stage and from front to back, which may be more than any stage has.
pub data Span { across: Size, deep: Size }

pub Span is Shown {
  fn text(self) -> Text { "{in_metres(@across)} x {in_metres(@deep)} m" }
}

// One formation on one stage. `item` and `formation` are positions in the show's lists.
pub data Layout { item: Size, formation: Size, spacing: Span, places: List<Place> }

// An item doesn't fit, but would on a stage of this size, counting its margins.
pub data Misfit { item: Size, needed: Span }

// The items that don't fit a stage, and the least that it has to grow to for every item to fit.
pub data TooSmall { misfits: List<Misfit>, whole_show: Span }

// A place before it has a size. `column` counts half steps from the centre line, so that a row with
// an even number of cells stands in the windows of a row with an odd number.
data Slot { row: Size, column: Int, who: Who }

// Returns every formation of every item, in the order that they're performed.
pub fn lay_out(items: [Item], stage: Stage) -> List<Layout> {
  claim if succeeds { result.size == items.sum(item => item.formations.size) }
  claim if succeeds {
    result.map(layout => position_of(layout)) == running_order(items)
  }

  claim if succeeds {
    every layout in result {
      keeps_room(layout, items, stage) and follows_rows(layout, items, stage)
    }
  }

  claim succeeds == all_fit(items, stage)
  claim if fails TooSmall(problem) { is_too_small(problem, items, stage) }

  var layouts = List<Layout>(), misfits = List<Misfit>()
  for index in 0..items.size {
    layouts.append(lay_out_item(items, index, stage)) catch misfit { misfits.push(misfit) }
  }

  if not misfits.is_empty() {
    fail TooSmall { misfits, whole_show: size_for_all(items, stage) }
  }

  layouts
}

fn lay_out_item(items: [Item], index: Size, stage: Stage) -> List<Layout> {
  claim if succeeds { result.size == items[index].formations.size }
  claim if succeeds {
    every at, layout in result { layout.item == index and layout.formation == at }
  }

  claim if succeeds {
    every layout in result {
      keeps_room(layout, items, stage) and follows_rows(layout, items, stage)
    }
  }

  claim succeeds == fits(items[index], stage.size.across, stage.size.deep, stage.margin)
  claim if fails Misfit(misfit) { misfit.item == index and is_misfit(misfit, items, stage) }

  item = items[index]
  room = room_needed(item)
  edges = 2 * stage.margin
  most_across = (stage.size.across - edges) / room.across
  formations = slots_within(item, most_across)
  steps = steps_to_hold(formations)
  proof {
    tight_grid_is_least(steps, formations, item, most_across)
    least_grid_decides(steps, item, most_across, most_across, (stage.size.deep - edges) / room.deep)
    steps_in(stage.size.across - edges, room.across, steps.across)
    steps_in(stage.size.deep - edges, room.deep, steps.deep)
  }

  spread = widest_spacing(item)
  (some(across), some(deep)) = (
    spacing_within(stage.size.across - edges, steps.across, room.across, spread.across),
    spacing_within(stage.size.deep - edges, steps.deep, room.deep, spread.deep),
  ) else fail Misfit { item: index, needed: size_needed(item, stage.size.across, stage.margin) }

  spacing = Span { across, deep }
  var layouts = List<Layout>()
  for formation, slots in formations {
    invariant every layout in layouts { keeps_room(layout, items, stage) }
    invariant every layout in layouts { follows_rows(layout, items, stage) }

    places = places_of(slots, spacing, steps, stage)
    spec rows = item.formations[formation].rows
    proof placing_keeps_cells(places, slots, rows, folds_within(rows, most_across), spacing, stage)
    layouts.push(Layout { item: index, formation, spacing, places })
  }

  layouts
}

// The width that an item's rows take as they fold on a stage of this `width`, and their depth. A
// stage that's wide enough may fold fewer of them, and so need less depth.
fn size_needed(item: Item, width: Size, margin: Length) -> Span {
  claim is_size_needed(result, item, width, margin)

  (room, edges) = (room_needed(item), 2 * margin)
  steps = least_grid(item, (width - edges) / room.across)
  refolded = least_grid(item, steps.across)
  needed = Span {
    across: steps.across * room.across + edges,
    deep: refolded.deep * room.deep + edges,
  }

  prove every other: Span { is_true_of(needed, item, width, margin, other) } by {
    size_is_true(needed, item, width, margin, steps, refolded, other)
  }

  needed
}

// The width comes first, since one item's width may undo another's folds.
fn size_for_all(items: [Item], stage: Stage) -> Span {
  claim is_size_for_all(result, items, stage)

  var across: Size = stage.size.across
  spec var ample_depth: Size = 0
  for at, item in items {
    // The items so far need this width, and fit it if there's depth enough.
    invariant is_width_for(Span { across, deep: ample_depth }, items, at, stage)

    needed = size_needed(item, stage.size.across, stage.margin)
    across = max(across, needed.across)
    spec ample_depth = max(ample_depth, needed.deep)
  }

  var deep: Size = stage.size.deep
  for at, item in items {
    // The items so far fit this size, and need its depth.
    invariant is_depth_for(Span { across, deep }, items, at, stage)

    needed = size_needed(item, across, stage.margin)
    proof deepening_holds(Span { across, deep }, needed, ample_depth, items, at, stage)
    deep = max(deep, needed.deep)
  }

  Span { across, deep }
}

fn least_grid(item: Item, most_across: Int) -> Span {
  claim is_least_grid(result, item, most_across)

  steps_to_hold(slots_within(item, most_across))
}

// The room that the tutors asked for, widened to hold a full swing of the poi.
fn room_needed(item: Item) -> Span {
  swing = 2 * item.poi_reach
  Span { across: max(item.room.across, swing), deep: max(item.room.deep, swing) }
}

fn widest_spacing(item: Item) -> Span {
  if item.spread is some(spread) { return Span { across: spread.across, deep: spread.deep } }
  room = room_needed(item)
  Span { across: default_spread * room.across, deep: default_spread * room.deep }
}

// Returns the spacing for `steps` places in `available` floor, or none if they can't all have room.
fn spacing_within(available: Int, steps: Size, room: Size, spread: Size) -> Size? {
  require steps > 0
  claim (result is none) == (steps * room > available)
  claim if result is some(spacing) {
    room <= spacing <= max(room, spread) and steps * spacing <= available
  }

  claim if result is some(spacing) and room % 2 == 0 and spread % 2 == 0 { spacing % 2 == 0 }

  if steps * room > available { return none }
  max(room, min(spread, available / steps / round_spacing * round_spacing))
}

// The slots of each of an item's formations, on a stage that's `most_across` steps wide.
fn slots_within(item: Item, most_across: Int) -> List<List<Slot>> {
  claim are_slots_within(result, item, most_across)
  claim every slots in result { are_apart(slots) }

  item.formations.map(formation => folded_slots(formation.rows, most_across))
}

fn folded_slots(rows: [Row], most_across: Int) -> List<Slot> {
  claim are_apart(result) and are_slots_of(result, rows, folds_within(rows, most_across))

  fitted = folded(rows, most_across)
  slots = slots_of(fitted)
  proof folding_keeps_cells(slots, fitted, rows, folds_within(rows, most_across))
  slots
}

// Splits each row that's too wide, if it may fold. Every second cell steps back into a new row, and
// a half that's all gaps is left out.
fn folded(rows: [Row], most_across: Int) -> List<Row> {
  spec folds = folds_within(rows, most_across)
  claim is_folding(result, rows, folds, rows.size)
  claim result.count(row => is_all_gaps(row)) == rows.count(row => is_all_gaps(row))

  var fitted = List<Row>()
  for index, row in rows {
    invariant is_folding(fitted, rows, folds, index)

    if not needs_folding(row, most_across) {
      fitted.push(row)
      continue
    }

    if half_of(row, 0) is some(front) { fitted.push(front) }
    if half_of(row, 1) is some(back) { fitted.push(back) }
  }

  fitted
}

// Every second cell of a row, starting from `first`, or none if those are all gaps.
fn half_of(row: Row, first: Int) -> Row? {
  require 0 <= first <= 1
  claim (result is not none) == has_place_in_half(row, first)
  claim if result is some(half) { is_half(half, row, first) and not is_all_gaps(half) }

  cells = List.filled_by((row.cells.size + 1 - first) / 2, at => row.cells[2 * at + first])
  if cells.all(cell => cell is none) { return none }
  Row { cells }
}

fn needs_folding(row: Row, most_across: Int) -> Bool {
  claim result == must_fold(row, most_across)

  row.may_fold
    and row.cells.size >= 2
    and slots_of([row]).any(slot => slot.column.abs() >= most_across)
}

spec fn are_apart(slots: [Slot]) -> Bool {
  every i in 0..slots.size {
    every j in 0..i {
      slots[j].row < slots[i].row
        or slots[j].row == slots[i].row and slots[j].column + 2 <= slots[i].column
    }
  }
}

fn slots_of(rows: [Row]) -> List<Slot> {
  claim are_apart(result) and are_cells_of(result, rows)

  var slots = List<Slot>()
  for row, drawn in rows {
    for position, cell in drawn.cells {
      if cell is some(who) {
        slots.push(Slot { row, column: 2 * position + 1 - drawn.cells.size, who })
      }
    }
  }

  slots
}

spec fn holds(steps: Span, slots: [Slot]) -> Bool {
  every slot in slots { slot.column.abs() < steps.across and slot.row < steps.deep }
}

// How many steps wide and deep a grid has to be for all of these formations.
fn steps_to_hold(formations: [List<Slot>]) -> Span {
  claim result.across > 0 and result.deep > 0
  claim every slots in formations { holds(result, slots) }
  claim is_tight(result, formations)

  var steps = Span { across: 1, deep: 1 }
  for slots in formations {
    for slot in slots {
      steps.across = max(steps.across, slot.column.abs() + 1)
      steps.deep = max(steps.deep, slot.row + 1)
    }
  }

  steps
}

// Each place is in the middle of its own cell of the grid.
fn places_of(slots: [Slot], spacing: Span, steps: Span, stage: Stage) -> List<Place> {
  proved require are_apart(slots) and holds(steps, slots)
  proved require spacing.across % 2 == 0 and spacing.deep % 2 == 0
  proved require steps.across * spacing.across <= stage.size.across - 2 * stage.margin
  proved require steps.deep * spacing.deep <= stage.size.deep - 2 * stage.margin
  claim all_have(result, spacing.across, spacing.deep, stage)
  claim are_places_of(result, slots, spacing, stage)

  slots.map(slot => Place {
    at: Point {
      left: slot.column * (spacing.across / 2),
      back: stage.margin + slot.row * spacing.deep + spacing.deep / 2,
    },
    who: slot.who,
  })
}
