// The terms in which layouts are claimed to be right. They call none of the code that they judge.
part of layout

pub spec fn are_clear(a: Point, b: Point, across: Int, deep: Int) -> Bool {
  (a.left - b.left).abs() >= across or (a.back - b.back).abs() >= deep
}

// Whether a rectangle that's centred on `at` lies inside the stage's margins.
pub spec fn is_on_stage(at: Point, across: Int, deep: Int, stage: Stage) -> Bool {
  2 * at.left.abs() + across <= stage.size.across - 2 * stage.margin
    and 2 * at.back - deep >= 2 * stage.margin
    and 2 * at.back + deep <= 2 * (stage.size.deep - stage.margin)
}

// Whether each place has a rectangle of this size to itself, on the stage.
pub spec fn all_have(places: [Place], across: Int, deep: Int, stage: Stage) -> Bool {
  (every place in places { is_on_stage(place.at, across, deep, stage) })
    and every i in 0..places.size {
      every j in 0..i { are_clear(places[i].at, places[j].at, across, deep) }
    }
}

pub spec fn keeps_room(layout: Layout, items: [Item], stage: Stage) -> Bool {
  items.get(layout.item) is some(item)
    and all_have(layout.places, item.room.across, item.room.deep, stage)
    and all_have(layout.places, 2 * item.poi_reach, 2 * item.poi_reach, stage)
}

// The position of each item with that of each of its formations, in the order that they're listed.
pub spec fn running_order(items: [Item]) -> [(Int, Int)] {
  last = items.last() else return []
  running_order(items[..items.size - 1])
    + range_list(0, last.formations.size).map(formation => (items.size - 1, formation))
}

pub spec fn position_of(layout: Layout) -> (Int, Int) { (layout.item, layout.formation) }
