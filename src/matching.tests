type Performer = Int where 0 <= it < 5

// Tries every way to fill the places, in order of preference, and returns the first that works.
fn first_by_trying_all(takers: [List<Size>], taken: List<Size>) -> List<Size>? {
  if taken.size == takers.size { return taken }
  for performer in takers[taken.size] {
    if taken.has(performer) { continue }
    if first_by_trying_all(takers, taken + [performer]) is some(found) { return found }
  }

  none
}

fn takers_of(drawn: [[Performer?; 3]]) -> List<List<Size>> {
  drawn.map(performers => performers.filter_map(performer => performer.map(each => Size(each))))
}

test "filling in order matches trying every way" (drawn: [[Performer?; 3]; 7]) {
  takers = takers_of(drawn)
  var chosen = List<List<Size>>(), expected = List<Bool>()
  for performers in takers {
    can_fill = first_by_trying_all(chosen + [performers], []) is not none
    if can_fill { chosen.push(performers) }
    expected.push(can_fill)
  }

  expect fill_in_order(takers, 5) == expected
}

test "people move along to fill a later place, but never empty an earlier one" {
  expect fill_in_order([[0, 1], [1, 2], [0], [1], [], [2, 3]], 4)
    == [true, true, true, false, false, true]
}

test "the check rejects a place that's empty for no reason" {
  expect shows_stuck([[0], [0]], [true, false], [some(0), none], [1, 2])
  expect not shows_stuck([[0, 1], [0]], [true, false], [some(0), none], [1, each(1, 2)])
  expect not shows_stuck([[0], [0]], [false, true], [some(1)], [each(0, 2)])
}

type PlaceCount = Int where 0 <= it <= 5

test "first choices match trying every way" (drawn: [[Performer; 3]; 5], count: PlaceCount) {
  takers = drawn[..count].map(performers => performers.map(each => Size(each)))
  expect first_choices(takers, 5) == first_by_trying_all(takers, [])
}

test "a first choice is only given up if a later place needs it" {
  expect first_choices([[0, 1], [0, 2], [2, 3]], 4) == [0, 2, 3]
  expect first_choices([[0, 1], [0, 2], [2]], 4) == [1, 0, 2]
  expect first_choices([[0], []], 4) is none
}
