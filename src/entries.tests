test "skips comments and blank lines, and tidies spaces and case" {
  expect read_entries("\u{feff}# Ours\r\n\r\n \tGroup  poi\tteam :  Hana,  Te  Aroha, \r\n")
    == [Entry { line: 3, keyword: :group, label: "poi team", value: "Hana, Te Aroha," }]
}

test "a line that can't be read is refused by its number" {
  line = each("row 4 anyone", "rows: Hana", "item one: Haka", "row:", "title: a\u{1b}b")
  expect read_entries("title: Ours\n{line}") fails Mistake { line: some(2), .. }
}

test "lists are split at commas" {
  expect read_entries("row: a, b c ,d,")[0].list() == ["a", "b c", "d"]
  expect read_entries("row: a,, b")[0].list() fails Mistake { .. }
}

test "lengths are metres, to the centimetre" {
  expect read_extent(each("12 x 0.85", "12m X 0.85 m", "12×0.85"))
    == Extent { across: 12_000, deep: 850 }
  expect read_extent(
    each("12", "0 x 1", "-1 x 1", "1.005 x 1", "1000.01 x 1", "1 x 1 x 1", "85cm x 1")
  ) is none
  expect read_length("0") == 0 and read_length("1000") == 1_000_000
}

test "a section runs to the next heading" {
  entries = read_entries("stage: A\nsize: 1 x 1\nsize: 2 x 2\nitem: B")
  found = sections(entries, [:stage, :item])
  expect found.map(section => section.body.size) == [2, 0]
  expect sections(entries[1..], [:stage, :item]) fails Mistake {
    line: some(2),
    message: "'size' belongs under a 'stage' line",
  }
}

// Any whitespace that isn't just a blank within a line.
fn all_line_ends() -> List<Text> {
  var ends: List<Text> = ["\r\n"]
  for code in 0..0x1_0000 {
    c = Char.of(u32(code)) else continue
    if c.is_space() and c.is_unsafe_to_print() and c != '\t' { ends.push("{c}") }
  }

  ends
}

test "lines are read and numbered the same, however each of them ends" {
  ends = all_line_ends()
  (first, second) = (ends[each(0..ends.size)], ends[each(0..ends.size)])
  above = each("# Short poi", "formation: Wedge", "room: 1 x 1", " ")
  expect read_entries("item: Poi{first}{above}{second}poi: 0.7{first}")
    == read_entries("item: Poi\n{above}\npoi: 0.7\n")
}
