// Shows that can't be staged, and the reasons that the tutors are given.
import server/scenarios { CommandResult, read_file, run_command, write_file }
import ./length { Extent, in_metres }
import ./main { reasons_to_refuse, refusal, with_show }
import ./samples { example, hana_sings, one_line, tama_away, trio, two_leaders }
import ./show { Show, Stage }
import ./show_file { read_show }

test "each stage that's too small is reported" with scenarios {
  with_show(trio.replace("room: 1 x 1", "room: 1 x 1\npoi: 0.7"), () => {
    expect run_command("show") == refusal(1, [
      "Hall is 4.00 x 4.00 m, but Haka needs 4.20 x 2.80 m, counting the margins",
      "Hall would hold the whole show at 4.20 x 4.00 m, counting the margins",
      "Porch is 3.00 x 2.00 m, but Haka needs 4.20 x 2.80 m, counting the margins",
      "Porch would hold the whole show at 4.20 x 2.80 m, counting the margins",
    ])
  })
}

test "one refusal gives every item that doesn't fit, and a size for them all" with scenarios {
  with_show(example.replace("size: 10 x 7", "size: 7 x 5"), () => {
    expect run_command("show --out sheets") == refusal(1, [
      "Marae ātea is 7.00 x 5.00 m, but Whakaeke needs 8.10 x 5.00 m, counting the margins",
      "Marae ātea is 7.00 x 5.00 m, but Waiata-ā-ringa needs 9.00 x 3.30 m, counting the margins",
      "Marae ātea is 7.00 x 5.00 m, but Poi needs 9.00 x 6.00 m, counting the margins",
      "Marae ātea is 7.00 x 5.00 m, but Haka needs 9.90 x 4.80 m, counting the margins",
      "Marae ātea would hold the whole show at 9.90 x 6.00 m, counting the margins",
    ])
    expect read_file("sheets/town-hall/tape-marks.txt") is none

    write_file("show", example.replace("size: 10 x 7", "size: 9.90 x 6.00"))
    expect run_command("show").exit_code == 0
  })
}

test "the whole show's depth has no fold that another item's width would undo" with scenarios {
  text = """
    performers: Hana, Mere, Kiri, Tama, Pita
    stage: Hall
      size: 5 x 3.5
      margin: 0.5
    item: Waiata
      room: 1 x 2
      formation: Long row
        row may fold: 5 anyone
    item: Haka
      room: 1 x 1
      formation: One line
        row: 5 anyone
    """
  with_show(text, () => {
    expect run_command("show") == refusal(1, [
      "Hall is 5.00 x 3.50 m, but Waiata needs 4.00 x 5.00 m, counting the margins",
      "Hall is 5.00 x 3.50 m, but Haka needs 6.00 x 2.00 m, counting the margins",
      "Hall would hold the whole show at 6.00 x 3.50 m, counting the margins",
    ])
  })
}

// What comes before a place in a generated formation.
table Lead    | written: Str {
  beside      | ", "
  also_beside | ", "
  gap         | ", gap, "
  row         | "\nrow: "
  folding_row | "\nrow may fold: "
}

type Side = Int where 1 <= it <= 4

type Decimetres = Int where 1 <= it <= 80

// An item for six, whose first row may fold. Its room is in units of 35 cm.
data DrawnItem { leads: [Lead; 5], across: Side, deep: Side, has_poi: Bool }

fn DrawnItem.written(self, name: Str) -> Text {
  """
    item: {name}
    room: {in_metres(350 * @across)} x {in_metres(350 * @deep)}
    poi: {if @has_poi { "0.45" } else { "0" }}
    formation: Generated
    row may fold: anyone{@leads.map(lead => "{lead.written}anyone").join("")}
    """
}

fn complaints(show: Show, size: Extent) -> List<Text> {
  reasons_to_refuse(show, [Stage { ..show.stages[0], size }])
}

fn size_for_whole_show(message: Str) -> Extent {
  [_, _, _, _, _, _, _, across, "x", deep, ..] =
    message.replace(".", "").words().map(word => Text(word)) else panic("no size in: {message}")
  (some(width), some(depth)) = (across.to_int(), deep.to_int()) else panic("not a length")
  Extent { across: 10 * width, deep: 10 * depth }
}

test "a refusal has each item's own line, and then the least size for the whole show" (
  items: [DrawnItem; 3],
  across: Decimetres,
  deep: Decimetres,
  has_margin: Bool,
) {
  var text = "performers: A, B, C, D, E, F\nstage: Hall\nsize: 1 x 1\n"
  if has_margin { text.add("margin: 0.25\n") }
  for at, item in items { text.add(item.written("Item {at}") + "\n") }
  (show, size) = (read_show(text), Extent { across: 100 * across, deep: 100 * deep })

  messages = complaints(show, size)
  each_alone =
    show.items.filter_map(item => complaints(Show { ..show, items: [item] }, size).first())
  expect messages.is_empty() == each_alone.is_empty()
  last = messages.last() else return
  expect messages.size == each_alone.size + 1

  enough = size_for_whole_show(last)
  expect messages
    == each_alone + ["Hall would hold the whole show at {enough}, counting the margins"]
  expect enough.across >= size.across and enough.deep >= size.deep
  expect complaints(show, enough).is_empty()
  if enough.across > size.across {
    expect not complaints(show, Extent { across: enough.across - 10, deep: 1_000_000 }).is_empty()
  }

  if enough.deep > size.deep {
    expect not complaints(show, Extent { ..enough, deep: enough.deep - 10 }).is_empty()
  }
}

test "groupings that can't be kept are explained" with scenarios {
  with_show(trio.replace("wāhine, Tama, wāhine", "wāhine, Mere, wāhine"), () => {
    expect run_command("show") == refusal(1, [
      "Haka: Line has 3 places (2 for wāhine, 1 for Mere) that only 2 can fill (Hana, Mere)",
    ])
  })
}

test "nothing is saved if the groupings can't be kept" with scenarios {
  with_show(one_line.replace("wāhine, Hēmi", "wāhine, Mere"), () => {
    expect run_command("show --out sheets") == refusal(1, [
      "Haka: Line has 3 places (2 for wāhine, 1 for Mere) that only 2 can fill (Hana, Mere)",
    ])
    expect read_file("sheets/hall/tape-marks.txt") is none
  })
}

test "a group with too many places is told how many it has" with scenarios {
  text = trio
    .replace(": Tama\nstage", ": Tama, Pita\nstage")
    .replace("wāhine, Tama, wāhine", "2 wāhine\nrow: 2 wāhine")
    .replace("2 anyone", "3 anyone")
  with_show(text, () => {
    expect run_command("show")
      == refusal(1, ["Haka: Line has 4 places (4 for wāhine) that only 2 can fill (Hana, Mere)"])
  })
}

test "each chosen stage that everyone's away from is refused" with scenarios {
  text = trio.replace("size:", "away: Hana, Mere, Tama\nsize:") + "\nstage: Marae\nsize: 4 x 4"
  with_show(text, () => {
    expect run_command("show --out sheets")
      == refusal(1, ["everyone is away from Hall", "everyone is away from Porch"])
    expect read_file("sheets/marae/tape-marks.txt") is none
    expect run_command("show --stage Marae").exit_code == 0
  })
}

test "--away can leave nobody, and then nothing is saved" with scenarios {
  with_show(one_line, () => {
    expect run_command("show --away Hana --away 'Mere, Hēmi' --out sheets")
      == refusal(1, ["everyone is away from Hall"])
    expect read_file("sheets/hall/tape-marks.txt") is none
  })
}

test "leaders who can't all be covered are refused, and nothing is saved" with scenarios {
  with_show(tama_away, () => {
    expect run_command("show --away Hēmi --out sheets")
      == refusal(1, ["at Hall, Haka: Call from behind has too few understudies free to cover Tama"])
    expect read_file("sheets/hall/tape-marks.txt") is none

    write_file("show", two_leaders)
    expect run_command("show --away Hinewai,Tama,Wiremu") == refusal(1, [
      "at Hall, Waiata: Leaders forward has too few understudies free to cover Tama, Hinewai",
    ])
  })
}

test "a solo that can't be covered is refused" with scenarios {
  with_show(hana_sings, () => {
    expect run_command("show --away 'Hana, Mere'")
      == refusal(1, ["at Hall, Waiata: Hana sings has too few understudies free to cover Hana"])
  })
}

test "a stage that's too small is reported even if the groupings can't be kept" with scenarios {
  with_show(trio.replace("4 x 4", "2 x 4").replace("wāhine, Tama", "wāhine, Mere"), () => {
    expect run_command("show") == refusal(1, [
      "Hall is 2.00 x 4.00 m, but Haka needs 3.00 x 2.00 m, counting the margins",
      "Hall would hold the whole show at 3.00 x 4.00 m, counting the margins",
      "Haka: Line has 3 places (2 for wāhine, 1 for Mere) that only 2 can fill (Hana, Mere)",
    ])
  })
}

test "one run reports every uncovered formation, even on a stage that's too small" with scenarios {
  with_show(tama_away + "\nstage: Porch\nsize: 2 x 2\naway: Tama, Wiremu", () => {
    expect run_command("show --away Hēmi") == refusal(1, [
      "at Hall, Haka: Call from behind has too few understudies free to cover Tama",
      "at Porch, Haka: Wedge has too few understudies free to cover Tama",
      "at Porch, Haka: Call from behind has too few understudies free to cover Tama",
      "Porch is 2.00 x 2.00 m, but Haka needs 3.00 x 2.00 m, counting the margins",
      "Porch would hold the whole show at 3.00 x 2.00 m, counting the margins",
    ])
  })
}

test "nothing is saved for a stage that's both short-handed and too small" with scenarios {
  text = """
    performers: Tama, Wiremu, Hēmi, Pita
    understudy Tama: Wiremu
    stage: Porch
      size: 2 x 2
      away: Tama, Wiremu
    item: Haka
      room: 1 x 1
      formation: Wedge
        row: Tama
        row: 3 anyone
    """
  with_show(text, () => {
    expect run_command("show --out sheets") == refusal(1, [
      "at Porch, Haka: Wedge has too few understudies free to cover Tama",
      "Porch is 2.00 x 2.00 m, but Haka needs 3.00 x 2.00 m, counting the margins",
      "Porch would hold the whole show at 3.00 x 2.00 m, counting the margins",
    ])
    expect read_file("sheets/porch/tape-marks.txt") is none
  })
}

test "each reason for a refusal is given once, whatever the other stages need" (
  sizes: [(Side, Side); 4],
  is_fillable: Bool,
) {
  (_, some(item)) = trio.cut_text("item:") else panic("the show has an item")
  var text = "performers wāhine: Hana, Mere\nperformers: Tama\n", expected = List<Text>()
  for at, (across, deep) in sizes {
    text.add("stage: S{at}\nsize: {across} x {deep}\n")
    if across < 3 or deep < 2 {
      expected.push(
        "S{at} is {across}.00 x {deep}.00 m, but Haka needs 3.00 x 2.00 m, counting the margins"
      )
      expected.push(
        "S{at} would hold the whole show at {max(across, 3)}.00 x {max(deep, 2)}.00 m, counting the margins"
      )
    }
  }

  if not is_fillable and sizes.any(((across, deep)) => across >= 3 and deep >= 2) {
    expected.push("Haka: Wedge has 3 places (3 for wāhine) that only 2 can fill (Hana, Mere)")
  }

  rows = if is_fillable { "Tama\nrow: 2 anyone" } else { "wāhine\nrow: 2 wāhine" }
  show = read_show("{text}item:{item.replace("Tama\nrow: 2 anyone", rows)}")
  expect reasons_to_refuse(show, show.stages) == expected
}
