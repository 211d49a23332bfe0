// These tests run the real main on a simulated machine.
import server/scenarios { CommandResult, read_file, run_command, write_file }
import ./length { Extent, in_metres }

const trio = """
  performers wāhine: Hana, Mere
  performers: Tama
  stage: Hall
  size: 4 x 4
  stage: Porch
  size: 3 x 2
  item: Haka
  room: 1 x 1
  formation: Line
  row: wāhine, Tama, wāhine
  formation: Wedge
  row: Tama
  row: 2 anyone
  """

// Runs `steps` on a machine that has this text in a file called "show".
fn with_show(text: Str, steps: fn()) {
  scenarios.run(main, autostart: false, files: [("show", text)], steps)
}

fn sheet(path: Str) -> Text { read_file(path) else panic("{path} wasn't saved") }

fn refusal(exit_code: u8, messages: [Str]) -> CommandResult {
  CommandResult { exit_code, stderr: messages.map(message => "floor-sheets: {message}\n").join("") }
}

test "prints a summary of each stage, or of the one that's named" with scenarios {
  hall = """
    Hall, 4.00 x 4.00 m
       Formation    Spacing        Total walk  Longest
    1  Haka: Line   1.30 x 2.00 m
    2  Haka: Wedge  1.30 x 2.00 m      4.21 m   2.10 m

    """
  porch = """
    Porch, 3.00 x 2.00 m
       Formation    Spacing        Total walk  Longest
    1  Haka: Line   1.00 x 1.00 m
    2  Haka: Wedge  1.00 x 1.00 m      2.24 m   1.12 m

    """
  with_show(trio, () => {
    expect run_command("show") == CommandResult { stdout: "{hall}\n{porch}" }
    expect run_command("show --stage porch") == CommandResult { stdout: porch }
  })
}

test "input that can't be used exits with 2" with scenarios {
  with_show(trio, () => {
    expect run_command("missing") == refusal(2, [`"missing": no such file or folder`])
    expect run_command("show --stage Marae")
      == refusal(2, ["no stage is called Marae. They are: Hall, Porch"])
    write_file("show", trio.replace("row: Tama", "row: Tana"))
    expect run_command("show") == refusal(2, ["line 12: no performer or group is called Tana"])
  })
}

test "each stage that's too small is reported" with scenarios {
  with_show(trio.replace("room: 1 x 1", "room: 1 x 1\npoi: 0.7"), () => {
    expect run_command("show") == refusal(1, [
      "Hall is 4.00 x 4.00 m, but Haka needs 4.20 x 2.80 m, counting the margins",
      "Hall would hold the whole show at 4.20 x 4.00 m, counting the margins",
      "Porch is 3.00 x 2.00 m, but Haka needs 4.20 x 2.80 m, counting the margins",
      "Porch would hold the whole show at 4.20 x 2.80 m, counting the margins",
    ])
  })
}

test "groupings that can't be kept are explained" with scenarios {
  with_show(trio.replace("wāhine, Tama, wāhine", "wāhine, Mere, wāhine"), () => {
    expect run_command("show") == refusal(1, [
      "Haka: Line has 3 places (2 for wāhine, 1 for Mere) that only 2 can fill (Hana, Mere)",
    ])
  })
}

test "saves each stage's tape marks" with scenarios {
  with_show(trio, () => {
    expect run_command("show --out sheets").exit_code == 0
    expect read_file("sheets/hall/tape-marks.txt") is not none
    expect read_file("sheets/porch/tape-marks.txt") == """
      Floor sheets
      Tape marks for Porch, 3.00 x 2.00 m

      Run a centre line straight back from the middle of the front edge, and measure from those two.
      Left and right are the performers' own, as they face the audience.
      Each item has its own marks, so give each its own colour of tape.

      Haka: 5 marks
      Mark  From the front  Across                  Formations
      A1            0.50 m  1.00 m right of centre  1
      A2            0.50 m  on the centre line      1, 2
      A3            0.50 m  1.00 m left of centre   1
      B1            1.50 m  0.50 m right of centre  2
      B2            1.50 m  0.50 m left of centre   2

      """
  })
}

test "nothing is saved unless every chosen stage fits" with scenarios {
  with_show(trio.replace("3 x 2", "2 x 2"), () => {
    expect run_command("show --out sheets").exit_code == 1
    expect read_file("sheets/hall/tape-marks.txt") is none
    expect run_command("show --out sheets --stage Hall").exit_code == 0
    expect read_file("sheets/hall/tape-marks.txt") is not none
  })
}

test "output that can't be saved exits with 3, and never replaces the show" with scenarios {
  with_show(trio, () => {
    expect run_command("show --out show").exit_code == 3
    write_file("sheets/hall/tape-marks.txt", trio)
    expect run_command("sheets/hall/tape-marks.txt --out sheets").exit_code == 3
    expect read_file("sheets/hall/tape-marks.txt") == trio
  })
}

test "saves a floor plan of each formation" with scenarios {
  with_show(trio, () => {
    expect run_command("show --out sheets").exit_code == 0
    wedge = sheet("sheets/porch/plan-02.svg")
    words =
      each("2. Haka: Wedge", "Hana", "Mere", "Tama", "A2", "B1", "B2", "1.50 m", "fixed place")
    expect wedge.contains(">{words}</text>")
    expect wedge.contains("Total walk 2.24 m")
    expect read_file("sheets/porch/plan-03.svg") is none
  })
}

test "saves a card for everyone, with more pages for a long bracket" with scenarios {
  with_show(trio + "\nformation: Again\nrow: 3 anyone".repeat(5), () => {
    expect run_command("show --out sheets").exit_code == 0
    name = each("hana", "mere", "tama")
    first = sheet("sheets/hall/card-{name}.svg")
    second = sheet("sheets/hall/card-{name}.2.svg")
    expect first.count(">Mark ") == 6 and first.contains("Page 1 of 2")
    expect second.count(">Mark ") == 1 and second.contains(">7. Haka: Again<")
  })
}

test "one page holds every sheet, for printing" with scenarios {
  with_show(trio, () => {
    expect run_command("show --out sheets").exit_code == 0
    page = sheet("sheets/hall/print.html")
    expect page.contains("Haka: 5 marks") and page.count("<img ") == 5
    expect page.contains(
      "./{each("plan-01", "plan-02", "card-hana", "card-mere", "card-tama")}.svg"
    )
  })
}

test "a sheet that's left from an earlier run is pointed out, and kept" with scenarios {
  with_show(trio, () => {
    expect run_command("show --out sheets --stage Hall").stderr == ""
    write_file("sheets/hall/notes.txt", "Bring tape")
    write_file("show", trio.replace("Mere", "Kiri"))
    again = run_command("show --out sheets --stage Hall")
    expect again.exit_code == 0
    expect again.stderr
      == "floor-sheets: sheets/hall/card-mere.svg is from an earlier run, so don't hand it out\n"
    expect read_file("sheets/hall/card-mere.svg") is not none
  })
}

test "a stage that's too small is reported even if the groupings can't be kept" with scenarios {
  with_show(trio.replace("4 x 4", "2 x 4").replace("wāhine, Tama", "wāhine, Mere"), () => {
    expect run_command("show") == refusal(1, [
      "Hall is 2.00 x 4.00 m, but Haka needs 3.00 x 2.00 m, counting the margins",
      "Hall would hold the whole show at 3.00 x 4.00 m, counting the margins",
      "Haka: Line has 3 places (2 for wāhine, 1 for Mere) that only 2 can fill (Hana, Mere)",
    ])
  })
}

type Side = Int where 1 <= it <= 4

test "each reason for a refusal is given once, whatever the other stages need" (
  sizes: [(Side, Side); 4],
  is_fillable: Bool,
) {
  (_, some(item)) = trio.cut_text("item:") else panic("the show has an item")
  var text = "performers wāhine: Hana, Mere\nperformers: Tama\n", expected = List<Text>()
  for at, (across, deep) in sizes {
    text.add("stage: S{at}\nsize: {across} x {deep}\n")
    if across < 3 or deep < 2 {
      expected.push(
        "S{at} is {across}.00 x {deep}.00 m, but Haka needs 3.00 x 2.00 m, counting the margins"
      )
      expected.push(
        "S{at} would hold the whole show at {max(across, 3)}.00 x {max(deep, 2)}.00 m, counting the margins"
      )
    }
  }

  if not is_fillable and sizes.any(((across, deep)) => across >= 3 and deep >= 2) {
    expected.push("Haka: Wedge has 3 places (3 for wāhine) that only 2 can fill (Hana, Mere)")
  }

  rows = if is_fillable { "Tama\nrow: 2 anyone" } else { "wāhine\nrow: 2 wāhine" }
  show = read_show("{text}item:{item.replace("Tama\nrow: 2 anyone", rows)}")
  if expected.is_empty() {
    expect plan_all(show, show.stages) succeeds
  } else {
    expect plan_all(show, show.stages) fails Failure { trouble: :cannot_stage, messages: expected }
  }
}

test "a group with too many places is told how many it has" with scenarios {
  text = trio
    .replace(": Tama\nstage", ": Tama, Pita\nstage")
    .replace("wāhine, Tama, wāhine", "2 wāhine\nrow: 2 wāhine")
    .replace("2 anyone", "3 anyone")
  with_show(text, () => {
    expect run_command("show")
      == refusal(1, ["Haka: Line has 4 places (4 for wāhine) that only 2 can fill (Hana, Mere)"])
  })
}

const two_solos = """
  performers: Hana, Mere
  stage: Hall
    size: 4 x 4
  item: Waiata
    room: 1 x 1
    group solo: Hana
    formation: Hana sings
      row: solo
      row: anyone
  item: Mōteatea
    room: 1 x 1
    group solo: Mere
    formation: Mere sings
      row: solo
      row: anyone
  """

test "a group that's listed under two items is refused" with scenarios {
  with_show(two_solos, () => {
    expect run_command("show --out sheets") == refusal(2, [
      "line 12: the group solo was already listed on line 6, so list it in one place or give this one another name",
    ])
    expect read_file("sheets/hall/tape-marks.txt") is none
  })
}

test "a group that's listed with the performers can't be added to under a formation"
    with scenarios {
  two_verses = """
    performers solo: Hana
    performers: Mere
    stage: Hall
      size: 4 x 4
    item: Waiata
      room: 1 x 1
      formation: First verse
        row: solo
        row: anyone
      formation: Second verse
        group Solo: Mere
        row: solo
        row: anyone
    """
  with_show(two_verses, () => {
    expect run_command("show") == refusal(2, [
      "line 11: the group Solo was already listed on line 1, so list it in one place or give this one another name",
    ])
  })
}

test "a group that's listed in one place serves the whole show" with scenarios {
  text = two_solos
    .replace("performers: Hana, ", "performers wāhine: Hana\n# New this year.\nperformers wāhine: ")
    .replace("group solo: Mere", "group second solo: Mere")
    .replace(
      "Mere sings\n    row: solo\n    row: anyone",
      "Mere sings\nrow: second solo\nrow: solo",
    )
  stdout = """
    Hall, 4.00 x 4.00 m
       Formation             Spacing        Total walk  Longest
    1  Waiata: Hana sings    2.00 x 2.00 m
    2  Mōteatea: Mere sings  2.00 x 2.00 m      4.00 m   2.00 m

    """
  with_show(text, () => { expect run_command("show") == CommandResult { stdout } })
}

const example: Str = embed "../examples/bracket.txt"

test "one refusal gives every item that doesn't fit, and a size for them all" with scenarios {
  with_show(example.replace("size: 10 x 7", "size: 7 x 5"), () => {
    expect run_command("show --out sheets") == refusal(1, [
      "Marae ātea is 7.00 x 5.00 m, but Whakaeke needs 8.10 x 5.00 m, counting the margins",
      "Marae ātea is 7.00 x 5.00 m, but Waiata-ā-ringa needs 9.00 x 3.30 m, counting the margins",
      "Marae ātea is 7.00 x 5.00 m, but Poi needs 9.00 x 6.00 m, counting the margins",
      "Marae ātea is 7.00 x 5.00 m, but Haka needs 9.90 x 4.80 m, counting the margins",
      "Marae ātea would hold the whole show at 9.90 x 6.00 m, counting the margins",
    ])
    expect read_file("sheets/town-hall/tape-marks.txt") is none

    write_file("show", example.replace("size: 10 x 7", "size: 9.90 x 6.00"))
    expect run_command("show").exit_code == 0
  })
}

test "the whole show's depth has no fold that another item's width would undo" with scenarios {
  text = """
    performers: Hana, Mere, Kiri, Tama, Pita
    stage: Hall
      size: 5 x 3.5
      margin: 0.5
    item: Waiata
      room: 1 x 2
      formation: Long row
        row may fold: 5 anyone
    item: Haka
      room: 1 x 1
      formation: One line
        row: 5 anyone
    """
  with_show(text, () => {
    expect run_command("show") == refusal(1, [
      "Hall is 5.00 x 3.50 m, but Waiata needs 4.00 x 5.00 m, counting the margins",
      "Hall is 5.00 x 3.50 m, but Haka needs 6.00 x 2.00 m, counting the margins",
      "Hall would hold the whole show at 6.00 x 3.50 m, counting the margins",
    ])
  })
}

// What comes before a place in a generated formation.
table Lead    | written: Str {
  beside      | ", "
  also_beside | ", "
  gap         | ", gap, "
  row         | "\nrow: "
  folding_row | "\nrow may fold: "
}

type Decimetres = Int where 1 <= it <= 80

// An item for six, whose first row may fold. Its room is in units of 35 cm.
data DrawnItem { leads: [Lead; 5], across: Side, deep: Side, has_poi: Bool }

fn DrawnItem.written(self, name: Str) -> Text {
  """
    item: {name}
    room: {in_metres(350 * @across)} x {in_metres(350 * @deep)}
    poi: {if @has_poi { "0.45" } else { "0" }}
    formation: Generated
    row may fold: anyone{@leads.map(lead => "{lead.written}anyone").join("")}
    """
}

fn complaints(show: Show, size: Extent) -> List<Text> {
  _ = plan_all(show, [Stage { ..show.stages[0], size }]) catch e { return e.messages }
  []
}

fn size_for_whole_show(message: Str) -> Extent {
  [_, _, _, _, _, _, _, across, "x", deep, ..] =
    message.replace(".", "").words().map(word => Text(word)) else panic("no size in: {message}")
  (some(width), some(depth)) = (across.to_int(), deep.to_int()) else panic("not a length")
  Extent { across: 10 * width, deep: 10 * depth }
}

test "a refusal has each item's own line, and then the least size for the whole show" (
  items: [DrawnItem; 3],
  across: Decimetres,
  deep: Decimetres,
  has_margin: Bool,
) {
  var text = "performers: A, B, C, D, E, F\nstage: Hall\nsize: 1 x 1\n"
  if has_margin { text.add("margin: 0.25\n") }
  for at, item in items { text.add(item.written("Item {at}") + "\n") }
  (show, size) = (read_show(text), Extent { across: 100 * across, deep: 100 * deep })

  messages = complaints(show, size)
  each_alone =
    show.items.filter_map(item => complaints(Show { ..show, items: [item] }, size).first())
  expect messages.is_empty() == each_alone.is_empty()
  last = messages.last() else return
  expect messages.size == each_alone.size + 1

  enough = size_for_whole_show(last)
  expect messages
    == each_alone + ["Hall would hold the whole show at {enough}, counting the margins"]
  expect enough.across >= size.across and enough.deep >= size.deep
  expect complaints(show, enough).is_empty()
  if enough.across > size.across {
    expect not complaints(show, Extent { across: enough.across - 10, deep: 1_000_000 }).is_empty()
  }

  if enough.deep > size.deep {
    expect not complaints(show, Extent { ..enough, deep: enough.deep - 10 }).is_empty()
  }
}

// A formation of these rows with Tama behind them, on a stage of this size.
fn open_row(size: Str, rows: Str) -> Text {
  """
    performers: Hana, Mere, Kiri, Tama
    stage: Hall
    size: {size}
    item: Waiata
    room: 1 x 1
    formation: Open row
    {rows}
    row: Tama
    """
}

test "a folded row's empty half takes no row" with scenarios {
  stdout = """
    Hall, 4.00 x 2.00 m
       Formation         Spacing        Total walk  Longest
    1  Waiata: Open row  1.30 x 1.00 m

    """
  with_show(open_row("4 x 2", "row may fold: anyone, gap, anyone, gap, anyone"), () => {
    expect run_command("show --out sheets") == CommandResult { stdout }
    marks = sheet("sheets/hall/tape-marks.txt")
    expect marks.contains("B1            1.50 m  on the centre line")
  })
}

const closed_row = "\nformation: Closed row\nrow: 3 anyone\nrow: Tama"

test "if the front half is all gaps, the back half stands in its place" with scenarios {
  rows = "row may fold: gap, anyone, gap, anyone, gap, anyone, gap"
  stdout = """
    Hall, 4.00 x 6.00 m
       Formation           Spacing        Total walk  Longest
    1  Waiata: Open row    1.30 x 2.00 m
    2  Waiata: Closed row  1.30 x 2.00 m      0.00 m   0.00 m

    """
  with_show(open_row("4 x 6", rows) + closed_row, () => {
    expect run_command("show") == CommandResult { stdout }

    write_file("show", open_row("2 x 1", rows))
    expect run_command("show") == refusal(1, [
      "Hall is 2.00 x 1.00 m, but Waiata needs 3.00 x 2.00 m, counting the margins",
      "Hall would hold the whole show at 3.00 x 2.00 m, counting the margins",
    ])
  })
}

test "a row of gaps that the tutors wrote still takes a row" with scenarios {
  rows =
    "row may fold: anyone, gap, anyone, gap, anyone\n{each("row: gap", "row may fold: 9 gaps")}"
  stdout = """
    Hall, 4.00 x 3.00 m
       Formation           Spacing        Total walk  Longest
    1  Waiata: Open row    1.30 x 1.00 m
    2  Waiata: Closed row  1.30 x 1.00 m      1.00 m   1.00 m

    """
  with_show(open_row("4 x 3", rows) + closed_row, () => {
    expect run_command("show") == CommandResult { stdout }
  })
}

const kiri_away = """
  performers: Hana, Mere, Kiri, Moana, Aroha
  stage: Hall
    size: 8 x 6
    away: Kiri
  stage: Marae
    size: 6 x 4
  item: Waiata
    room: 1 x 1
    spread: 1 x 1
    formation: Line
      row: Hana, Mere, Kiri, Moana, Aroha
    formation: Two rows
      row: 3 anyone
      row: anyone, 3 gap, anyone
  """

test "a stage is planned around whoever's away from it" with scenarios {
  stdout = """
    Hall, 8.00 x 6.00 m
       Formation         Spacing        Total walk  Longest
    1  Waiata: Line      1.00 x 1.00 m
    2  Waiata: Two rows  1.00 x 1.00 m      3.00 m   2.00 m
    Away: Kiri
    In 1, leave empty: A3
    In 2, leave empty: B2
    Changed marks: Aroha

    Marae, 6.00 x 4.00 m
       Formation         Spacing        Total walk  Longest
    1  Waiata: Line      1.00 x 1.00 m
    2  Waiata: Two rows  1.00 x 1.00 m      2.00 m   1.00 m

    """
  with_show(kiri_away, () => {
    expect run_command("show --out sheets") == CommandResult { stdout }
  })
}

test "places are ranked after folding" with scenarios {
  text = """
    performers: Hana, Mere, Kiri, Moana, Aroha
    stage: Porch
      size: 3 x 4
      away: Hana
    item: Poi
      room: 1 x 1
      spread: 1 x 1
      formation: Start
        row: Hana, Mere, Kiri
        row: Moana, gap, Aroha
      formation: Long row
        row may fold: 5 anyone
    """
  stdout = """
    Porch, 3.00 x 4.00 m
       Formation      Spacing        Total walk  Longest
    1  Poi: Start     1.00 x 1.00 m
    2  Poi: Long row  1.00 x 1.00 m      2.50 m   1.50 m
    Away: Hana
    In 1, leave empty: A1
    In 2, leave empty: B3
    Changed marks: Moana, Aroha

    """
  with_show(text, () => { expect run_command("show") == CommandResult { stdout } })
}

test "an absence may change nobody's marks" with scenarios {
  with_show(kiri_away.cut_text("formation: Two rows").0, () => {
    expect run_command("show --stage Hall").stdout
      .ends_with("Away: Kiri\nIn 1, leave empty: A3\nChanged marks: nobody\n")
  })
}

test "an absence keeps the tape sheet, and the old card is pointed out" with scenarios {
  // These two names have the same slug, and the second mustn't take over the first one's file.
  text = kiri_away.replace("Moana", "Kiri?")
  with_show(text.replace("away: Kiri", ""), () => {
    expect run_command("show --out sheets").exit_code == 0
    (tape, card) = (read_file("sheets/hall/tape-marks.txt"), read_file("sheets/hall/card-kiri.svg"))

    write_file("show", text)
    expect run_command("show --out sheets").stderr
      == "floor-sheets: sheets/hall/card-kiri.svg is from an earlier run, so don't hand it out\n"
    expect read_file("sheets/hall/tape-marks.txt") == tape
    expect read_file("sheets/hall/card-kiri.svg") == card
    page = sheet("sheets/hall/print.html")
    expect page.count("./card-") == 4 and not page.contains("card-kiri.svg")
  })
}

test "each chosen stage that everyone's away from is refused" with scenarios {
  text = trio.replace("size:", "away: Hana, Mere, Tama\nsize:") + "\nstage: Marae\nsize: 4 x 4"
  with_show(text, () => {
    expect run_command("show --out sheets")
      == refusal(1, ["everyone is away from Hall", "everyone is away from Porch"])
    expect read_file("sheets/marae/tape-marks.txt") is none
    expect run_command("show --stage Marae").exit_code == 0
  })
}

test "--away adds to a stage's own list" with scenarios {
  away = each(`--away "moana, Kiri"`, `--away " Moana, " --away Kiri,KIRI`)
  stdout = """
    Hall, 8.00 x 6.00 m
       Formation         Spacing        Total walk  Longest
    1  Waiata: Line      1.00 x 1.00 m
    2  Waiata: Two rows  1.00 x 1.00 m      3.00 m   2.00 m
    Away: Kiri, Moana
    In 1, leave empty: A3, A4
    In 2, leave empty: B1, B2
    Changed marks: Hana, Aroha

    """
  with_show(kiri_away, () => {
    expect run_command("show --stage Hall {away}") == CommandResult { stdout }
    expect run_command("show {away}").stdout.count("Away: Kiri, Moana\n") == 2
  })
}

const windows = """
  performers wāhine: Hana, Mere, Kiri
  performers tāne: Tama, Hēmi
  stage: Hall
    size: 8 x 6
  item: Waiata
    room: 1 x 1
    spread: 1 x 1
    formation: Start
      row: Hana, Mere
      row: Kiri
      row: Tama, gap, gap, Hēmi, gap
    formation: Windows
      row: 2 wāhine
      row: anyone
      row: 2 tāne
  """

test "a hole goes as far back as the groupings allow" with scenarios {
  stdout = """
    Hall, 8.00 x 6.00 m
       Formation        Spacing        Total walk  Longest
    1  Waiata: Start    1.00 x 1.00 m
    2  Waiata: Windows  1.00 x 1.00 m      4.03 m   1.50 m
    Away: Hana
    In 1, leave empty: A1
    In 2, leave empty: C3
    Changed marks: Kiri, Hēmi

    """
  with_show(windows, () => {
    expect run_command("show --away Hana") == CommandResult { stdout }
  })
}

test "only performers can be away" with scenarios {
  with_show(windows, () => {
    name = each("tāne", "Hemi")
    expect run_command("show --away {name}")
      == refusal(2, ["--away: no performer is called {name}"])
    expect run_command("show --away '{each("", " , ", "Hana,,Mere")}'")
      == refusal(2, ["--away: a name is missing"])

    write_file("show", windows.replace("item:", "  away: {name}\nitem:"))
    expect run_command("show") == refusal(2, ["line 5: no performer is called {name}"])
  })
}

const tama_away = """
  performers: Tama, Wiremu, Hēmi, Pita
  understudy Tama: Wiremu, Hēmi
  stage: Hall
    size: 8 x 6
    away: Tama
  item: Haka
    room: 1 x 1
    spread: 1 x 1
    formation: Wedge
      row: Tama
      row: Hēmi, anyone, Pita
    formation: Call from behind
      row: anyone, Wiremu, anyone
      row: Tama, gap
    formation: Block
      row: 3 anyone
      row: anyone
  """

test "an understudy with a fixed place of their own is passed over" with scenarios {
  stdout = """
    Hall, 8.00 x 6.00 m
       Formation               Spacing        Total walk  Longest
    1  Haka: Wedge             1.00 x 1.00 m
    2  Haka: Call from behind  1.00 x 1.00 m      2.74 m   2.24 m
    3  Haka: Block             1.00 x 1.00 m      1.80 m   1.80 m
    Away: Tama
    In 1, Wiremu stands in for Tama
    In 1, leave empty: B3
    In 2, Hēmi stands in for Tama
    In 2, leave empty: A3
    In 3, leave empty: B3
    Changed marks: Wiremu, Hēmi, Pita

    """
  with_show(tama_away, () => { expect run_command("show") == CommandResult { stdout } })
}

const two_leaders = """
  performers wāhine: Hinewai, Mere
  performers tāne: Tama, Wiremu
  understudy Tama: Mere, Wiremu
  understudy Hinewai: Mere
  stage: Hall
    size: 8 x 6
  item: Waiata
    room: 1 x 1
    spread: 1 x 1
    formation: Leaders forward
      row: Hinewai, Tama
      row: wāhine, tāne
  """

test "a leader leaves their first choice to a later leader who has no other" with scenarios {
  stdout = """
    Hall, 8.00 x 6.00 m
       Formation                Spacing        Total walk  Longest
    1  Waiata: Leaders forward  1.00 x 1.00 m
    Away: Hinewai, Tama
    In 1, Wiremu stands in for Tama
    In 1, Mere stands in for Hinewai
    In 1, leave empty: B1, B2
    Changed marks: Mere, Wiremu

    """
  with_show(two_leaders, () => {
    expect run_command(`show --away "Tama, Hinewai"`) == CommandResult { stdout }
  })
}

test "leaders who can't all be covered are refused, and nothing is saved" with scenarios {
  with_show(tama_away, () => {
    expect run_command("show --away Hēmi --out sheets")
      == refusal(1, ["at Hall, Haka: Call from behind has too few understudies free to cover Tama"])
    expect read_file("sheets/hall/tape-marks.txt") is none

    write_file("show", two_leaders)
    expect run_command("show --away Hinewai,Tama,Wiremu") == refusal(1, [
      "at Hall, Waiata: Leaders forward has too few understudies free to cover Tama, Hinewai",
    ])
  })
}

test "one run reports every uncovered formation, even on a stage that's too small" with scenarios {
  with_show(tama_away + "\nstage: Porch\nsize: 2 x 2\naway: Tama, Wiremu", () => {
    expect run_command("show --away Hēmi") == refusal(1, [
      "at Hall, Haka: Call from behind has too few understudies free to cover Tama",
      "at Porch, Haka: Wedge has too few understudies free to cover Tama",
      "at Porch, Haka: Call from behind has too few understudies free to cover Tama",
      "Porch is 2.00 x 2.00 m, but Haka needs 3.00 x 2.00 m, counting the margins",
      "Porch would hold the whole show at 3.00 x 2.00 m, counting the margins",
    ])
  })
}

test "a plan names who's away, and shows each empty place" with scenarios {
  with_show(kiri_away, () => {
    expect run_command("show --out sheets").exit_code == 0
    file = each("plan-01.svg", "plan-02.svg")
    hall = sheet("sheets/hall/{file}")
    expect hall.contains(">Away: Kiri<")
      and not hall.contains(">Kiri<")
      and hall.count(">empty<") == 1
    marae = sheet("sheets/marae/{file}")
    expect not marae.contains("Away") and not marae.contains("empty")
  })
}

const seven = """
  performers: Hana, Mere, Kiri, Moana, Aroha, Ngaire, Marama
  stage: Hall
    size: 8 x 6
  item: Waiata
    room: 1 x 1
    spread: 1 x 1
    formation: Two rows
      row: 4 anyone
      row: 3 anyone
  """

test "one person steps into the hole, and only their card has a new mark" with scenarios {
  stdout = """
    Hall, 8.00 x 6.00 m
       Formation         Spacing        Total walk  Longest
    1  Waiata: Two rows  1.00 x 1.00 m
    Away: Hana
    In 1, leave empty: B3
    Changed marks: Marama

    """
  with_show(seven.replace("item:", "  away: Hana\nitem:"), () => {
    expect run_command("show --out sheets") == CommandResult { stdout }
    card = sheet("sheets/hall/card-marama.svg")
    expect card.contains(">Mark A1, usually B3<")
    for name in ["mere", "kiri", "moana", "aroha", "ngaire"] {
      other = sheet("sheets/hall/card-{name}.svg")
      expect not other.contains("usually")
    }
  })
}

test "a second person moves if the hole is kept for a group" with scenarios {
  text = """
    performers wāhine: Hana, Mere, Kiri, Moana
    performers tāne: Tama, Hēmi, Pita
    stage: Hall
      size: 8 x 6
    item: Waiata
      room: 1 x 1
      spread: 1 x 1
      formation: Block
        row: 3 wāhine
        row: 2 anyone
        row: 2 tāne
    """
  stdout = """
    Hall, 8.00 x 6.00 m
       Formation      Spacing        Total walk  Longest
    1  Waiata: Block  1.00 x 1.00 m
    Away: Hana
    In 1, leave empty: C2
    Changed marks: Moana, Pita

    """
  with_show(text, () => {
    expect run_command("show --away Hana") == CommandResult { stdout }
  })
}

test "one person steps into the place that an understudy leaves" with scenarios {
  text = """
    performers: Tama, Wiremu, Hēmi, Nikau, Ihaia, Pita
    understudy Tama: Wiremu
    stage: Hall
      size: 8 x 6
      away: Tama
    item: Haka
      room: 1 x 1
      spread: 1 x 1
      formation: Wedge
        row: Tama
        row: 2 anyone
        row: 3 anyone
    """
  stdout = """
    Hall, 8.00 x 6.00 m
       Formation    Spacing        Total walk  Longest
    1  Haka: Wedge  1.00 x 1.00 m
    Away: Tama
    In 1, Wiremu stands in for Tama
    In 1, leave empty: C3
    Changed marks: Wiremu, Pita

    """
  with_show(text, () => { expect run_command("show") == CommandResult { stdout } })
}

test "those who start on new marks take the nearest to their usual ones" with scenarios {
  stdout = """
    Hall, 8.00 x 6.00 m
       Formation         Spacing        Total walk  Longest
    1  Waiata: Two rows  1.00 x 1.00 m
    2  Waiata: Line      1.00 x 1.00 m      5.00 m   1.50 m
    Away: Hana, Moana
    In 1, leave empty: B1, B3
    In 2, leave empty: A2, A10
    Changed marks: Aroha, Marama

    """
  text = seven + "\nformation: Line\nrow: Aroha, Hana, Mere, Ngaire, Kiri, Moana, Marama"
  with_show(text, () => {
    expect run_command("show --away 'Hana, Moana'") == CommandResult { stdout }
  })
}

test "usual marks are those of the same stage, after folding" with scenarios {
  text = """
    performers: Hana, Mere, Kiri, Moana, Aroha
    stage: Hall
      size: 8 x 6
    stage: Porch
      size: 3 x 4
      away: Mere
    item: Poi
      room: 1 x 1
      spread: 1 x 1
      formation: Long row
        row may fold: 5 anyone
      formation: Chorus
        row: 3 anyone
        row: 2 anyone
    """
  stdout = """
    Hall, 8.00 x 6.00 m
       Formation      Spacing        Total walk  Longest
    1  Poi: Long row  1.00 x 1.00 m
    2  Poi: Chorus    1.00 x 1.00 m      3.61 m   1.80 m

    Porch, 3.00 x 4.00 m
       Formation      Spacing        Total walk  Longest
    1  Poi: Long row  1.00 x 1.00 m
    2  Poi: Chorus    1.00 x 1.00 m      0.00 m   0.00 m
    Away: Mere
    In 1, leave empty: B2
    In 2, leave empty: B2
    Changed marks: Aroha

    """
  with_show(text, () => { expect run_command("show") == CommandResult { stdout } })
}

test "nobody moves if the empty places are the absent person's own" with scenarios {
  stdout = """
    Hall, 8.00 x 6.00 m
       Formation              Spacing        Total walk  Longest
    1  Waiata: Two rows       1.00 x 1.00 m
    2  Waiata: Open back row  1.00 x 1.00 m      1.00 m   1.00 m
    Away: Marama
    In 1, leave empty: B4
    In 2, leave empty: B5
    Changed marks: nobody

    """
  text = seven + "\nformation: Open back row\nrow: 4 anyone\nrow: anyone, gap, anyone, gap, anyone"
  with_show(text, () => {
    expect run_command("show --away Marama") == CommandResult { stdout }
  })
}

test "one person learns a new mark, though three could share the walk" with scenarios {
  text = """
    performers: Hana, Mere, Kiri, Moana
    stage: Hall
      size: 8 x 6
      away: Hana
    item: Waiata
      room: 1 x 1
      spread: 1 x 1
      formation: Named line
        row: Hana, Mere, Kiri, Moana
      formation: Free line
        row: 4 anyone
    """
  stdout = """
    Hall, 8.00 x 6.00 m
       Formation           Spacing        Total walk  Longest
    1  Waiata: Named line  1.00 x 1.00 m
    2  Waiata: Free line   1.00 x 1.00 m      3.00 m   3.00 m
    Away: Hana
    In 1, leave empty: A1
    In 2, leave empty: A4
    Changed marks: Moana

    """
  with_show(text, () => { expect run_command("show") == CommandResult { stdout } })
}

const hana_sings = """
  performers: Hana, Kiri, Mere
  group solo: Hana
  understudy Hana: Mere
  stage: Hall
    size: 8 x 6
  item: Waiata
    room: 1 x 1
    spread: 1 x 1
    formation: Hana sings
      row: solo
      row: 2 anyone
  """

test "a soloist's understudy takes the solo" with scenarios {
  stdout = """
    Hall, 8.00 x 6.00 m
       Formation           Spacing        Total walk  Longest
    1  Waiata: Hana sings  1.00 x 1.00 m
    Away: Hana
    In 1, Mere stands in for Hana
    In 1, leave empty: B2
    Changed marks: Mere

    """
  with_show(hana_sings, () => {
    expect run_command("show --away Hana --out sheets") == CommandResult { stdout }
    expect sheet("sheets/hall/card-mere.svg")
      .contains(">Mark A1, standing in for Hana, usually B2<")
  })
}

test "a solo that can't be covered is refused" with scenarios {
  with_show(hana_sings, () => {
    expect run_command("show --away 'Hana, Mere'")
      == refusal(1, ["at Hall, Waiata: Hana sings has too few understudies free to cover Hana"])
  })
}

test "a solo is only shown as a fixed place where someone's away" with scenarios {
  with_show(hana_sings + "\nstage: Porch\nsize: 8 x 6\naway: Kiri", () => {
    expect run_command("show --out sheets").exit_code == 0
    expect sheet("sheets/hall/card-hana.svg").contains(">Mark A1<")
    expect sheet("sheets/hall/plan-01.svg").contains(">solo<")
    expect sheet("sheets/porch/card-hana.svg").contains(">Mark A1, your fixed place<")
    expect sheet("sheets/porch/plan-01.svg").contains(">fixed place<")
  })
}

test "a soloist only covers a leader in formations where she has no solo" with scenarios {
  text = """
    performers: Hana, Mere, Tama, Pita
    group solo: Hana
    understudy Tama: Hana, Pita
    stage: Hall
      size: 8 x 6
    item: Waiata
      room: 1 x 1
      spread: 1 x 1
      formation: Hana sings
        row: solo
        row: anyone, Tama, anyone
      formation: Chorus
        row: Tama
        row: Mere, anyone, Pita
    """
  stdout = """
    Hall, 8.00 x 6.00 m
       Formation           Spacing        Total walk  Longest
    1  Waiata: Hana sings  1.00 x 1.00 m
    2  Waiata: Chorus      1.00 x 1.00 m      1.00 m   1.00 m
    Away: Tama
    In 1, Pita stands in for Tama
    In 1, leave empty: B3
    In 2, Hana stands in for Tama
    In 2, leave empty: B2
    Changed marks: Hana, Pita

    """
  with_show(text, () => {
    expect run_command("show --away Tama") == CommandResult { stdout }
  })
}

test "a solo is filled first, but a duet with one member left isn't a solo" with scenarios {
  text = """
    performers: Hana, Mere, Moana, Aroha, Kiri
    group solo: Hana
    group duet: Mere, Kiri
    understudy Mere: Moana
    stage: Hall
      size: 8 x 6
    item: Waiata
      room: 1 x 1
      spread: 1 x 1
      formation: Hana sings
        row: duet, 2 anyone, duet
        row may fold: solo
    """
  stdout = """
    Hall, 8.00 x 6.00 m
       Formation           Spacing        Total walk  Longest
    1  Waiata: Hana sings  1.00 x 1.00 m
    Away: Mere, Aroha
    In 1, leave empty: A1, A4
    Changed marks: Kiri

    """
  with_show(text, () => {
    expect run_command("show --away 'Mere, Aroha'") == CommandResult { stdout }
  })
}

test "a solo that's folded into a new row is covered there" with scenarios {
  text = hana_sings
    .replace("8 x 6", "2 x 2")
    .replace("row: solo\n    row: 2 anyone", "row may fold: anyone, solo, anyone")
  with_show(text, () => {
    expect run_command("show --away Hana --out sheets").exit_code == 0
    expect sheet("sheets/hall/card-mere.svg")
      .contains(">Mark B1, standing in for Hana, usually A1<")
  })
}

const three_stages = """
  performers: Hana, Mere, Kiri
  stage: Hall
    size: 8 x 6
  stage: Porch
    size: 1 x 1
  stage: Marae
    size: 6 x 4
  item: Waiata
    room: 1 x 1
    spread: 1 x 1
    formation: Hana sings
      row: Hana
      row: 2 anyone
  """

test "every stage that's named is planned once, in the show's order" with scenarios {
  summary = """
       Formation           Spacing        Total walk  Longest
    1  Waiata: Hana sings  1.00 x 1.00 m
    Away: Mere
    In 1, leave empty: B2
    Changed marks: Kiri

    """
  with_show(three_stages, () => {
    expect run_command("show --stage Marae --stage hall --stage Marae --away Mere --out sheets")
      == CommandResult { stdout: "Hall, 8.00 x 6.00 m\n{summary}\nMarae, 6.00 x 4.00 m\n{summary}" }
  })
}

test "an unknown stage is refused, even beside a known one" with scenarios {
  with_show(three_stages, () => {
    expect run_command(each("show --stage Wharenui --stage Hall", "show -s Hall -s Wharenui"))
      == refusal(2, ["no stage is called Wharenui. They are: Hall, Porch, Marae"])
  })
}

test "a second --out is refused, and nothing is saved" with scenarios {
  with_show(three_stages, () => {
    expect run_command("show --stage Hall --out one {each("--out two", "--out=one")}")
      == refusal(2, ["--out was given twice (see --help)"])
    expect read_file("one/hall/tape-marks.txt") is none
    expect read_file("two/hall/tape-marks.txt") is none
  })
}

type StageNumber = Int where 0 <= it < 3

test "just the stages that are named get new sheets" (drawn: [StageNumber?; 4]) with scenarios {
  all: List<Text> = ["hall", "porch", "marae"]
  named = drawn.filter_map(number => number).map(number => all[number])
  chosen = all.filter(stage => named.is_empty() or named.has(stage))
  with_show(three_stages.replace("size: 1 x 1", "size: 2 x 2"), () => {
    expect run_command("show --out sheets").exit_code == 0

    options = named.map(stage => " --stage {stage}").join("")
    alone = chosen.map(stage => run_command("show --away Mere --stage {stage}").stdout)
    warnings = chosen.map(
      stage => "floor-sheets: sheets/{stage}/card-mere.svg is from an earlier run, so don't hand it out\n"
    )
    expect run_command("show --away Mere --out sheets{options}")
      == CommandResult { stdout: alone.join("\n"), stderr: warnings.join("") }
    expect all.filter(stage => sheet("sheets/{stage}/plan-01.svg").contains(">Away: Mere<"))
      == chosen
  })
}

test "a card says who's away, even if it has only usual marks" with scenarios {
  with_show(example, () => {
    expect run_command("show -s 'Town Hall' --away Hinewai --out sheets").exit_code == 0
    first = sheet("sheets/town-hall/card-pita.svg")
    expect first.contains(">Mark C5, usually B9<") and first.contains(">Away: Hinewai<")

    expect run_command("show -s 'Town Hall' --away Aroha,Hinewai --out sheets").exit_code == 0
    second = sheet("sheets/town-hall/card-pita.svg")
    expect not second.contains("usually") and second.contains(">Away: Hinewai, Aroha<")
  })
}

type FormationCount = Int where 1 <= it <= 13

test "every page of a stage's cards and plans names just those who are away" (
  is_away: [Bool; 3],
  formations: FormationCount,
) {
  var show = read_show("""
    performers: Tama, Hana, Mere, Kiri
    stage: Hall
    size: 8 x 6
    item: Waiata
    room: 1 x 1
    {"formation: Line\nrow: 4 anyone\n".repeat(formations)}
    """)
  away = List.filled_by(3, at => Size(at)).filter(performer => is_away[performer])
  show.stages[0].away.extend(away.reversed())
  line = ">Away: {away.map(performer => show.performers[performer]).join(", ")}<"
  expected = if away.is_empty() { 0 } else { 1 }

  var pages = 0
  sheets.each_sheet(show, plan_all(show, show.stages)[0], (name, contents) => {
    if not name.ends_with(".svg") { return }
    expect (name, contents.count("Away"), contents.count(line)) == (name, expected, expected)
    pages += 1
  })

  expect pages == formations + (4 - away.size) * formations.ceil_div(6)
}

fn shifting_row(count: Size) -> Text {
  """
    performers: {List.filled_by(count, at => "p{at + 1}").join(", ")}
    stage: Arena
      size: {count + 6} x 20
    item: One
      room: 1 x 1
      formation: Left
        row: {count} anyone, 6 gaps
    item: Two
      room: 1 x 1.05
      formation: Right
        row: 6 gaps, {count} anyone
    """
}

test "a row of 25 that shifts sideways changes eight marks" with scenarios {
  stdout = """
    Arena, 31.00 x 20.00 m
       Formation   Spacing        Total walk  Longest
    1  One: Left   1.00 x 2.00 m
    2  Two: Right  1.00 x 2.10 m    120.01 m   6.00 m
    Away: p1
    In 1, leave empty: A1
    In 2, leave empty: A25
    Changed marks: p4, p7, p10, p13, p16, p19, p22, p25

    """
  with_show(shifting_row(25), () => {
    expect run_command("show --away p1") == CommandResult { stdout }
  })
}

test "a row of 24 that shifts sideways changes seven marks" with scenarios {
  with_show(shifting_row(24), () => {
    (_, names) = run_command("show --away p1").stdout.cut_text("Changed marks: ")
    expect names?.count("p") == 7
  })
}
