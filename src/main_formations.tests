// What the command makes of a change of formation, of groups, and of rows that fold.
import server/scenarios { CommandResult, read_file, run_command, write_file }
import ./main { refusal, sheet, with_show }

test "the step from one item to the next is a change like any other" with scenarios {
  text = """
    performers: Hana, Mere, Tama
    stage: Hall
      size: 6 x 5
      margin: 0.5
    item: Waiata
      room: 1 x 1
      spread: 1 x 1
      formation: Line
        row: Hana, Tama, Mere
    item: Poi
      room: 1 x 1
      poi: 0.75
      formation: Wedge
        row: Tama
        row: 2 anyone
    """
  stdout = """
    Hall, 6.00 x 5.00 m
       Formation     Spacing        Total walk  Longest
    1  Waiata: Line  1.00 x 1.00 m
    2  Poi: Wedge    2.50 x 2.00 m      5.52 m   2.51 m

    """
  with_show(text, () => { expect run_command("show") == CommandResult { stdout } })
}

test "four people each take a step, and not one person four" with scenarios {
  text = """
    performers: Hana, Mere, Kiri, Moana
    stage: Hall
      size: 8 x 6
    item: Waiata
      room: 1 x 1
      spread: 1 x 1
      formation: Side
        row: Hana, Mere, Kiri, Moana, 2 gaps
      formation: Centre
        row: 4 anyone
    """
  stdout = """
    Hall, 8.00 x 6.00 m
       Formation       Spacing        Total walk  Longest
    1  Waiata: Side    1.00 x 1.00 m
    2  Waiata: Centre  1.00 x 1.00 m      4.00 m   1.00 m

    """
  with_show(text, () => { expect run_command("show") == CommandResult { stdout } })
}

const two_solos = """
  performers: Hana, Mere
  stage: Hall
    size: 4 x 4
  item: Waiata
    room: 1 x 1
    group solo: Hana
    formation: Hana sings
      row: solo
      row: anyone
  item: Mōteatea
    room: 1 x 1
    group solo: Mere
    formation: Mere sings
      row: solo
      row: anyone
  """

test "a group that's listed under two items is refused" with scenarios {
  with_show(two_solos, () => {
    expect run_command("show --out sheets") == refusal(2, [
      "line 12: the group solo was already listed on line 6, so list it in one place or give this one another name",
    ])
    expect read_file("sheets/hall/tape-marks.txt") is none
  })
}

test "a group that's listed with the performers can't be added to under a formation"
    with scenarios {
  two_verses = """
    performers solo: Hana
    performers: Mere
    stage: Hall
      size: 4 x 4
    item: Waiata
      room: 1 x 1
      formation: First verse
        row: solo
        row: anyone
      formation: Second verse
        group Solo: Mere
        row: solo
        row: anyone
    """
  with_show(two_verses, () => {
    expect run_command("show") == refusal(2, [
      "line 11: the group Solo was already listed on line 1, so list it in one place or give this one another name",
    ])
  })
}

test "a group that's listed in one place serves the whole show" with scenarios {
  text = two_solos
    .replace("performers: Hana, ", "performers wāhine: Hana\n# New this year.\nperformers wāhine: ")
    .replace("group solo: Mere", "group second solo: Mere")
    .replace(
      "Mere sings\n    row: solo\n    row: anyone",
      "Mere sings\nrow: second solo\nrow: solo",
    )
  stdout = """
    Hall, 4.00 x 4.00 m
       Formation             Spacing        Total walk  Longest
    1  Waiata: Hana sings    2.00 x 2.00 m
    2  Mōteatea: Mere sings  2.00 x 2.00 m      4.00 m   2.00 m

    """
  with_show(text, () => { expect run_command("show") == CommandResult { stdout } })
}

// A formation of these rows with Tama behind them, on a stage of this size.
fn open_row(size: Str, rows: Str) -> Text {
  """
    performers: Hana, Mere, Kiri, Tama
    stage: Hall
    size: {size}
    item: Waiata
    room: 1 x 1
    formation: Open row
    {rows}
    row: Tama
    """
}

test "a folded row's empty half takes no row" with scenarios {
  stdout = """
    Hall, 4.00 x 2.00 m
       Formation         Spacing        Total walk  Longest
    1  Waiata: Open row  1.30 x 1.00 m

    """
  with_show(open_row("4 x 2", "row may fold: anyone, gap, anyone, gap, anyone"), () => {
    expect run_command("show --out sheets") == CommandResult { stdout }
    marks = sheet("sheets/hall/tape-marks.txt")
    expect marks.contains("B1            1.50 m  on the centre line")
  })
}

const closed_row = "\nformation: Closed row\nrow: 3 anyone\nrow: Tama"

test "if the front half is all gaps, the back half stands in its place" with scenarios {
  rows = "row may fold: gap, anyone, gap, anyone, gap, anyone, gap"
  stdout = """
    Hall, 4.00 x 6.00 m
       Formation           Spacing        Total walk  Longest
    1  Waiata: Open row    1.30 x 2.00 m
    2  Waiata: Closed row  1.30 x 2.00 m      0.00 m   0.00 m

    """
  with_show(open_row("4 x 6", rows) + closed_row, () => {
    expect run_command("show") == CommandResult { stdout }

    write_file("show", open_row("2 x 1", rows))
    expect run_command("show") == refusal(1, [
      "Hall is 2.00 x 1.00 m, but Waiata needs 3.00 x 2.00 m, counting the margins",
      "Hall would hold the whole show at 3.00 x 2.00 m, counting the margins",
    ])
  })
}

test "a row of gaps that the tutors wrote still takes a row" with scenarios {
  rows =
    "row may fold: anyone, gap, anyone, gap, anyone\n{each("row: gap", "row may fold: 9 gaps")}"
  stdout = """
    Hall, 4.00 x 3.00 m
       Formation           Spacing        Total walk  Longest
    1  Waiata: Open row    1.30 x 1.00 m
    2  Waiata: Closed row  1.30 x 1.00 m      1.00 m   1.00 m

    """
  with_show(open_row("4 x 3", rows) + closed_row, () => {
    expect run_command("show") == CommandResult { stdout }
  })
}
