// The sheets that are saved, and what becomes of those from an earlier run.
import server/scenarios { CommandResult, read_file, run_command, write_file }
import ./main { plans_for, sheet, with_show }
import ./samples { example, hana_sings, kiri_away, one_line, trio }
import ./sheets
import ./show_file { read_show }

test "saves each stage's tape marks" with scenarios {
  with_show(trio, () => {
    expect run_command("show --out sheets").exit_code == 0
    expect read_file("sheets/hall/tape-marks.txt") is not none
    expect read_file("sheets/porch/tape-marks.txt") == """
      Floor sheets
      Tape marks for Porch, 3.00 x 2.00 m

      Run a centre line straight back from the middle of the front edge, and measure from those two.
      Left and right are the performers' own, as they face the audience.
      Each item has its own marks, so give each its own colour of tape.

      Haka: 5 marks
      Mark  From the front  Across                  Formations
      A1            0.50 m  1.00 m right of centre  1
      A2            0.50 m  on the centre line      1, 2
      A3            0.50 m  1.00 m left of centre   1
      B1            1.50 m  0.50 m right of centre  2
      B2            1.50 m  0.50 m left of centre   2

      """
  })
}

test "saves a floor plan of each formation" with scenarios {
  with_show(trio, () => {
    expect run_command("show --out sheets").exit_code == 0
    wedge = sheet("sheets/porch/plan-02.svg")
    words =
      each("2. Haka: Wedge", "Hana", "Mere", "Tama", "A2", "B1", "B2", "1.50 m", "fixed place")
    expect wedge.contains(">{words}</text>")
    expect wedge.contains("Total walk 2.24 m")
    expect read_file("sheets/porch/plan-03.svg") is none
  })
}

test "saves a card for everyone, with more pages for a long bracket" with scenarios {
  with_show(trio + "\nformation: Again\nrow: 3 anyone".repeat(5), () => {
    expect run_command("show --out sheets").exit_code == 0
    name = each("hana", "mere", "tama")
    first = sheet("sheets/hall/card-{name}.svg")
    second = sheet("sheets/hall/card-{name}.2.svg")
    expect first.count(">Mark ") == 6 and first.contains("Page 1 of 2")
    expect second.count(">Mark ") == 1 and second.contains(">7. Haka: Again<")
  })
}

test "one page holds every sheet, for printing" with scenarios {
  with_show(trio, () => {
    expect run_command("show --out sheets").exit_code == 0
    page = sheet("sheets/hall/print.html")
    expect page.contains("Haka: 5 marks") and page.count("<img ") == 5
    expect page.contains(
      "./{each("plan-01", "plan-02", "card-hana", "card-mere", "card-tama")}.svg"
    )
  })
}

test "a plan names who's away, and shows each empty place" with scenarios {
  with_show(kiri_away, () => {
    expect run_command("show --out sheets").exit_code == 0
    file = each("plan-01.svg", "plan-02.svg")
    hall = sheet("sheets/hall/{file}")
    expect hall.contains(">Away: Kiri<")
      and not hall.contains(">Kiri<")
      and hall.count(">empty<") == 1
    marae = sheet("sheets/marae/{file}")
    expect not marae.contains("Away") and not marae.contains("empty")
  })
}

test "a card says who's away, even if it has only usual marks" with scenarios {
  with_show(example, () => {
    expect run_command("show -s 'Town Hall' --away Hinewai --out sheets").exit_code == 0
    first = sheet("sheets/town-hall/card-pita.svg")
    expect first.contains(">Mark C5, usually B9<") and first.contains(">Away: Hinewai<")

    expect run_command("show -s 'Town Hall' --away Aroha,Hinewai --out sheets").exit_code == 0
    second = sheet("sheets/town-hall/card-pita.svg")
    expect not second.contains("usually") and second.contains(">Away: Hinewai, Aroha<")
  })
}

type FormationCount = Int where 1 <= it <= 13

test "every page of a stage's cards and plans names just those who are away" (
  is_away: [Bool; 3],
  formations: FormationCount,
) {
  var show = read_show("""
    performers: Tama, Hana, Mere, Kiri
    stage: Hall
    size: 8 x 6
    item: Waiata
    room: 1 x 1
    {"formation: Line\nrow: 4 anyone\n".repeat(formations)}
    """)
  away = List.filled_by(3, at => Size(at)).filter(performer => is_away[performer])
  show.stages[0].away.extend(away.reversed())
  line = ">Away: {away.map(performer => show.performers[performer]).join(", ")}<"
  expected = if away.is_empty() { 0 } else { 1 }

  var pages = 0
  sheets.each_sheet(show, plans_for(show)[0], (name, contents) => {
    if not name.ends_with(".svg") { return }
    expect (name, contents.count("Away"), contents.count(line)) == (name, expected, expected)
    pages += 1
  })

  expect pages == formations + (4 - away.size) * formations.ceil_div(6)
}

test "a sheet that's left from an earlier run is pointed out, and kept" with scenarios {
  with_show(trio, () => {
    expect run_command("show --out sheets --stage Hall").stderr == ""
    write_file("sheets/hall/notes.txt", "Bring tape")
    write_file("show", trio.replace("Mere", "Kiri"))
    again = run_command("show --out sheets --stage Hall")
    expect again.exit_code == 0
    expect again.stderr
      == "floor-sheets: sheets/hall/card-mere.svg is from an earlier run, so don't hand it out\n"
    expect read_file("sheets/hall/card-mere.svg") is not none
  })
}

test "an absence keeps the tape sheet, and the old card is pointed out" with scenarios {
  // These two names have the same slug, and the second mustn't take over the first one's file.
  text = kiri_away.replace("Moana", "Kiri?")
  with_show(text.replace("away: Kiri", ""), () => {
    expect run_command("show --out sheets").exit_code == 0
    (tape, card) = (read_file("sheets/hall/tape-marks.txt"), read_file("sheets/hall/card-kiri.svg"))

    write_file("show", text)
    expect run_command("show --out sheets").stderr
      == "floor-sheets: sheets/hall/card-kiri.svg is from an earlier run, so don't hand it out\n"
    expect read_file("sheets/hall/tape-marks.txt") == tape
    expect read_file("sheets/hall/card-kiri.svg") == card
    page = sheet("sheets/hall/print.html")
    expect page.count("./card-") == 4 and not page.contains("card-kiri.svg")
  })
}

test "an absent soloist's old card is left as it was, and isn't printed" with scenarios {
  stdout = """
    Hall, 8.00 x 6.00 m
       Formation           Spacing        Total walk  Longest
    1  Waiata: Hana sings  1.00 x 1.00 m
    Away: Hana
    In 1, leave empty: A1
    Changed marks: nobody

    """
  stderr = "floor-sheets: sheets/hall/card-hana.svg is from an earlier run, so don't hand it out\n"
  with_show(hana_sings.replace("understudy Hana: Mere\n", ""), () => {
    write_file("sheets/hall/card-hana.svg", "<svg/>\n")
    expect run_command("show --away Hana --out sheets") == CommandResult { stdout, stderr }
    expect sheet("sheets/hall/card-hana.svg") == "<svg/>\n"
    expect not sheet("sheets/hall/print.html").contains("card-hana")
  })
}

test "nothing is saved unless every chosen stage fits" with scenarios {
  with_show(trio.replace("3 x 2", "2 x 2"), () => {
    expect run_command("show --out sheets").exit_code == 1
    expect read_file("sheets/hall/tape-marks.txt") is none
    expect run_command("show --out sheets --stage Hall").exit_code == 0
    expect read_file("sheets/hall/tape-marks.txt") is not none
  })
}

test "output that can't be saved exits with 3, and never replaces the show" with scenarios {
  with_show(trio, () => {
    expect run_command("show --out show").exit_code == 3
    write_file("sheets/hall/tape-marks.txt", trio)
    expect run_command("sheets/hall/tape-marks.txt --out sheets").exit_code == 3
    expect read_file("sheets/hall/tape-marks.txt") == trio
  })
}

test "giving the show file to --out leaves it unchanged" with scenarios {
  with_show(one_line, () => {
    outcome = run_command("show --out show")
    expect (outcome.exit_code, outcome.stdout) == (3, "") and outcome.stderr.contains("show")
    expect read_file("show") == one_line
  })
}
