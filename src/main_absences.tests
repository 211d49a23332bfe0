// Naming who's away, where the empty places go, and whose marks change.
import server/scenarios { CommandResult, read_file, run_command, write_file }
import ./main { refusal, sheet, with_show }
import ./samples { kiri_away, one_line, shifting_row }

const windows = """
  performers wāhine: Hana, Mere, Kiri
  performers tāne: Tama, Hēmi
  stage: Hall
    size: 8 x 6
  item: Waiata
    room: 1 x 1
    spread: 1 x 1
    formation: Start
      row: Hana, Mere
      row: Kiri
      row: Tama, gap, gap, Hēmi, gap
    formation: Windows
      row: 2 wāhine
      row: anyone
      row: 2 tāne
  """

test "a stage is planned around whoever's away from it" with scenarios {
  stdout = """
    Hall, 8.00 x 6.00 m
       Formation         Spacing        Total walk  Longest
    1  Waiata: Line      1.00 x 1.00 m
    2  Waiata: Two rows  1.00 x 1.00 m      3.00 m   2.00 m
    Away: Kiri
    In 1, leave empty: A3
    In 2, leave empty: B2
    Changed marks: Aroha

    Marae, 6.00 x 4.00 m
       Formation         Spacing        Total walk  Longest
    1  Waiata: Line      1.00 x 1.00 m
    2  Waiata: Two rows  1.00 x 1.00 m      2.00 m   1.00 m

    """
  with_show(kiri_away, () => {
    expect run_command("show --out sheets") == CommandResult { stdout }
  })
}

test "--away adds to a stage's own list" with scenarios {
  away = each(`--away "moana, Kiri"`, `--away " Moana, " --away Kiri,KIRI`)
  stdout = """
    Hall, 8.00 x 6.00 m
       Formation         Spacing        Total walk  Longest
    1  Waiata: Line      1.00 x 1.00 m
    2  Waiata: Two rows  1.00 x 1.00 m      3.00 m   2.00 m
    Away: Kiri, Moana
    In 1, leave empty: A3, A4
    In 2, leave empty: B1, B2
    Changed marks: Hana, Aroha

    """
  with_show(kiri_away, () => {
    expect run_command("show --stage Hall {away}") == CommandResult { stdout }
    expect run_command("show {away}").stdout.count("Away: Kiri, Moana\n") == 2
  })
}

test "only performers can be away" with scenarios {
  with_show(windows, () => {
    name = each("tāne", "Hemi")
    expect run_command("show --away {name}")
      == refusal(2, ["--away: no performer is called {name}"])
    expect run_command("show --away '{each("", " , ", "Hana,,Mere")}'")
      == refusal(2, ["--away: a name is missing"])

    write_file("show", windows.replace("item:", "  away: {name}\nitem:"))
    expect run_command("show") == refusal(2, ["line 5: no performer is called {name}"])
  })
}

test "a name that's given to --away needs its macron" with scenarios {
  with_show(one_line, () => {
    expect run_command("show --away Hemi") == refusal(2, ["--away: no performer is called Hemi"])
  })
}

test "places are ranked after folding" with scenarios {
  text = """
    performers: Hana, Mere, Kiri, Moana, Aroha
    stage: Porch
      size: 3 x 4
      away: Hana
    item: Poi
      room: 1 x 1
      spread: 1 x 1
      formation: Start
        row: Hana, Mere, Kiri
        row: Moana, gap, Aroha
      formation: Long row
        row may fold: 5 anyone
    """
  stdout = """
    Porch, 3.00 x 4.00 m
       Formation      Spacing        Total walk  Longest
    1  Poi: Start     1.00 x 1.00 m
    2  Poi: Long row  1.00 x 1.00 m      2.50 m   1.50 m
    Away: Hana
    In 1, leave empty: A1
    In 2, leave empty: B3
    Changed marks: Moana, Aroha

    """
  with_show(text, () => { expect run_command("show") == CommandResult { stdout } })
}

test "a hole goes as far back as the groupings allow" with scenarios {
  stdout = """
    Hall, 8.00 x 6.00 m
       Formation        Spacing        Total walk  Longest
    1  Waiata: Start    1.00 x 1.00 m
    2  Waiata: Windows  1.00 x 1.00 m      4.03 m   1.50 m
    Away: Hana
    In 1, leave empty: A1
    In 2, leave empty: C3
    Changed marks: Kiri, Hēmi

    """
  with_show(windows, () => {
    expect run_command("show --away Hana") == CommandResult { stdout }
  })
}

const seven = """
  performers: Hana, Mere, Kiri, Moana, Aroha, Ngaire, Marama
  stage: Hall
    size: 8 x 6
  item: Waiata
    room: 1 x 1
    spread: 1 x 1
    formation: Two rows
      row: 4 anyone
      row: 3 anyone
  """

test "an absence may change nobody's marks" with scenarios {
  with_show(kiri_away.cut_text("formation: Two rows").0, () => {
    expect run_command("show --stage Hall").stdout
      .ends_with("Away: Kiri\nIn 1, leave empty: A3\nChanged marks: nobody\n")
  })
}

test "nobody moves if the empty places are the absent person's own" with scenarios {
  stdout = """
    Hall, 8.00 x 6.00 m
       Formation              Spacing        Total walk  Longest
    1  Waiata: Two rows       1.00 x 1.00 m
    2  Waiata: Open back row  1.00 x 1.00 m      1.00 m   1.00 m
    Away: Marama
    In 1, leave empty: B4
    In 2, leave empty: B5
    Changed marks: nobody

    """
  text = seven + "\nformation: Open back row\nrow: 4 anyone\nrow: anyone, gap, anyone, gap, anyone"
  with_show(text, () => {
    expect run_command("show --away Marama") == CommandResult { stdout }
  })
}

test "one person steps into the hole, and only their card has a new mark" with scenarios {
  stdout = """
    Hall, 8.00 x 6.00 m
       Formation         Spacing        Total walk  Longest
    1  Waiata: Two rows  1.00 x 1.00 m
    Away: Hana
    In 1, leave empty: B3
    Changed marks: Marama

    """
  with_show(seven.replace("item:", "  away: Hana\nitem:"), () => {
    expect run_command("show --out sheets") == CommandResult { stdout }
    card = sheet("sheets/hall/card-marama.svg")
    expect card.contains(">Mark A1, usually B3<")
    for name in ["mere", "kiri", "moana", "aroha", "ngaire"] {
      other = sheet("sheets/hall/card-{name}.svg")
      expect not other.contains("usually")
    }
  })
}

test "a second person moves if the hole is kept for a group" with scenarios {
  text = """
    performers wāhine: Hana, Mere, Kiri, Moana
    performers tāne: Tama, Hēmi, Pita
    stage: Hall
      size: 8 x 6
    item: Waiata
      room: 1 x 1
      spread: 1 x 1
      formation: Block
        row: 3 wāhine
        row: 2 anyone
        row: 2 tāne
    """
  stdout = """
    Hall, 8.00 x 6.00 m
       Formation      Spacing        Total walk  Longest
    1  Waiata: Block  1.00 x 1.00 m
    Away: Hana
    In 1, leave empty: C2
    Changed marks: Moana, Pita

    """
  with_show(text, () => {
    expect run_command("show --away Hana") == CommandResult { stdout }
  })
}

test "those who start on new marks take the nearest to their usual ones" with scenarios {
  stdout = """
    Hall, 8.00 x 6.00 m
       Formation         Spacing        Total walk  Longest
    1  Waiata: Two rows  1.00 x 1.00 m
    2  Waiata: Line      1.00 x 1.00 m      5.00 m   1.50 m
    Away: Hana, Moana
    In 1, leave empty: B1, B3
    In 2, leave empty: A2, A10
    Changed marks: Aroha, Marama

    """
  text = seven + "\nformation: Line\nrow: Aroha, Hana, Mere, Ngaire, Kiri, Moana, Marama"
  with_show(text, () => {
    expect run_command("show --away 'Hana, Moana'") == CommandResult { stdout }
  })
}

test "usual marks are those of the same stage, after folding" with scenarios {
  text = """
    performers: Hana, Mere, Kiri, Moana, Aroha
    stage: Hall
      size: 8 x 6
    stage: Porch
      size: 3 x 4
      away: Mere
    item: Poi
      room: 1 x 1
      spread: 1 x 1
      formation: Long row
        row may fold: 5 anyone
      formation: Chorus
        row: 3 anyone
        row: 2 anyone
    """
  stdout = """
    Hall, 8.00 x 6.00 m
       Formation      Spacing        Total walk  Longest
    1  Poi: Long row  1.00 x 1.00 m
    2  Poi: Chorus    1.00 x 1.00 m      3.61 m   1.80 m

    Porch, 3.00 x 4.00 m
       Formation      Spacing        Total walk  Longest
    1  Poi: Long row  1.00 x 1.00 m
    2  Poi: Chorus    1.00 x 1.00 m      0.00 m   0.00 m
    Away: Mere
    In 1, leave empty: B2
    In 2, leave empty: B2
    Changed marks: Aroha

    """
  with_show(text, () => { expect run_command("show") == CommandResult { stdout } })
}

test "one person learns a new mark, though three could share the walk" with scenarios {
  text = """
    performers: Hana, Mere, Kiri, Moana
    stage: Hall
      size: 8 x 6
      away: Hana
    item: Waiata
      room: 1 x 1
      spread: 1 x 1
      formation: Named line
        row: Hana, Mere, Kiri, Moana
      formation: Free line
        row: 4 anyone
    """
  stdout = """
    Hall, 8.00 x 6.00 m
       Formation           Spacing        Total walk  Longest
    1  Waiata: Named line  1.00 x 1.00 m
    2  Waiata: Free line   1.00 x 1.00 m      3.00 m   3.00 m
    Away: Hana
    In 1, leave empty: A1
    In 2, leave empty: A4
    Changed marks: Moana

    """
  with_show(text, () => { expect run_command("show") == CommandResult { stdout } })
}

test "a row of 25 that shifts sideways changes eight marks" with scenarios {
  stdout = """
    Arena, 31.00 x 20.00 m
       Formation   Spacing        Total walk  Longest
    1  One: Left   1.00 x 2.00 m
    2  Two: Right  1.00 x 2.10 m    120.01 m   6.00 m
    Away: p1
    In 1, leave empty: A1
    In 2, leave empty: A25
    Changed marks: p4, p7, p10, p13, p16, p19, p22, p25

    """
  with_show(shifting_row(25), () => {
    expect run_command("show --away p1") == CommandResult { stdout }
  })
}

test "a row of 24 that shifts sideways changes seven marks" with scenarios {
  with_show(shifting_row(24), () => {
    (_, names) = run_command("show --away p1").stdout.cut_text("Changed marks: ")
    expect names?.count("p") == 7
  })
}
