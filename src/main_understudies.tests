// Who stands in for a leader or a soloist who's away.
import server/scenarios { CommandResult, run_command }
import ./main { sheet, with_show }
import ./samples { hana_sings, tama_away, two_leaders }

test "an understudy with a fixed place of their own is passed over" with scenarios {
  stdout = """
    Hall, 8.00 x 6.00 m
       Formation               Spacing        Total walk  Longest
    1  Haka: Wedge             1.00 x 1.00 m
    2  Haka: Call from behind  1.00 x 1.00 m      2.74 m   2.24 m
    3  Haka: Block             1.00 x 1.00 m      1.80 m   1.80 m
    Away: Tama
    In 1, Wiremu stands in for Tama
    In 1, leave empty: B3
    In 2, Hēmi stands in for Tama
    In 2, leave empty: A3
    In 3, leave empty: B3
    Changed marks: Wiremu, Hēmi, Pita

    """
  with_show(tama_away, () => { expect run_command("show") == CommandResult { stdout } })
}

test "a leader leaves their first choice to a later leader who has no other" with scenarios {
  stdout = """
    Hall, 8.00 x 6.00 m
       Formation                Spacing        Total walk  Longest
    1  Waiata: Leaders forward  1.00 x 1.00 m
    Away: Hinewai, Tama
    In 1, Wiremu stands in for Tama
    In 1, Mere stands in for Hinewai
    In 1, leave empty: B1, B2
    Changed marks: Mere, Wiremu

    """
  with_show(two_leaders, () => {
    expect run_command(`show --away "Tama, Hinewai"`) == CommandResult { stdout }
  })
}

test "one person steps into the place that an understudy leaves" with scenarios {
  text = """
    performers: Tama, Wiremu, Hēmi, Nikau, Ihaia, Pita
    understudy Tama: Wiremu
    stage: Hall
      size: 8 x 6
      away: Tama
    item: Haka
      room: 1 x 1
      spread: 1 x 1
      formation: Wedge
        row: Tama
        row: 2 anyone
        row: 3 anyone
    """
  stdout = """
    Hall, 8.00 x 6.00 m
       Formation    Spacing        Total walk  Longest
    1  Haka: Wedge  1.00 x 1.00 m
    Away: Tama
    In 1, Wiremu stands in for Tama
    In 1, leave empty: C3
    Changed marks: Wiremu, Pita

    """
  with_show(text, () => { expect run_command("show") == CommandResult { stdout } })
}

test "a soloist's understudy takes the solo" with scenarios {
  stdout = """
    Hall, 8.00 x 6.00 m
       Formation           Spacing        Total walk  Longest
    1  Waiata: Hana sings  1.00 x 1.00 m
    Away: Hana
    In 1, Mere stands in for Hana
    In 1, leave empty: B2
    Changed marks: Mere

    """
  with_show(hana_sings, () => {
    expect run_command("show --away Hana --out sheets") == CommandResult { stdout }
    expect sheet("sheets/hall/card-mere.svg")
      .contains(">Mark A1, standing in for Hana, usually B2<")
  })
}

test "a solo is only shown as a fixed place where someone's away" with scenarios {
  with_show(hana_sings + "\nstage: Porch\nsize: 8 x 6\naway: Kiri", () => {
    expect run_command("show --out sheets").exit_code == 0
    expect sheet("sheets/hall/card-hana.svg").contains(">Mark A1<")
    expect sheet("sheets/hall/plan-01.svg").contains(">solo<")
    expect sheet("sheets/porch/card-hana.svg").contains(">Mark A1, your fixed place<")
    expect sheet("sheets/porch/plan-01.svg").contains(">fixed place<")
  })
}

test "a soloist only covers a leader in formations where she has no solo" with scenarios {
  text = """
    performers: Hana, Mere, Tama, Pita
    group solo: Hana
    understudy Tama: Hana, Pita
    stage: Hall
      size: 8 x 6
    item: Waiata
      room: 1 x 1
      spread: 1 x 1
      formation: Hana sings
        row: solo
        row: anyone, Tama, anyone
      formation: Chorus
        row: Tama
        row: Mere, anyone, Pita
    """
  stdout = """
    Hall, 8.00 x 6.00 m
       Formation           Spacing        Total walk  Longest
    1  Waiata: Hana sings  1.00 x 1.00 m
    2  Waiata: Chorus      1.00 x 1.00 m      1.00 m   1.00 m
    Away: Tama
    In 1, Pita stands in for Tama
    In 1, leave empty: B3
    In 2, Hana stands in for Tama
    In 2, leave empty: B2
    Changed marks: Hana, Pita

    """
  with_show(text, () => {
    expect run_command("show --away Tama") == CommandResult { stdout }
  })
}

test "a solo is filled first, but a duet with one member left isn't a solo" with scenarios {
  text = """
    performers: Hana, Mere, Moana, Aroha, Kiri
    group solo: Hana
    group duet: Mere, Kiri
    understudy Mere: Moana
    stage: Hall
      size: 8 x 6
    item: Waiata
      room: 1 x 1
      spread: 1 x 1
      formation: Hana sings
        row: duet, 2 anyone, duet
        row may fold: solo
    """
  stdout = """
    Hall, 8.00 x 6.00 m
       Formation           Spacing        Total walk  Longest
    1  Waiata: Hana sings  1.00 x 1.00 m
    Away: Mere, Aroha
    In 1, leave empty: A1, A4
    Changed marks: Kiri

    """
  with_show(text, () => {
    expect run_command("show --away 'Mere, Aroha'") == CommandResult { stdout }
  })
}

test "a solo that's folded into a new row is covered there" with scenarios {
  text = hana_sings
    .replace("8 x 6", "2 x 2")
    .replace("row: solo\n    row: 2 anyone", "row may fold: anyone, solo, anyone")
  with_show(text, () => {
    expect run_command("show --away Hana --out sheets").exit_code == 0
    expect sheet("sheets/hall/card-mere.svg")
      .contains(">Mark B1, standing in for Hana, usually A1<")
  })
}
