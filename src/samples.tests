// Shows that the tests in several files use.
import ./show { Show }
import ./show_file { read_show }

pub const example: Str = embed "../examples/bracket.txt"

pub const trio = """
  performers wāhine: Hana, Mere
  performers: Tama
  stage: Hall
  size: 4 x 4
  stage: Porch
  size: 3 x 2
  item: Haka
  room: 1 x 1
  formation: Line
  row: wāhine, Tama, wāhine
  formation: Wedge
  row: Tama
  row: 2 anyone
  """

pub const one_line = """
  performers wāhine: Hana, Mere
  performers: Hēmi
  stage: Hall
    size: 8 x 6
  item: Haka
    room: 1 x 1
    formation: Line
      row: wāhine, Hēmi, wāhine
  """

pub const kiri_away = """
  performers: Hana, Mere, Kiri, Moana, Aroha
  stage: Hall
    size: 8 x 6
    away: Kiri
  stage: Marae
    size: 6 x 4
  item: Waiata
    room: 1 x 1
    spread: 1 x 1
    formation: Line
      row: Hana, Mere, Kiri, Moana, Aroha
    formation: Two rows
      row: 3 anyone
      row: anyone, 3 gap, anyone
  """

pub const tama_away = """
  performers: Tama, Wiremu, Hēmi, Pita
  understudy Tama: Wiremu, Hēmi
  stage: Hall
    size: 8 x 6
    away: Tama
  item: Haka
    room: 1 x 1
    spread: 1 x 1
    formation: Wedge
      row: Tama
      row: Hēmi, anyone, Pita
    formation: Call from behind
      row: anyone, Wiremu, anyone
      row: Tama, gap
    formation: Block
      row: 3 anyone
      row: anyone
  """

pub const two_leaders = """
  performers wāhine: Hinewai, Mere
  performers tāne: Tama, Wiremu
  understudy Tama: Mere, Wiremu
  understudy Hinewai: Mere
  stage: Hall
    size: 8 x 6
  item: Waiata
    room: 1 x 1
    spread: 1 x 1
    formation: Leaders forward
      row: Hinewai, Tama
      row: wāhine, tāne
  """

pub const hana_sings = """
  performers: Hana, Kiri, Mere
  group solo: Hana
  understudy Hana: Mere
  stage: Hall
    size: 8 x 6
  item: Waiata
    room: 1 x 1
    spread: 1 x 1
    formation: Hana sings
      row: solo
      row: 2 anyone
  """

// Four performers, on a grid of one metre. Each string is a formation, with `/` between its rows.
pub fn quartet(formations: [Text]) -> Show {
  var text = """
    performers: Ana, Hemi, Kiri, Tama
    group poi: Ana, Kiri
    group altos: Kiri, Tama
    stage: Hall
    size: 30 x 30
    item: Waiata
    room: 1 x 1
    spread: 1 x 1
    """
  for rows in formations {
    text.add("\nformation: Next\nrow: {rows.replace("/", "\nrow:")}")
  }

  read_show(text)
}

// A row that shifts sideways by `gaps` metres, and back by 5 cm.
pub fn shifting_row(count: Size, gaps: Size = 6) -> Text {
  """
    performers: {List.filled_by(count, at => "p{at + 1}").join(", ")}
    stage: Arena
      size: {count + gaps} x 20
    item: One
      room: 1 x 1
      formation: Left
        row: {count} anyone, {gaps} gaps
    item: Two
      room: 1 x 1.05
      formation: Right
        row: {gaps} gaps, {count} anyone
    """
}
