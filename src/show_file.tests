import ./length { Extent }

const sample = """
  title: Te Rōpū
  performers wāhine: Hana, Te Aroha
  performers: Tama
  group poi: Hana, Tama
  stage: Hall
  size: 10 x 6
  margin: 0.5
  item: Poi
  room: 0.9 x 1
  poi: 0.7
  spread: 2 x 1.5
  formation: Opening
  row: Te Aroha, 2 gaps, poi
  row: anyone
  """

test "reads every kind of line" {
  expect read_show(sample) == Show {
    title: "Te Rōpū",
    performers: ["Hana", "Te Aroha", "Tama"],
    groups: [
      Group { name: "wāhine", members: Set.of([0, 1]) },
      Group { name: "poi", members: Set.of([0, 2]) },
    ],
    stages: [Stage { name: "Hall", size: Extent { across: 10_000, deep: 6000 }, margin: 500 }],
    items: [
      Item {
        name: "Poi",
        room: Extent { across: 900, deep: 1000 },
        poi_reach: 700,
        spread: Extent { across: 2000, deep: 1500 },
        formations: [
          Formation {
            name: "Opening",
            rows: [
              Row { cells: [some(:fixed(1)), none, none, some(:group(1))] },
              Row { cells: [some(:anyone)] },
            ],
          },
        ],
      },
    ],
  }
}

test "a name matches whatever its case, and however its macron was typed" {
  show = read_show(sample.replace("row: anyone", "row: WA\u{304}HINE"))
  expect show.items[0].formations[0].rows[1].cells == [some(:group(0))]
}

test "a group may be listed over several lines" {
  show = read_show(sample.replace("performers: Tama", "performers wāhine: Tama"))
  expect show.groups[0].members == Set.of([0, 1, 2])
}

// What's said about the sample after one change to it.
fn complaint(before: Str, after: Str) -> Text {
  _ = read_show(sample.replace(before, after)) catch mistake {
    return if mistake.line is some(line) { "{line}: {mistake.message}" } else { mistake.message }
  }

  "accepted"
}

test "mistakes in names" {
  expect complaint("performers: Tama", "performers: HANA")
    == "3: there's already a performer or group called HANA"
  expect complaint("group poi", "group Tama")
    == "4: there's already a performer or group called Tama"
  expect complaint("group poi", "group") == "4: name the group, as in 'group altos: Hana'"
  expect complaint("Hana, Tama", "Hana, Tana") == "4: no performer is called Tana"
  name = each("Anyone", "gap", "2 Hana")
  expect complaint("performers: Tama", "performers: {name}")
    == "3: '{name}' can't be a name, since it means something else in a row"
}

test "mistakes in rows" {
  expect complaint("row: anyone", "row: wahine") == "14: no performer or group is called wahine"
  expect complaint("row: anyone", "row: Te Aroha")
    == "14: Te Aroha already has a place in this formation"
  expect complaint("row: anyone", "row: gap") == "12: this formation has 2 places for 3 performers"
  expect complaint("row: anyone", "row: 2 anyone")
    == "12: this formation has 4 places for 3 performers"
  count = each("0", "1001", "99999999999999999999")
  expect complaint("2 gaps", "{count} gaps")
    == "13: the count in '{count} gaps' has to be from 1 to 1000"
}

test "a row may fold unless it has a fixed place" {
  expect read_show(
    sample.replace("row: anyone", "row may fold: anyone")
  ).items[0].formations[0].rows[1].may_fold
  expect complaint("row: Te", "row may fold: Te")
    == "13: this row can't fold, since that could move Te Aroha's fixed place"
  expect complaint("row: Te", "row one: Te") == "13: expected 'row:' or 'row may fold:'"
}

test "lines that are missing, repeated or out of place" {
  expect complaint("size:", "# size:") == "5: this stage needs a line like 'size: 12 x 8'"
  expect complaint("room:", "# room:") == "8: this item needs a line like 'room: 0.9 x 1'"
  expect complaint("margin: 0.5", "size: 1 x 1") == "7: 'size' was already given on line 6"
  expect complaint("margin: 0.5", "poi: 1") == "7: 'poi' belongs under an 'item' line"
  expect complaint("row: anyone", "margin: 1") == "14: 'margin' belongs under a 'stage' line"
  expect complaint("formation:", "# formation:") == "13: 'row' belongs under a 'formation' line"
  expect complaint("item: Poi", "item: Haka\nroom: 1 x 1\nitem: Poi")
    == "8: this item has no formation"
  expect complaint("margin: 0.5", "stage: HALL\nsize: 1 x 1")
    == "7: there's already a stage called HALL"
  expect complaint("2 x 1.5", "2 x 1.3")
    == "11: the spread is less than the room that this item needs"
  expect complaint("stage: Hall\nsize: 10 x 6\nmargin: 0.5", "") == "there's no 'stage' line"
  expect complaint(sample, "") == "there's no 'performers' line"
}

test "a damaged file is read or refused, and never crashes" (at: u16, cut: u8, inserted: Text) {
  start = Int(at) % sample.size
  end = min(start + Int(cut), sample.size)
  _ = read_show(
    concat([sample.bytes[..start], inserted, sample.bytes[end..]]).utf8_lossy()
  ) catch _ {
    return
  }
}

test "a line that's pasted after a soft line break still counts" {
  pasted = sample.replace("\npoi: 0.7", "\n# Short poi\u{2028}poi: 0.7")
  expect read_show(pasted).items[0].poi_reach == 700
}

// A show for five, without its lists of performers. A heading is marked true.
const outline = [
  ("performers: Hana", false),
  ("# New this year.", false),
  ("stage: Hall", true),
  ("size: 9 x 9", false),
  ("item: Waiata", true),
  ("room: 1 x 1", false),
  ("title: Te Rōpū", false),
  ("formation: Verse", true),
  ("row: 5 anyone", false),
]

type OutlineLine = Int where 0 <= it < outline.size
type Label = solo | altos | poi

// A `performers` or `group` line that names one performer, somewhere in the outline.
data Listing { after: OutlineLine, label: Label, is_capitals: Bool, is_performers: Bool }

// What one group's lines say. `section` is the number of headings above its first.
data Listed { line: Size, section: Size, names: Set<Text> }

test "a group has just the performers who are listed for it in one place" (listings: [Listing; 4]) {
  var lines = List<Text>(), ungrouped = List<Text>(), section = 0
  var expected = Map<Text, Listed>(), refusals = List<Mistake>()
  for at, (text, is_heading) in outline {
    lines.push(text)
    if is_heading { section += 1 }
    for number, listing in listings {
      if listing.after != at { continue }
      (key, name) = (listing.label.name, "P{number}")
      label = if listing.is_capitals { key.upper_ascii() } else { Text(key) }
      lines.push("{if listing.is_performers { "performers" } else { "group" }} {label}: {name}")
      if not listing.is_performers { ungrouped.push("performers: {name}") }

      edit group = expected.get_or_insert(key, Listed { line: lines.size, section, names: Set() })
      _ = group.names.add(name)
      if group.section != section {
        message = "the group {label} was already listed on line {group.line}, so list it in one place or give this one another name"
        refusals.push(Mistake { line: lines.size, message })
      }
    }
  }

  file = (lines + ungrouped).join("\n")
  if refusals.first() is some(first) {
    expect read_show(file) fails Mistake { line: first.line, message: first.message }
    return
  }

  show = read_show(file)
  expect show.groups.size == expected.size
  for group in show.groups {
    expect Set.of(group.members.map(member => show.performers[member]))
      == expected[group.name.lower_ascii()].names
  }
}

test "a stage's away lines add up, and naming someone twice is harmless" {
  lines = "away: tama, Tama\nmargin: 0.5\naway: Te Aroha, Tama\nstage: Porch\nsize: 4 x 4"
  show = read_show(sample.replace("margin: 0.5", lines))
  expect show.stages.map(stage => stage.away.keys().sorted()) == [[1, 2], []]
}

test "understudy lines keep their order, wherever they're written" {
  below = each("title:", "size:", "room:", "row: anyone")
  text = sample.replace(below, "understudy TAMA: Te Aroha, hana\n{below}")
  understudies = read_show("{text}\nunderstudy Hana: Tama").understudies
  expect understudies.keys() == [2, 0] and understudies.values() == [[1, 0], [2]]
}

test "mistakes in who's away" {
  expect complaint("margin: 0.5", "away: Hana, Tana") == "7: no performer is called Tana"
  expect complaint("margin: 0.5", "away: wāhine") == "7: no performer is called wāhine"
  expect complaint("margin: 0.5", "away:") == "7: there's nothing after the colon"
  expect complaint("margin: 0.5", "away: ,") == "7: there's nothing before one of the commas"
  (line, below) = each((5, "stage:"), (9, "room:"), (14, "row: anyone"))
  expect complaint(below, "away: Hana\n{below}") == "{line}: 'away' belongs under a 'stage' line"
}

test "mistakes in understudies" {
  (lines, expected) = each(
    ("understudy Tana: Hana", "7: no performer is called Tana"),
    ("understudy poi: Hana", "7: no performer is called poi"),
    ("understudy Tama: wāhine", "7: no performer is called wāhine"),
    ("understudy Tama:", "7: there's nothing after the colon"),
    ("understudy: Hana", "7: name the leader, as in 'understudy Tama: Wiremu'"),
    ("understudy Tama: Hana, tama", "7: Tama can't be their own understudy"),
    (
      "understudy tama: Hana\nunderstudy Tama: Te Aroha",
      "8: Tama's understudies were already given on line 7",
    ),
  )
  expect complaint("margin: 0.5", lines) == expected
}
