// Reads the tutors' show file. README.md describes its lines.
import unicode
import ./entries { Entry, Mistake, Section, read_entries, sections, take_all, take_single }
import ./show { Formation, Group, Item, Row, Show, Stage, Understudies, Who }

// How many times a cell is repeated, as in `4 wāhine`.
type Count = Int where 1 <= it <= 1000

// Everyone that a row can name. The map's keys ignore case, and how a macron was typed.
type Cast { performers: List<Text> = [], groups: List<Group> = [], by_key: Map<Text, Who> = Map() }

// Folding would move a leader, so a row that names one never folds.
spec fn cannot_move_leader(row: Row) -> Bool {
  not row.may_fold or every cell in row.cells { cell is not some(:fixed(_)) }
}

spec fn place_count(rows: [Row]) -> Int {
  rows.sum(row => row.cells.count(cell => cell is not none))
}

// What planning takes for granted about a formation.
spec fn is_sound(formation: Formation, performers: Int) -> Bool {
  place_count(formation.rows) == performers
    and every row in formation.rows { cannot_move_leader(row) }
}

pub fn read_show(text: Str) -> Show {
  claim if succeeds {
    every item in result.items {
      every formation in item.formations { is_sound(formation, result.performers.size) }
    }
  }

  lines = read_entries(text)
  var rest = copy lines
  title = take_single(edit rest, :title)
  cast = read_cast(edit rest)
  check_groups_are_together(lines)
  understudies = read_understudies(take_all(edit rest, :understudy), cast)

  var stages = List<Stage>(), items = List<Item>()
  for section in sections(rest, [:stage, :item]) {
    if section.heading.keyword is :item {
      items.push(read_item(section, cast))
      continue
    }

    stage = read_stage(section, cast)
    if stages.any(other => unicode.name_key(other.name) == unicode.name_key(stage.name)) {
      fail section.heading.mistake("there's already a stage called {stage.name}")
    }

    stages.push(stage)
  }

  if stages.is_empty() { fail nothing_of("stage") }
  if items.is_empty() { fail nothing_of("item") }
  Show {
    title: title?.value else "Floor sheets",
    performers: cast.performers,
    groups: cast.groups,
    understudies,
    stages,
    items,
  }
}

fn nothing_of(keyword: Str) -> Mistake {
  Mistake { line: none, message: "there's no '{keyword}' line" }
}

fn read_cast(edit rest: List<Entry>) -> Cast {
  var cast = Cast {}
  lists = take_all(edit rest, :performers)
  if lists.is_empty() { fail nothing_of("performers") }
  for entry in lists {
    for name in entry.list() {
      cast.add_name(entry, name, :fixed(cast.performers.size))
      cast.performers.push(name)
    }

    if not entry.label.is_empty() { cast.add_members(entry) }
  }

  for entry in take_all(edit rest, :group) {
    if entry.label.is_empty() {
      fail entry.mistake("name the group, as in 'group altos: Hana'")
    }

    cast.add_members(entry)
  }

  cast
}

// A group serves the whole show, so lists under different headings can't share a name. Merging them
// would let one item's soloist take another's solo.
fn check_groups_are_together(lines: [Entry]) {
  var first_lines = Map<Text, Size>(), heading_line = 0
  for entry in lines {
    if entry.keyword is :stage | :item | :formation { heading_line = entry.line }
    if entry.keyword is not :performers | :group or entry.label.is_empty() { continue }

    first_line = first_lines.get_or_insert(unicode.name_key(entry.label), entry.line)
    if first_line < heading_line {
      fail entry.mistake(
        "the group {entry.label} was already listed on line {first_line}, so list it in one place or give this one another name"
      )
    }
  }
}

fn Cast.add_name(edit self, entry: Entry, name: Str, who: Who) {
  key = unicode.name_key(name)
  if key is "anyone" | "gap" | "gaps" or key.has(',') or split_count(key) is not none {
    fail entry.mistake("'{name}' can't be a name, since it means something else in a row")
  }

  if @by_key.has(key) {
    fail entry.mistake("there's already a performer or group called {name}")
  }

  @by_key[key] = who
}

// Adds the entry's performers to the group that it names, which may be new.
fn Cast.add_members(edit self, entry: Entry) {
  var index = @groups.size
  if @find(entry.label) is some(:group(known)) {
    index = known
  } else {
    @add_name(entry, entry.label, :group(index))
    @groups.push(Group { name: entry.label, members: Set() })
  }

  for name in entry.list() {
    performer = @performer(entry, name)
    _ = @groups[index].members.add(performer)
  }
}

fn Cast.find(self, name: Str) -> Who? { @by_key.get(unicode.name_key(name)) }

fn Cast.performer(self, entry: Entry, name: Str) -> Size {
  some(:fixed(performer)) = @find(name) else fail entry.mistake("no performer is called {name}")
  performer
}

fn read_understudies(lines: [Entry], cast: Cast) -> Understudies {
  var understudies: Understudies = Map(), first_lines = Map<Size, Size>()
  for entry in lines {
    if entry.label.is_empty() {
      fail entry.mistake("name the leader, as in 'understudy Tama: Wiremu'")
    }

    leader = cast.performer(entry, entry.label)
    if first_lines.get(leader) is some(line) {
      fail entry.mistake("{entry.label}'s understudies were already given on line {line}")
    }

    listed = entry.list().map(name => cast.performer(entry, name))
    if listed.has(leader) {
      fail entry.mistake("{entry.label} can't be their own understudy")
    }

    first_lines[leader] = entry.line
    understudies[leader] = listed
  }

  understudies
}

fn read_stage(section: Section, cast: Cast) -> Stage {
  var rest = section.body
  (size, margin) = (take_single(edit rest, :size), take_single(edit rest, :margin))
  var away = Set<Size>()
  for entry in take_all(edit rest, :away) {
    away.extend(entry.list().map(name => cast.performer(entry, name)))
  }

  if rest.first() is some(stray) { fail stray.misplaced() }

  size_entry = size else fail section.heading.mistake("this stage needs a line like 'size: 12 x 8'")
  Stage {
    name: section.heading.value,
    size: size_entry.extent(),
    margin: if margin is some(entry) { entry.length() } else { 0 },
    away,
  }
}

fn read_item(section: Section, cast: Cast) -> Item {
  claim if succeeds {
    every formation in result.formations { is_sound(formation, cast.performers.size) }
  }

  var rest = section.body
  room = take_single(edit rest, :room)
    else fail section.heading.mistake("this item needs a line like 'room: 0.9 x 1'")
  var item = Item { name: section.heading.value, room: room.extent(), formations: [] }
  if take_single(edit rest, :poi) is some(entry) { item.poi_reach = entry.length() }
  if take_single(edit rest, :spread) is some(entry) {
    spread = entry.extent()
    swing = 2 * item.poi_reach
    if spread.across < max(item.room.across, swing) or spread.deep < max(item.room.deep, swing) {
      fail entry.mistake("the spread is less than the room that this item needs")
    }

    item.spread = spread
  }

  for formation in sections(rest, [:formation]) {
    item.formations.push(read_formation(formation, cast))
  }

  if item.formations.is_empty() { fail section.heading.mistake("this item has no formation") }
  item
}

fn read_formation(section: Section, cast: Cast) -> Formation {
  claim if succeeds { is_sound(result, cast.performers.size) }

  var rows = List<Row>(), fixed = Set<Size>(), places = 0
  for entry in section.body {
    invariant places == place_count(rows)

    if entry.keyword is not :row { fail entry.misplaced() }
    row = read_row(entry, cast)
    for at, cell in row.cells {
      invariant places == place_count(rows) + row.cells[..at].count(each => each is not none)

      if cell is not none { places += 1 }
      if cell is some(:fixed(performer)) and not fixed.add(performer) {
        fail entry.mistake("{cast.performers[performer]} already has a place in this formation")
      }
    }

    rows.push(row)
  }

  if places != cast.performers.size {
    fail section.heading.mistake(
      "this formation has {places.with_noun("place", "places")} for {cast.performers.size.with_noun("performer", "performers")}"
    )
  }

  Formation { name: section.heading.value, rows }
}

fn read_row(entry: Entry, cast: Cast) -> Row {
  claim if succeeds { cannot_move_leader(result) }

  may_fold = entry.label.lower_ascii() == "may fold"
  if not may_fold and not entry.label.is_empty() {
    fail entry.mistake("expected 'row:' or 'row may fold:'")
  }

  var cells = List<Who?>()
  for part in entry.list() {
    (digits, name) = split_count(part) else ("1", part[..])
    count =
      read_count(digits) else fail entry.mistake("the count in '{part}' has to be from 1 to 1000")

    cell: Who? = match unicode.name_key(name) {
      "gap" | "gaps" => none
      "anyone" => some(:anyone)
      else =>
        some(cast.find(name) else fail entry.mistake("no performer or group is called {name}"))
    }

    if may_fold and cell is some(:fixed(_)) {
      fail entry.mistake("this row can't fold, since that could move {name}'s fixed place")
    }

    cells.grow_by(count, cell)
  }

  Row { cells, may_fold }
}

// Splits "4 wāhine" into "4" and "wāhine".
fn split_count(part: Str) -> (Str, Str)? {
  (first, rest) = part.cut(' ')
  if not first.bytes.all(byte => byte.is_digit()) { return none }
  (first, try rest)
}

fn read_count(digits: Str) -> Count? { Count.of(try digits.to_int()) }
