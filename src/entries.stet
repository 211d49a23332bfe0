// The lines of a show file, each of the form `keyword: value`, and the values that they hold.
import unicode
import ./length { Extent, Length }

pub type Keyword =
  | title
  | performers
  | group
  | understudy
  | stage
  | size
  | margin
  | away
  | item
  | room
  | poi
  | spread
  | formation
  | row

// `label` is what stands between the keyword and the colon, as in `group altos: Hana, Mere`.
pub data Entry { line: Size, keyword: Keyword, label: Text, value: Text }

// `line` is none if the mistake is in the file as a whole.
pub data Mistake { line: Size?, message: Text }

type Metres = Decimal(2)

pub fn read_entries(text: Str) -> List<Entry> {
  plain = text.trim_prefix("\u{feff}").replace("\r\n", "\n")
  var entries = List<Entry>()
  for index, raw in unicode.split_where(plain, c => ends_line(c)) {
    line = tidy_spaces(raw)
    if line.is_empty() or line.starts_with("#") { continue }
    entries.push(read_entry(index + 1, line))
  }

  entries
}

pub fn tidy_spaces(text: Str) -> Text { unicode.words(text).join(" ") }

// Text that's pasted from a word processor or a notes app may have any of Unicode's line ends.
fn ends_line(c: Char) -> Bool { c is '\n'..='\r' | '\u{85}' | '\u{2028}' | '\u{2029}' }

fn read_entry(line: Size, text: Str) -> Entry {
  if text.chars.any(c => c.is_unsafe_to_print() or c is '\u{fffe}' | '\u{ffff}') {
    fail Mistake { line, message: "this line has a character that can't be printed" }
  }

  (head, some(value)) = text.cut(':')
    else fail Mistake { line, message: "expected a keyword and a colon, as in 'row: 4 anyone'" }

  (word, label) = head.trim().cut(' ')
  keyword = Keyword.from_name(word.lower_ascii()) else {
    known = Keyword.all.map(keyword => keyword.name).join(", ")
    fail Mistake { line, message: "'{word}' isn't a keyword. They are: {known}" }
  }

  entry = Entry { line, keyword, label: label else "", value: value.trim() }
  if label is not none and keyword is not :performers | :group | :understudy | :row {
    fail entry.mistake("the colon goes straight after '{word}'")
  }

  if entry.value.is_empty() { fail entry.mistake("there's nothing after the colon") }
  entry
}

pub fn Entry.mistake(self, message: Str) -> Mistake { Mistake { line: @line, message } }

// The parts between commas. A comma at the end is ignored.
pub fn split_list(text: Str) -> List<Text> {
  text.trim_suffix(",").split(',').map(part => Text(part.trim()))
}

pub fn Entry.list(self) -> List<Text> {
  parts = split_list(@value)
  if parts.has("") { fail @mistake("there's nothing before one of the commas") }
  parts
}

pub fn Entry.length(self) -> Length {
  read_length(@value) else fail @mistake(
    "expected metres such as 0.75, up to 1000 and with at most two decimal places"
  )
}

pub fn Entry.extent(self) -> Extent {
  read_extent(@value) else fail @mistake(
    "expected metres across and deep such as 1.2 x 0.9, each from 0.01 to 1000 and with at most two decimal places"
  )
}

fn read_length(text: Str) -> Length? {
  metres = try Metres.read(text.trim().trim_suffix("m").trim())
  Length.of(try metres.units.checked_mul(10))
}

fn read_extent(text: Str) -> Extent? {
  plain = text.lower_ascii().replace("×", "x")
  (first, second) = plain.cut('x')
  (across, deep) = (try read_length(first), try read_length(try second))
  if across == 0 or deep == 0 { return none }
  Extent { across, deep }
}

// Takes the entry with this keyword out of a section, where it may appear once.
pub fn take_single(edit section: List<Entry>, keyword: Keyword) -> Entry? {
  entry = section.remove(try section.find_where(entry => entry.keyword == keyword))
  if section.first_where(other => other.keyword == keyword) is some(again) {
    fail again.mistake("'{keyword.name}' was already given on line {entry.line}")
  }

  entry
}

// Takes all the entries with this keyword out of a section.
pub fn take_all(edit section: List<Entry>, keyword: Keyword) -> List<Entry> {
  taken = section.filter(entry => entry.keyword == keyword)
  section.retain(entry => entry.keyword != keyword)
  taken
}

// An entry such as `stage: Town Hall`, with those below it.
pub data Section { heading: Entry, body: List<Entry> }

// Starts a section at each heading. An entry that comes before the first is a mistake.
pub fn sections(entries: [Entry], headings: [Keyword]) -> List<Section> {
  var found = List<Section>()
  for entry in entries {
    if headings.has(entry.keyword) {
      found.push(Section { heading: entry, body: [] })
    } else {
      edit section = found.last() else fail entry.misplaced()
      section.body.push(entry)
    }
  }

  found
}

pub fn Entry.misplaced(self) -> Mistake {
  home = match @keyword {
    :size | :margin | :away => "under a 'stage' line"
    :room | :poi | :spread | :formation => "under an 'item' line"
    :row => "under a 'formation' line"
    :title | :performers | :group | :understudy | :stage | :item =>
      panic("this keyword may be anywhere")
  }

  @mistake("'{@keyword.name}' belongs {home}")
}
