// The files that are saved for a stage, and their names.
import markup
import unicode
import ./card { Card }
import ./floor_plan
import ./marks { Marks, tape_sheet }
import ./plan { Plan, is_plan_around }
import ./show { Show, Stage }

const print_style: Html = embed "print_style.html"

// This leaves room for a prefix and a suffix in the 255 bytes that a file's name may have.
const max_slug_bytes = 100

// Passes each file's name and contents to `save`.
pub fn each_sheet<E>(show: Show, plan: Plan, save: fn(Str, Str) fails E) {
  proved require is_plan_around(plan, show)

  marks = Marks(show, plan)
  tape = tape_sheet(show, plan, marks)
  save("tape-marks.txt", tape)

  var pictures = List<Html>()
  for at in 0..plan.scenes.size {
    file = "plan-{(at + 1).zero_pad(2)}.svg"
    save(file, floor_plan.draw(show, plan, marks, at))
    pictures.push("<img class='plan' src='./{file}' alt='Floor plan {at + 1}'>\n")
  }

  for performer, name in file_names(show.performers) {
    if plan.stage.away.has(performer) { continue }
    card = Card { show, plan, marks, performer }
    for page in 0..card.page_count() {
      suffix = if page == 0 { "" } else { ".{page + 1}" }
      file = "card-{name}{suffix}.svg"
      save(file, card.draw(page))
      pictures.push("<img class='card' src='./{file}' alt='{show.performers[performer]}'>\n")
    }
  }

  save("print.html", print_page("{show.title}: {plan.stage.name}", tape, pictures).text())
}

// Every sheet in one document, so that they can all be printed at once.
fn print_page(title: Str, tape: Str, pictures: [Html]) -> Html {
  """
    <!doctype html>
    <meta charset="utf-8">
    <title>{title}</title>
    {print_style}<pre>{tape}</pre>
    {pictures}
    """
}

pub fn is_picture_name(name: Str) -> Bool {
  (name.starts_with("plan-") or name.starts_with("card-")) and name.ends_with(".svg")
}

pub fn folder_name(show: Show, stage: Stage) -> Text {
  position = show.stages.find(stage) else panic("the stage is one of the show's")
  file_names(show.stages.map(each => each.name))[position]
}

// A different file name for each of these. If one is taken, it gets its position after a `_`, which
// no slug has.
fn file_names(names: [Text]) -> List<Text> {
  var taken = Set<Text>(), files = List<Text>()
  for at, name in names {
    plain = slug(name)
    is_free = not plain.is_empty() and taken.add(unicode.name_key(plain))
    files.push(if is_free { plain } else { "{plain}_{at + 1}" })
  }

  files
}

// Letters and digits in lower case, with dashes for the rest. Macrons are kept.
fn slug(name: Str) -> Text {
  lower = unicode.nfc(unicode.lower(name))
  words = unicode.split_where(lower, c => not unicode.is_letter(c) and not c.is_digit())
  words.filter(word => not word.is_empty()).join("-").first_bytes(max_slug_bytes)
}

expect file_names(["Marae Ātea", "../Hall (2)", "hall 2", "?"])
  == ["marae-ātea", "hall-2", "hall-2_3", "_4"]
