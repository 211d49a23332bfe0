// The files that are saved for a stage, and their names.
import unicode
import ./card { Card }
import ./floor_plan
import ./marks { Marks, tape_sheet }
import ./plan { Scene }
import ./show { Show, Stage }

// This leaves room for a prefix and a suffix in the 255 bytes that a file's name may have.
const max_slug_bytes = 100

// Passes each file's name and contents to `save`.
pub fn each_sheet<E>(show: Show, stage: Stage, scenes: [Scene], save: fn(Str, Str) fails E) {
  save("tape-marks.txt", tape_sheet(show, stage, scenes))

  marks = List.filled_by(show.items.size, item => Marks(scenes, item))
  for at, scene in scenes {
    drawn = floor_plan.draw(show, stage, scenes, at, marks[scene.layout.item])
    save("plan-{(at + 1).zero_pad(2)}.svg", drawn)
  }

  for performer, name in file_names(show.performers) {
    card = Card { show, stage, scenes, marks, performer }
    for page in 0..card.page_count() {
      suffix = if page == 0 { "" } else { ".{page + 1}" }
      save("card-{name}{suffix}.svg", card.draw(page))
    }
  }
}

pub fn folder_name(show: Show, stage: Stage) -> Text {
  position = show.stages.find(stage) else panic("the stage is one of the show's")
  file_names(show.stages.map(each => each.name))[position]
}

// A different file name for each of these. If one is taken, it gets its position after a `_`, which
// no slug has.
fn file_names(names: [Text]) -> List<Text> {
  var taken = Set<Text>(), files = List<Text>()
  for at, name in names {
    plain = slug(name)
    is_free = not plain.is_empty() and taken.add(unicode.name_key(plain))
    files.push(if is_free { plain } else { "{plain}_{at + 1}" })
  }

  files
}

// Letters and digits in lower case, with dashes for the rest. Macrons are kept.
fn slug(name: Str) -> Text {
  lower = unicode.nfc(unicode.lower(name))
  words = unicode.split_where(lower, c => not unicode.is_letter(c) and not c.is_digit())
  words.filter(word => not word.is_empty()).join("-").first_bytes(max_slug_bytes)
}

expect file_names(["Marae Ātea", "../Hall (2)", "hall 2", "?"])
  == ["marae-ātea", "hall-2", "hall-2_3", "_4"]
