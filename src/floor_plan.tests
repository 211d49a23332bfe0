import ./plan { first_plan }
import ./show_file { read_show }

// The floor plan of a row with a place for each of `words`. Everyone is in all the groups.
fn plan_of(groups: [Text], words: [Text]) -> Text {
  names = List.filled_by(words.size, number => "P{number}").join(", ")
  show = read_show("""
    performers: {names}
    {groups.map(group => "group {group}: {names}").join("\n")}
    stage: Hall
    size: 60 x 10
    item: Waiata
    room: 1 x 1
    formation: Line
    row: {words.join(", ")}
    """)
  plan = first_plan(show)
  draw(show, plan, Marks(show, plan), 0)
}

// How the shapes on these lines of a drawing look, wherever they are and whatever their size.
fn look_of(lines: [Str]) -> Text {
  lines
    .map(line => {
      (tag, some(after)) = line.cut_text(` fill="`) else panic("a shape has a colour")
      "{tag.cut(' ').0} {after.cut('"').0} {after.cut('>').1 else ""}"
    })
    .join(", ")
}

// The look of the token beside each of `labels` in the legend, which has to have them in order.
fn legend_looks(plan: Str, labels: [Text]) -> List<Text> {
  (_, some(legend)) = plan.cut_text("P{labels.size - 1}</text>\n</g>\n") else panic("no legend")
  var rest = legend.lines(), looks = List<Text>()
  for words in labels {
    end = rest.find_where(line => line.ends_with(">{words}</text>"))
      else panic("{words} isn't in the legend")
    looks.push(look_of(rest[..end]))
    rest.remove_range(0, end + 1)
  }

  looks
}

test "the seventh group doesn't look like the first" {
  groups: List<Text> = ["wāhine", "tāne", "sopranos", "altos", "tenors", "basses", "long poi"]
  words: List<Text> = ["long poi", "wāhine"]
  looks = legend_looks(plan_of(groups, words), words)
  expect looks[0] != looks[1]
}

// The look of the token under a mark's name.
fn place_look(plan: Str, mark: Str) -> Text {
  (before, some(_)) = plan.cut_text(">{mark}</text>") else panic("{mark} isn't on the plan")
  lines = before.lines()
  last_other = lines.find_last_where(line => line == "</g>" or line.starts_with("<rect"))
    else panic("the rooms are drawn first")
  look_of(lines[last_other + 1..lines.size - 1])
}

type GroupNumber = Int where 0 <= it < 40

test "the legend tells each kind of place from the rest" (used: List<GroupNumber>) {
  groups = List.filled_by(40, number => if number == 0 { "fixed place" } else { "group {number}" })
  kept = Set.of(used).keys().map(number => groups[number])
  plan = plan_of(groups, kept + ["anyone", "P0"])
  looks = legend_looks(plan, kept + ["anyone", "fixed place"])
  expect Set.of(looks).size == looks.size
  expect List.filled_by(looks.size, at => place_look(plan, "A{at + 1}")) == looks
}

test "rooms are drawn in the order of the places, whoever stands in them" {
  rooms = [plan_of([], ["P0", "P1"]), plan_of([], ["P1", "P0"])].map(
    plan => plan.lines().filter(line => line.starts_with("<rect")).join("")
  )
  expect rooms[0] == rooms[1]
}
