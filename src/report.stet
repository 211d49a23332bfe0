// What the command prints: a summary of each stage's plan, or why there isn't one.
import unicode
import ./layout { TooSmall }
import ./length { walk_in_metres }
import ./plan { Scene, Unfillable, each_walk }
import ./show { Show, Stage }

pub fn summary(show: Show, stage: Stage, scenes: [Scene]) -> Text {
  var rows: List<List<Text>> = [["", "Formation", "Spacing", "Total walk", "Longest"]]
  for at, scene in scenes {
    layout = scene.layout
    var row: List<Text> = [
      "{at + 1}",
      show.heading(layout.item, layout.formation),
      "{layout.spacing}",
    ]
    if at > 0 {
      walks = each_walk(scenes[at - 1], scene)
      longest = walks.max() else panic("a show has performers")
      row.append(["{walk_in_metres(walks.sum())} m", "{walk_in_metres(longest)} m"])
    }

    rows.push(row)
  }

  "{stage.name}, {stage.size}\n"
    + unicode.format_table(rows, [:right, :left, :left, :right, :right])
}

pub fn why_too_small(show: Show, stage: Stage, problem: TooSmall) -> List<Text> {
  var lines = problem.misfits.map(misfit => {
    item = show.items[misfit.item].name
    "{stage.name} is {stage.size}, but {item} needs {misfit.needed}, counting the margins"
  })

  lines.push("{stage.name} would hold the whole show at {problem.whole_show}, counting the margins")
  lines
}

pub fn why_unfillable(show: Show, problem: Unfillable) -> Text {
  Unfillable { layout, shortage, .. } = problem
  var counts = Map<Text, Int>()
  for place in shortage.places.sorted() { counts.increment(show.name_of(layout.places[place].who)) }

  places = counts.map((name, count) => "{count} for {name}").join(", ")
  names = shortage.performers.sorted().map(performer => show.performers[performer]).join(", ")
  heading = show.heading(layout.item, layout.formation)
  "{heading} has {shortage.places.size} places ({places}) that only {shortage.performers.size} can fill ({names})"
}
