// What the command prints: a summary of each stage's plan, or why there isn't one.
import unicode
import ./layout { TooSmall }
import ./length { walk_in_metres }
import ./marks { Marks }
import ./plan { Plan, Unfillable, each_walk }
import ./show { Show, Stage }
import ./understudy { ShortHanded }

pub fn summary(show: Show, plan: Plan) -> Text {
  Plan { stage, scenes, .. } = plan
  var rows: List<List<Text>> = [["", "Formation", "Spacing", "Total walk", "Longest"]]
  for at, scene in scenes {
    layout = scene.layout
    var row: List<Text> = [
      "{at + 1}",
      show.heading(layout.item, layout.formation),
      "{layout.spacing}",
    ]
    if at > 0 {
      walks = each_walk(scenes[at - 1], scene)
      longest = walks.max() else panic("a show has performers")
      row.append(["{walk_in_metres(walks.sum())} m", "{walk_in_metres(longest)} m"])
    }

    rows.push(row)
  }

  "{stage.name}, {stage.size}\n"
    + unicode.format_table(rows, [:right, :left, :left, :right, :right])
    + absences(show, plan)
}

fn absences(show: Show, plan: Plan) -> Text {
  if plan.stage.away.is_empty() { return "" }

  var text = "{show.away_line(plan.stage)}\n", changed = Set<Size>()
  marks = Marks(show, plan)
  for at, scene in plan.scenes {
    for leader, understudy in scene.turnout.stand_ins {
      text.add(
        "In {at + 1}, {show.performers[understudy]} stands in for {show.performers[leader]}\n"
      )
    }

    empty = scene.empty_spots().map(spot => marks.name(scene.layout.item, spot))
    text.add("In {at + 1}, leave empty: {empty.join(", ")}\n")
    changed.extend(scene.turnout.present.filter(each => plan.moved_from(at, each) is not none))
  }

  names = if changed.is_empty() { "nobody" } else { show.names(changed.keys().sorted()) }
  "{text}Changed marks: {names}\n"
}

pub fn why_short_handed(show: Show, stage: Stage, problem: ShortHanded) -> List<Text> {
  var lines = List<Text>()
  if problem.is_everyone_away { lines.push("everyone is away from {stage.name}") }
  for uncovered in problem.uncovered {
    heading = show.heading(uncovered.item, uncovered.formation)
    leaders = show.names(uncovered.leaders)
    lines.push("at {stage.name}, {heading} has too few understudies free to cover {leaders}")
  }

  lines
}

pub fn why_too_small(show: Show, stage: Stage, problem: TooSmall) -> List<Text> {
  var lines = problem.misfits.map(misfit => {
    item = show.items[misfit.item].name
    "{stage.name} is {stage.size}, but {item} needs {misfit.needed}, counting the margins"
  })

  lines.push("{stage.name} would hold the whole show at {problem.whole_show}, counting the margins")
  lines
}

pub fn why_unfillable(show: Show, problem: Unfillable) -> Text {
  Unfillable { layout, shortage } = problem
  var counts = Map<Text, Int>()
  for place in shortage.places.sorted() { counts.increment(show.name_of(layout.places[place].who)) }

  places = counts.map((name, count) => "{count} for {name}").join(", ")
  names = show.names(shortage.performers.sorted())
  heading = show.heading(layout.item, layout.formation)
  "{heading} has {shortage.places.size} places ({places}) that only {shortage.performers.size} can fill ({names})"
}
