// A performer's own card, with a panel for each formation. It's drawn and worded as they see the
// stage, facing the audience.
import markup
import ./drawing {
  Frame, Lettering, Paper, Spot, View, arrow, dot, faint_ink, label, mm, page_margin, red,
}
import ./length { Point, distance, in_metres, walk_in_metres }
import ./marks { Marks, from_centre }
import ./plan { Plan, Scene }
import ./show { Show }

const paper = Paper.portrait

// A page has two columns of panels.
const panels_per_page = 6
const panel_width = 91.0
const panel_height = 82.0
const gutter = 4.0

// The rows of panels close up to make room for who's away, so that the last stays on the paper.
const away_line_height = 4.0
const gaps_between_rows = panels_per_page / 2 - 1

pub data Card { show: read Show, plan: read Plan, marks: read Marks, performer: Size }

pub fn Card.page_count(self) -> Size { @plan.scenes.size.ceil_div(panels_per_page) }

pub fn Card.draw(self, page: Size) -> Text {
  name = @show.performers[@performer]
  var about = "{@show.title} · {@plan.stage.name}, {@plan.stage.size}"
  if @page_count() > 1 { about.add(" · Page {page + 1} of {@page_count()}") }
  help =
    "The audience is at the top of each picture. Left and right are your own, as you face them."
  small = Lettering { size: 3.5, colour: faint_ink }
  var parts: List<Html> = [
    paper.line(name, 19.0, Lettering { size: 10.0, is_bold: true }),
    paper.line(about, 25.5, small),
    paper.line(help, 30.5, small),
  ]

  var top = 34.0, row_gap = gutter
  if not @plan.stage.away.is_empty() {
    away = @show.away_line(@plan.stage)
    parts.push(paper.line(away, 35.5, Lettering { size: 3.5 }))
    top += away_line_height
    row_gap -= away_line_height / F64(gaps_between_rows)
  }

  first = page * panels_per_page
  for panel in 0..min(panels_per_page, @plan.scenes.size - first) {
    x = page_margin + F64(panel % 2) * (panel_width + gutter)
    y = top + F64(panel / 2) * (panel_height + row_gap)
    parts.push(@panel(first + panel, Spot { x, y }))
  }

  paper.page(name, parts)
}

fn Card.panel(self, at: Size, corner: Spot) -> Html {
  layout = @plan.scenes[at].layout
  (x, width) = (corner.x + 3.0, panel_width - 6.0)
  heading = "{at + 1}. {@show.heading(layout.item, layout.formation)}"
  var parts: List<Html> = [
    label(heading, Spot { x, y: corner.y + 6.5 }, width, Lettering { size: 4.2, is_bold: true }),
    @picture(at, Frame { x, y: corner.y + 10.0, width, height: 48.0 }),
  ]

  for line, words in @directions(at) {
    style = if line == 0 {
      Lettering { size: 3.8, colour: red, is_bold: true }
    } else {
      Lettering { size: 3.3 }
    }

    parts.push(label(words, Spot { x, y: corner.y + 64.0 + 4.9 * F64(line) }, width, style))
  }

  """
    <rect x="{mm(corner.x)}" y="{mm(corner.y)}" width="{mm(panel_width)}" height="{mm(panel_height)}" rx="2" fill="none" stroke="#cfc6bc" stroke-width="0.3"/>
    {parts}
    """
}

fn Card.picture(self, at: Size, within: Frame) -> Html {
  layout = @plan.scenes[at].layout
  view = View(@plan.stage, within, :performer)
  radius = min(1.3, 0.25 * view.on_paper(min(layout.spacing.across, layout.spacing.deep)))
  var parts: List<Html> = [view.floor()]
  for spot in @plan.scenes[at].filled_spots() {
    parts.push(dot(view.spot(spot), radius, "#cbc1b6"))
  }

  here = view.spot(@plan.scenes[at].spot(@performer))
  if at > 0 {
    before = view.spot(@plan.scenes[at - 1].spot(@performer))
    parts.push(arrow(before, here, 1.9, 0.5, red))
    parts.push(dot(before, 1.0, "white", red))
  }

  parts.push(dot(here, 1.8, red))
  "{parts}"
}

fn Card.directions(self, at: Size) -> List<Text> {
  scene = @plan.scenes[at]
  place = scene.place(@performer)
  [
    @mark_line(at),
    "{in_metres(place.at.back)} m from the front, {from_centre(place.at)}",
    if at == 0 { "Start here" } else { move(@plan.scenes[at - 1].spot(@performer), place.at) },
    "Left: {@neighbour(scene, 1)} · Right: {@neighbour(scene, -1)}",
  ]
}

fn Card.mark_line(self, at: Size) -> Text {
  scene = @plan.scenes[at]
  item = scene.layout.item
  place = scene.place(@performer)
  var line = "Mark {@marks.name(item, place.at)}"
  if place.who is :fixed(leader) {
    line.add(
      if leader == @performer {
        ", your fixed place"
      } else {
        ", standing in for {@show.performers[leader]}"
      }
    )
  }

  if @plan.moved_from(at, @performer) is some(usual) {
    line.add(", usually {@marks.name(item, usual)}")
  }

  line
}

fn move(from: Point, to: Point) -> Text {
  if from == to { return "Stay where you are" }
  (left, back) = (to.left - from.left, to.back - from.back)
  deep = "{in_metres(back.abs())} m {if back > 0 { "back" } else { "forward" }}"
  across = "{in_metres(left.abs())} m to your {if left > 0 { "left" } else { "right" }}"
  if left == 0 { return "Walk {deep}" }
  if back == 0 { return "Walk {across}" }
  "Walk {walk_in_metres(distance(from, to))} m: {deep}, {across}"
}

// The nearest performer in the same row. `leftward` is 1 to look left, and -1 to look right.
fn Card.neighbour(self, scene: Scene, leftward: Int) -> Text {
  here = scene.spot(@performer)
  var beside = List<(Int, Size)>()
  for (other, place) in scene.lineup() {
    there = place.at
    offset = leftward * (there.left - here.left)
    if there.back == here.back and offset > 0 { beside.push((offset, other)) }
  }

  (_, nearest) = beside.min() else return "nobody"
  @show.performers[nearest]
}
