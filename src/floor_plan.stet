// A formation as the tutors see it from the audience, to scale on an A4 page.
import markup
import ./drawing {
  Frame, Lettering, Paper, Spot, View, arrow, dot, faint_ink, floor_colour, ink, label, mm,
  page_margin,
}
import ./layout { Layout }
import ./length { Point, in_metres, walk_in_metres }
import ./marks { Marks }
import ./plan { Plan, Scene, total_walk }
import ./show { Item, Show, Who }

const paper = Paper.landscape
const trail_colour = "#a89c92"
const stage_area = Frame { x: 24.0, y: 33.0, width: 249.0, height: 150.0 }
const group_colours: List<Text> = ["#b3261e", "#1f5f8b", "#2e7048", "#8a5a00", "#6b3f94", "#0b7075"]

// Draws the plan's scene `at`.
pub fn draw(show: Show, plan: Plan, marks: Marks, at: Size) -> Text {
  Plan { stage, scenes, .. } = plan
  scene = scenes[at]
  layout = scene.layout
  view = View(stage, stage_area, :tutor)
  radius = min(3.8, 0.24 * view.on_paper(min(layout.spacing.across, layout.spacing.deep)))
  heading = "{at + 1}. {show.heading(layout.item, layout.formation)}"

  var parts: List<Html> = [
    paper.line(heading, 16.0, Lettering { size: 7.0, is_bold: true }),
    note("{show.title} · {stage.name}, {stage.size}", 22.5),
    note(facts(show, scenes, at), 27.5),
    view.floor(),
    edges(view, layout),
  ]
  if not stage.away.is_empty() { parts.push(note(show.away_line(stage), 31.8)) }

  for spot in scene.filled_spots() { parts.push(room(view, show.items[layout.item], spot)) }
  for spot in scene.empty_spots() {
    parts.push(empty_place(view.spot(spot), radius, marks.name(layout.item, spot)))
  }

  if at > 0 {
    for performer in scene.turnout.present {
      (from, to) = (view.spot(scenes[at - 1].spot(performer)), view.spot(scene.spot(performer)))
      parts.push(dot(from, 0.16 * radius, trail_colour))
      parts.push(arrow(from, to, 1.15 * radius, 0.1 * radius, trail_colour))
    }
  }

  name_room = 0.96 * view.on_paper(layout.spacing.across)
  for (performer, place) in scene.lineup() {
    name = show.performers[performer]
    spot = view.spot(place.at)
    parts.push(token(spot, radius, place.who, marks.name(layout.item, place.at)))
    parts.push(name_tag(name, Spot { ..spot, y: spot.y + 2.0 * radius }, name_room, radius))
  }

  parts.push(legend(show, layout, has_arrows: at > 0))
  paper.page(heading, parts)
}

fn note(text: Str, y: F64) -> Html {
  paper.line(text, y, Lettering { size: 3.5, colour: faint_ink })
}

fn facts(show: Show, scenes: [Scene], at: Size) -> Text {
  layout = scenes[at].layout
  item = show.items[layout.item]
  var text = "Spacing {layout.spacing} · Room for each {item.room}"
  if item.poi_reach > 0 { text.add(" · Poi reach {in_metres(item.poi_reach)} m") }
  if at > 0 {
    text.add(" · Total walk {walk_in_metres(total_walk(scenes[at - 1], scenes[at]))} m")
  }

  text
}

// The margin, each row's distance from the front, and which side is which.
fn edges(view: View, layout: Layout) -> Html {
  Frame { x, y, width, height } = view.frame
  var parts = List<Html>()
  inset = view.on_paper(view.stage.margin)
  if view.stage.margin > 0 {
    parts.push("""
      <rect x="{mm(x + inset)}" y="{mm(y + inset)}" width="{mm(width - 2.0 * inset)}" height="{mm(height - 2.0 * inset)}" fill="none" stroke="#b9aea3" stroke-width="0.2" stroke-dasharray="0.5 1"/>

      """)
  }

  size = min(3.0, view.on_paper(layout.spacing.deep))
  for back in Set.of(layout.places.map(place => place.at.back)) {
    beside = Spot { x: x - 1.5, y: view.spot(Point { left: 0, back }).y + 0.35 * size }
    parts.push(label("{in_metres(back)} m", beside, 15.0, Lettering {
      size,
      anchor: :end,
      colour: faint_ink,
    }))
  }

  below = Spot { x: x + width / 2.0, y: y + height + 5.5 }
  parts.push(label("AUDIENCE", below, 40.0, Lettering {
    size: 3.8,
    anchor: :middle,
    is_bold: true,
  }))

  side = Lettering { size: 3.0, colour: faint_ink }
  reach = max(width / 2.0, 50.0)
  parts.push(label("Performers' right", Spot { ..below, x: below.x - reach }, 35.0, side))
  parts.push(label("Performers' left", Spot { ..below, x: below.x + reach }, 35.0, Lettering {
    ..side,
    anchor: :end,
  }))

  "{parts}"
}

// The floor that one performer has to themself, and the swing of their poi.
fn room(view: View, item: Item, at: Point) -> Html {
  spot = view.spot(at)
  (width, height) = (view.on_paper(item.room.across), view.on_paper(item.room.deep))
  swing: Html = if item.poi_reach > 0 {
    dot(spot, view.on_paper(item.poi_reach), "none", "#c98b84")
  } else {
    ""
  }

  """
    <rect x="{mm(spot.x - width / 2.0)}" y="{mm(spot.y - height / 2.0)}" width="{mm(width)}" height="{mm(height)}" rx="{mm(0.08 * width)}" fill="#eee5d5" stroke="{floor_colour}" stroke-width="0.3"/>
    {swing}
    """
}

// A fixed place is a diamond, and any other is a dot in its group's colour.
fn token(at: Spot, radius: F64, who: Who, mark: Str) -> Html {
  tip = 1.25 * radius
  shape: Html = match who {
    :anyone => dot(at, radius, faint_ink)
    :group(index) => group_dot(at, radius, index)
    :fixed(_) => """
      <path d="M{mm(at.x - tip)} {mm(at.y)}l{mm(tip)} {mm(-tip)} {mm(tip)} {mm(tip)} {mm(-tip)} {mm(tip)}z" fill="{ink}"/>

      """
  }

  if mark.is_empty() { return shape }
  style = Lettering { size: 0.85 * radius, anchor: :middle, colour: "white", is_bold: true }
  "{shape}{label(mark, Spot { ..at, y: at.y + 0.3 * radius }, 1.6 * radius, style)}"
}

fn empty_place(at: Spot, radius: F64, mark: Str) -> Html {
  (width, height) = (3.0 * radius, 2.4 * radius)
  style = Lettering { size: 0.85 * radius, anchor: :middle, colour: faint_ink }
  words = [
    label(mark, Spot { ..at, y: at.y - 0.2 * radius }, width, style),
    label("empty", Spot { ..at, y: at.y + 0.7 * radius }, width, style),
  ]
  """
    <rect x="{mm(at.x - width / 2.0)}" y="{mm(at.y - height / 2.0)}" width="{mm(width)}" height="{mm(height)}" fill="none" stroke="{trail_colour}" stroke-width="0.25" stroke-dasharray="0.8 0.6"/>
    {words}
    """
}

// There are only so many colours that people can tell apart, so later groups have a number too.
fn group_dot(at: Spot, radius: F64, index: Size) -> Html {
  colour = group_colours[index % group_colours.size]
  shape = dot(at, radius, colour)
  if index < group_colours.size { return shape }
  corner = Spot { x: at.x + 0.9 * radius, y: at.y - 0.6 * radius }
  style = Lettering { size: 1.3 * radius, colour, is_bold: true }
  "{shape}{label("{index + 1}", corner, 1.1 * radius, style)}"
}

// The outline keeps a name readable where an arrow passes under it.
fn name_tag(name: Str, at: Spot, room: F64, radius: F64) -> Html {
  text = label(name, at, room, Lettering { size: 0.9 * radius, anchor: :middle })
  """
    <g stroke="#f4eee2" stroke-width="{mm(0.22 * radius)}" stroke-linejoin="round" paint-order="stroke">{text}</g>

    """
}

fn legend(show: Show, layout: Layout, has_arrows: Bool) -> Html {
  // Every fixed place looks the same, so one stands for them all.
  kinds = Set.of(layout.places.map(place => if place.who is :fixed(_) {
    Who.fixed(0)
  } else {
    place.who
  }))

  var parts = List<Html>()
  width = min(36.0, paper.line_width() / F64(kinds.size))
  radius = 0.05 * width
  var x = page_margin
  for who in kinds {
    name = if who is :fixed(_) { "fixed place" } else { show.name_of(who) }
    parts.push(token(Spot { x: x + 2.0, y: 194.5 }, radius, who, ""))
    parts.push(label(name, Spot { x: x + 2.0 + 2.0 * radius, y: 195.7 }, 0.8 * width, Lettering {
      size: 3.3,
    }))

    x += width
  }

  arrows = if has_arrows { " Arrows are the walks from the formation before." } else { "" }
  parts.push(
    note("Each place shows its tape mark, and the room around it is shaded.{arrows}", 202.0)
  )
  "{parts}"
}
