// The parts that floor plans and cards are drawn from. Lengths on paper are in millimetres.
import markup
import unicode
import ./length { Point }
import ./show { Stage }

pub const ink = "#221c1a"
pub const faint_ink = "#6f6661"
pub const red = "#b3261e"
pub const floor_colour = "#faf6ee"

// An A4 page, either way up.
pub table Paper | width: Int | height: Int {
  portrait      | 210        | 297
  landscape     | 297        | 210
}

// This is kept clear at the left and right of a page.
pub const page_margin = 12.0

pub data Spot { x: F64, y: F64 }

pub data Frame { x: F64, y: F64, width: F64, height: F64 }

pub data Lettering { size: F64, anchor: Anchor = :start, colour: Text = ink, is_bold: Bool = false }

pub type Anchor = start | middle | end

// The tutors look at the stage from the audience, and a performer looks out from it.
pub table Viewer | sign: F64 {
  tutor          | 1.0
  performer      | -1.0
}

// A stage on paper. `scale` is millimetres of paper for each millimetre of floor.
pub data View { stage: read Stage, frame: Frame, scale: F64, viewer: Viewer }

// Draws the stage as large as it can be, in the middle of `within`.
pub fn View.new(stage: Stage, within: Frame, viewer: Viewer) -> View {
  (across, deep) = (F64(stage.size.across), F64(stage.size.deep))
  scale = min(within.width / across, within.height / deep)
  (width, height) = (across * scale, deep * scale)
  (x, y) = (within.x + (within.width - width) / 2.0, within.y + (within.height - height) / 2.0)
  View { stage, frame: Frame { x, y, width, height }, scale, viewer }
}

pub fn View.on_paper(self, millimetres: Int) -> F64 { F64(millimetres) * @scale }

pub fn View.spot(self, point: Point) -> Spot {
  past_middle = @on_paper(point.back) - @frame.height / 2.0
  Spot {
    x: @frame.x + @frame.width / 2.0 + @viewer.sign * @on_paper(point.left),
    y: @frame.y + @frame.height / 2.0 - @viewer.sign * past_middle,
  }
}

// The floor with its centre line, and a heavy line along its front edge.
pub fn View.floor(self) -> Html {
  Frame { x, y, width, height } = @frame
  front = @spot(Point { left: 0, back: 0 })
  """
    <rect x="{mm(x)}" y="{mm(y)}" width="{mm(width)}" height="{mm(height)}" fill="{floor_colour}" stroke="{faint_ink}" stroke-width="0.25"/>
    <path d="M{mm(front.x)} {mm(y)}v{mm(height)}" stroke="#b9aea3" stroke-width="0.25" stroke-dasharray="2 1"/>
    <path d="M{mm(x)} {mm(front.y)}h{mm(width)}" stroke="{ink}" stroke-width="0.9"/>

    """
}

pub fn mm(length: F64) -> Text { length.to_fixed(2) }

pub fn dot(at: Spot, radius: F64, fill: Str, outline: Str = "none") -> Html {
  """
    <circle cx="{mm(at.x)}" cy="{mm(at.y)}" r="{mm(radius)}" fill="{fill}" stroke="{outline}" stroke-width="0.25"/>

    """
}

// An arrow that stops `short` of its end, or nothing if that leaves no room for its head.
pub fn arrow(from: Spot, to: Spot, short: F64, width: F64, colour: Str) -> Html {
  length = (to.x - from.x).hypot(to.y - from.y) - short
  head = 4.0 * width
  if length < head { return "" }
  degrees = (to.y - from.y).atan2(to.x - from.x).to_degrees()
  """
    <path transform="translate({mm(from.x)} {mm(from.y)}) rotate({mm(degrees)})" d="M0 {mm(-width / 2.0)}H{mm(length - head)}V{mm(-head / 2.0)}L{mm(length)} 0L{mm(length - head)} {mm(head / 2.0)}V{mm(width / 2.0)}H0z" fill="{colour}"/>

    """
}

// About how wide text is at size 1, erring on the wide side, since the viewer chooses the font.
pub fn width_of(text: Str) -> F64 { 0.58 * F64(unicode.display_width(text)) }

// One line of text, made smaller if it would be wider than `room`.
pub fn label(text: Str, at: Spot, room: F64, style: Lettering) -> Html {
  size = if width_of(text) * style.size > room { room / width_of(text) } else { style.size }
  weight = if style.is_bold { "bold" } else { "normal" }
  """
    <text x="{mm(at.x)}" y="{mm(at.y)}" font-size="{mm(size)}" font-weight="{weight}" text-anchor="{style.anchor.name}" fill="{style.colour}">{text}</text>

    """
}

pub fn Paper.line_width(self) -> F64 { F64(@width) - 2.0 * page_margin }

// A line of text that starts at the left margin, and may reach the right one.
pub fn Paper.line(self, text: Str, y: F64, style: Lettering) -> Html {
  label(text, Spot { x: page_margin, y }, @line_width(), style)
}

pub fn Paper.page(self, title: Str, parts: [Html]) -> Text {
  svg: Html = """
    <svg xmlns="http://www.w3.org/2000/svg" width="{@width}mm" height="{@height}mm" viewBox="0 0 {@width} {@height}" font-family="Arial, Helvetica, sans-serif">
    <title>{title}</title>
    <rect width="{@width}" height="{@height}" fill="white"/>
    {parts}</svg>

    """
  svg.xml()
}
