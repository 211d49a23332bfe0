// Lengths and positions on the floor. They're whole millimetres, except for walks, and people see
// them in metres.

// A length that the tutors give: whole centimetres, so that half of one is still exact.
pub type Length = Int where 0 <= it <= 1_000_000 and it % 10 == 0

// A rectangle of floor. `across` runs along the front edge.
pub data Extent { across: Length, deep: Length } where across > 0 and deep > 0

// `left` is measured from the centre line, toward the left hand of a performer who faces the
// audience. `back` is measured from the front edge.
pub data Point { left: Coordinate, back: Coordinate }

pub type Coordinate = Int where -1_000_000 <= it <= 1_000_000

// Walks are in nanometres. Rounding each to anything that a person could measure would make one
// long walk seem shorter than the same distance in several steps.
pub const nanometres_per_mm = 1_000_000

// The straight walk between two points, to within a nanometre.
pub fn distance(from: Point, to: Point) -> Size {
  claim is_near_root(result, squared_distance(from, to) * nanometres_per_mm * nanometres_per_mm)

  (across, deep) = (to.left - from.left, to.back - from.back)
  root_in_nanometres(across * across + deep * deep)
}

spec fn squared_distance(from: Point, to: Point) -> Int {
  (to.left - from.left) * (to.left - from.left) + (to.back - from.back) * (to.back - from.back)
}

spec fn is_near_root(root: Int, square: Int) -> Bool {
  square < (root + 1) * (root + 1) and (root == 0 or (root - 1) * (root - 1) < square)
}

// Square nanometres don't fit in an Int, so this finds the root in micrometres, and then takes a
// step of Newton's method.
fn root_in_nanometres(square_mm: Int) -> Size {
  require 0 <= square_mm <= 8_000_000_000_000
  claim is_near_root(result, square_mm * nanometres_per_mm * nanometres_per_mm)

  if square_mm == 0 { return 0 }
  square = square_mm * 1_000_000
  root = square.isqrt()
  1000 * root + 500 * (square - root * root) / root
}

// Exact, with two decimal places or, if they're needed, three.
pub fn in_metres(millimetres: Size) -> Text {
  "{millimetres / 1000}.{(millimetres % 1000).zero_pad(3).trim_suffix("0")}"
}

// To the centimetre, since nobody measures a walk as finely as a mark.
pub fn walk_in_metres(nanometres: Size) -> Text {
  in_metres((nanometres / nanometres_per_mm + 5) / 10 * 10)
}

pub Extent is Shown {
  fn text(self) -> Text { "{in_metres(@across)} x {in_metres(@deep)} m" }
}

expect distance(Point { left: -1000, back: 500 }, Point { left: 2000, back: 4500 }) == 5_000_000_000
expect distance(Point { left: 0, back: 0 }, Point { left: 2, back: 2 }) == 2_828_427
expect [0, 50, 425, 12_000].map(length => in_metres(length)) == ["0.00", "0.05", "0.425", "12.00"]
expect walk_in_metres(1_414_999_999) == "1.41" and walk_in_metres(995_000_000) == "1.00"
