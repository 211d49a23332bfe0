// Lengths and positions on the floor. They're whole millimetres, and people see them in metres.

// A length that the tutors give: whole centimetres, so that half of one is still exact.
pub type Length = Int where 0 <= it <= 1_000_000 and it % 10 == 0

// A rectangle of floor. `across` runs along the front edge.
pub data Extent { across: Length, deep: Length } where across > 0 and deep > 0

// `left` is measured from the centre line, toward the left hand of a performer who faces the
// audience. `back` is measured from the front edge.
pub data Point { left: Coordinate, back: Coordinate }

pub type Coordinate = Int where -1_000_000 <= it <= 1_000_000

// The straight walk between two points, to the nearest millimetre.
pub fn distance(from: Point, to: Point) -> Size {
  claim 4 * squared_distance(from, to) < (2 * result + 1) * (2 * result + 1)
  claim result == 0 or (2 * result - 1) * (2 * result - 1) <= 4 * squared_distance(from, to)

  (across, deep) = (to.left - from.left, to.back - from.back)
  ((4 * (across * across + deep * deep)).isqrt() + 1) / 2
}

spec fn squared_distance(from: Point, to: Point) -> Int {
  (to.left - from.left) * (to.left - from.left) + (to.back - from.back) * (to.back - from.back)
}

// Exact, with two decimal places or, if they're needed, three.
pub fn in_metres(millimetres: Size) -> Text {
  "{millimetres / 1000}.{(millimetres % 1000).zero_pad(3).trim_suffix("0")}"
}

// For a walk, which nobody measures as finely as a mark.
pub fn in_rounded_metres(millimetres: Size) -> Text { in_metres((millimetres + 5) / 10 * 10) }

pub Extent is Shown {
  fn text(self) -> Text { "{in_metres(@across)} x {in_metres(@deep)} m" }
}

expect distance(Point { left: -1000, back: 500 }, Point { left: 2000, back: 4500 }) == 5000
expect distance(Point { left: 0, back: 0 }, Point { left: 2, back: 2 }) == 3
expect [0, 50, 425, 12_000].map(length => in_metres(length)) == ["0.00", "0.05", "0.425", "12.00"]
expect in_rounded_metres(1414) == "1.41" and in_rounded_metres(995) == "1.00"
