// Places on a round table whose center is the origin. Angles are in turns, clockwise from the top.

const radians_per_turn = 6.283185307179586

// The space between neighboring segments of a ring, in turns.
const segment_gap = 0.006

fn point(turns: F64, radius: F64) -> (F64, F64) {
  angle = turns * radians_per_turn
  (radius * angle.sin(), -radius * angle.cos())
}

// The direction in which a seat lies, as a vector of length one.
pub fn direction(index: Int, seats: Int) -> (F64, F64) { point(F64(index) / F64(seats), 1.0) }

fn coordinates(turns: F64, radius: F64) -> Text {
  (x, y) = point(turns, radius)
  "{x.to_fixed(2)} {y.to_fixed(2)}"
}

// The SVG path of the piece of a ring that's in front of one seat.
pub fn segment(index: Int, seats: Int, inner: F64, outer: F64) -> Text {
  start = (F64(index) - 0.5) / F64(seats) + segment_gap / 2.0
  end = (F64(index) + 0.5) / F64(seats) - segment_gap / 2.0
  large = if end - start > 0.5 { 1 } else { 0 }

  "M {coordinates(start, outer)} A {outer} {outer} 0 {large} 1 {coordinates(end, outer)} "
    + "L {coordinates(end, inner)} A {inner} {inner} 0 {large} 0 {coordinates(start, inner)} Z"
}

test "the second of four seats is on the right, with its segment in front of it" {
  (x, y) = direction(1, 4)
  expect x == 1.0 and y.abs() < 0.000001
  expect segment(1, 4, 10.0, 20.0)
    == "M 14.41 -13.87 A 20 20 0 0 1 14.41 13.87 L 7.20 6.94 A 10 10 0 0 0 7.20 -6.94 Z"
}

test "a lone seat's segment goes the long way round" {
  expect segment(0, 1, 10.0, 20.0).starts_with("M -0.38 20.00 A 20 20 0 1 1 0.38 20.00")
}
