// Where the radios are, and which of them can hear each other.

// These are as large as they can be while a squared distance still fits in an Int.
pub type Coordinate = Int where -1_000_000_000 <= it <= 1_000_000_000
pub type Range = Int where 0 <= it <= 3_000_000_000

pub data Point { x: Coordinate, y: Coordinate }

pub fn Point.is_within(self, range: Range, other: Point) -> Bool {
  claim never panics

  (dx, dy) = (@x - other.x, @y - other.y)
  dx * dx + dy * dy <= range * range
}

test "the edge of the range is in range" {
  expect Point { x: 0, y: 0 }.is_within(50, Point { x: -30, y: 40 })
  expect not Point { x: 0, y: 0 }.is_within(50, Point { x: -30, y: 41 })
}
