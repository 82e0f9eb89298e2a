// Where the radios are, and which of them can hear each other.

// These are as large as they can be while a squared distance still fits in an Int.
pub type Coordinate = Int where -1_000_000_000 <= it <= 1_000_000_000
pub type Range = Int where 0 <= it <= 3_000_000_000

pub data Point { x: Coordinate, y: Coordinate }

pub fn Point.is_within(self, range: Range, other: Point) -> Bool {
  claim never panics

  (dx, dy) = (@x - other.x, @y - other.y)
  dx * dx + dy * dy <= range * range
}

// A straight line at a steady speed, after which the radio stays where it has arrived.
pub type Track { from: Point, to: Point, start: Duration, length: Duration }

pub fn Track.still(position: Point) -> Track {
  Track { from: position, to: position, start: 0s, length: 0s }
}

// Heads for a new place from wherever it has got to. With a length of 0, it jumps there.
pub fn Track.turn(edit self, now: Duration, to: Point, length: Duration) {
  self = Track { from: @position(now), to, start: now, length }
}

// To the nearest meter.
pub fn Track.position(self, now: Duration) -> Point {
  require now >= @start

  elapsed = now - @start
  if elapsed >= @length { return @to }
  Point {
    x: part_way(@from.x, @to.x, elapsed, @length),
    y: part_way(@from.y, @to.y, elapsed, @length),
  }
}

fn part_way(from: Coordinate, to: Coordinate, elapsed: Duration, length: Duration) -> Coordinate {
  covered = (to - from).mul_div(elapsed.micros(), length.micros(), :half_even)
    else panic("a part of the way is no more than the whole")
  from + covered
}

test "a radio can change course partway" {
  var track = Track.still(Point { x: 0, y: 0 })
  track.turn(1s, Point { x: 100, y: -10 }, 10s)
  expect track.position(1s) == Point { x: 0, y: 0 }
  expect track.position(4s) == Point { x: 30, y: -3 }
  track.turn(6s, Point { x: 50, y: 95 }, 2s)
  expect track.position(7s) == Point { x: 50, y: 45 }
  expect track.position(1h) == Point { x: 50, y: 95 }
}

test "the edge of the range is in range" {
  expect Point { x: 0, y: 0 }.is_within(50, Point { x: -30, y: 40 })
  expect not Point { x: 0, y: 0 }.is_within(50, Point { x: -30, y: 41 })
}
