// Places are whole centimeters east and north of the area's south-west corner. Nothing is
// rounded differently from one node to the next, since there are no floats.

pub const cm_per_meter = 100

pub type Axis = x | y

pub data Point { x: Int, y: Int }

pub fn Point.along(self, axis: Axis) -> Int {
  match axis {
    :x => @x
    :y => @y
  }
}

// A rectangle includes its west and south edges but not the other two, so neighbors never overlap.
pub data Rectangle { west: Int, south: Int, east: Int, north: Int }

pub fn Rectangle.has(self, point: Point) -> Bool {
  @west <= point.x < @east and @south <= point.y < @north
}

// The part that's in both, if there's any.
pub fn Rectangle.overlap(self, other: Rectangle) -> Rectangle? {
  (west, east) = (max(@west, other.west), min(@east, other.east))
  (south, north) = (max(@south, other.south), min(@north, other.north))
  if west < east and south < north { Rectangle { west, south, east, north } } else { none }
}

// Where it starts and ends along an axis.
pub fn Rectangle.span(self, axis: Axis) -> (Int, Int) {
  match axis {
    :x => (@west, @east)
    :y => (@south, @north)
  }
}

// The parts before and after a line across `axis`. One is empty if the line is on an edge.
pub fn Rectangle.split(self, axis: Axis, at: Int) -> (Rectangle, Rectangle) {
  require @span(axis).0 <= at <= @span(axis).1

  match axis {
    :x => (Rectangle { ..self, east: at }, Rectangle { ..self, west: at })
    :y => (Rectangle { ..self, north: at }, Rectangle { ..self, south: at })
  }
}

test "a rectangle has its west and south edges only" {
  square = Rectangle { west: 0, south: 0, east: 10, north: 10 }
  expect square.has(Point { x: 0, y: 0 }) and square.has(Point { x: 9, y: 9 })
  expect not square.has(Point { x: 10, y: 5 }) and not square.has(Point { x: 5, y: 10 })
  expect not square.has(Point { x: -1, y: 5 }) and not square.has(Point { x: 5, y: -1 })
}
