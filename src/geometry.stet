// Places are whole centimeters east and north of the search area's south-west corner. Nothing is
// rounded differently from one node to the next, since there are no floats.

pub const cm_per_meter = 100

pub data Point { x: Int, y: Int }

// A rectangle includes its west and south edges but not the other two, so neighbors never overlap.
pub data Rectangle { west: Int, south: Int, east: Int, north: Int }

pub fn Rectangle.has(self, point: Point) -> Bool {
  @west <= point.x < @east and @south <= point.y < @north
}

test "a rectangle has its west and south edges only" {
  square = Rectangle { west: 0, south: 0, east: 10, north: 10 }
  expect square.has(Point { x: 0, y: 0 }) and square.has(Point { x: 9, y: 9 })
  expect not square.has(Point { x: 10, y: 5 }) and not square.has(Point { x: 5, y: 10 })
  expect not square.has(Point { x: -1, y: 5 }) and not square.has(Point { x: 5, y: -1 })
}
