// Why going from cell to cell by `way_out` misses no cell that a course enters.
part of course

pub proof fn lies_in(sea: Sea, cell: Cell, point: Point) {
  require sea.bounds(cell).has(point)
  claim sea.ground_at(point) == sea.ground_in(cell)
  claim if sea.ground_in(cell) is not :outside { sea.cell_at(point) == cell }
}

pub proof fn Course.starts_clear(self, sea: Sea, cell: Cell) {
  require sea.cell_at(@from) == cell
  claim @meets(sea, cell) and @is_clear_before(sea, cell)
}

// No cell comes after the one that a course ends in.
pub proof fn Course.ends_clear(self, sea: Sea, cell: Cell) {
  require sea.bounds(cell).has(@end())
  claim if sea.ground_in(cell) is :water(_) and @is_clear_before(sea, cell) {
    every other: Cell { not @enters_land(sea, other) }
  }
}

// A straight line that has left the grid doesn't come back.
pub proof fn Course.leaves_clear(self, sea: Sea, cell: Cell) {
  require sea.area().has(@from), @meets(sea, cell)
  claim if sea.ground_in(cell) is :outside { not sea.area().has(@end()) }
  claim if sea.ground_in(cell) is :outside and @is_clear_before(sea, cell) {
    every other: Cell { not @enters_land(sea, other) }
  }
}

// How much sooner a course comes to the far border of a square's column than to that of its row.
spec fn lead(course: Course, square: Borders) -> Int {
  Point { x, y } = course.offset
  (if y > 0 { square.north } else { -square.south }) * x.abs()
    - (if x > 0 { square.east } else { -square.west }) * y.abs()
}

// It leaves by the border that it comes to first, or by both in a tie, but by none that it ends
// short of.
spec fn is_way_out(course: Course, square: Borders, east: Int, north: Int) -> Bool {
  Point { x, y } = course.offset
  (east == 0
      or (east == 1 and x > 0 and x >= square.east)
      or (east == -1 and x < 0 and x < square.west))
    and (north == 0
      or (north == 1 and y > 0 and y >= square.north)
      or (north == -1 and y < 0 and y < square.south))
    and (if east != 0 { lead(course, square) >= 0 })
    and (if north != 0 { lead(course, square) <= 0 })
    and (if east == 0 { square.west <= x < square.east or lead(course, square) < 0 })
    and (if north == 0 { square.south <= y < square.north or lead(course, square) > 0 })
}

proof fn scales(factor: Int, a: Int, b: Int) {
  claim if factor >= 0 and a <= b { factor * a <= factor * b }
  claim if factor >= 0 and a >= b { factor * a >= factor * b }
  claim if factor <= 0 and a <= b { factor * a >= factor * b }
  claim if factor <= 0 and a >= b { factor * a <= factor * b }
}

proof fn finds_way_out(course: Course, sea: Sea, cell: Cell, east: Int, north: Int) {
  require overlaps(course, borders(course, sea, cell)),
    course.way_out(sea.bounds(cell)) == (east, north)
  claim is_way_out(course, borders(course, sea, cell), east, north)

  square = borders(course, sea, cell)
  Point { x, y } = course.offset
  scales(x, y, square.north)
  scales(x, y, square.south)
  scales(y, x, square.east)
  scales(y, x, square.west)
}

// Once a course leaves square a's column or row, it goes through no square b that's further along
// it.
proof fn skips_none(course: Course, a: Borders, b: Borders, east: Int, north: Int) {
  require is_way_out(course, a, east, north)

  spec x = course.offset.x
  spec y = course.offset.y
  spec is_through =
    x != 0 and y != 0 and overlaps(course, b) and rightmost(course, b) < 0 < leftmost(course, b)
  claim if is_through and east != 0 and b.west == a.west and b.east == a.east {
    if y > 0 { b.south < a.north } else { b.north > a.south }
  }

  claim if is_through and north != 0 and b.south == a.south and b.north == a.north {
    if x > 0 { b.west < a.east } else { b.east > a.west }
  }
}

// The next cell is on the course, and none was skipped. It may be the one beside a corner.
pub proof fn Course.goes_on(self, sea: Sea, cell: Cell, east: Int, north: Int, next: Cell) {
  require @meets(sea, cell), @way_out(sea.bounds(cell)) == (east, north)
  require next.column == cell.column + east,
    next.row == cell.row - north or (east != 0 and next.row == cell.row)
  claim @meets(sea, next)
  claim if sea.ground_in(cell) is :water(_) and @is_clear_before(sea, cell) {
    @is_clear_before(sea, next)
  }

  finds_way_out(self, sea, cell, east, north)
  meets_next(
    self,
    sea.cell_m * cm_per_meter,
    borders(self, sea, cell),
    borders(self, sea, next),
    east,
    north,
  )
  prove every other: Cell {
    if @enters_land(sea, other) and is_before(self, other, next) {
      other == cell or is_before(self, other, cell)
    }
  } by {
    skips_none(self, borders(self, sea, cell), borders(self, sea, other), east, north)
  }
}

proof fn meets_next(course: Course, side: Int, a: Borders, b: Borders, east: Int, north: Int) {
  require side > 0,
    a.east == a.west + side,
    a.north == a.south + side,
    b.east == b.west + side,
    b.north == b.south + side
  require overlaps(course, a),
    rightmost(course, a) <= 0 <= leftmost(course, a),
    is_way_out(course, a, east, north)
  require b.west == if east > 0 { a.east } else if east < 0 { a.west - side } else { a.west }
  require (east != 0 and b.south == a.south)
    or b.south == if north > 0 { a.north } else if north < 0 { a.south - side } else { a.south }
  claim overlaps(course, b) and rightmost(course, b) <= 0 <= leftmost(course, b)
}
