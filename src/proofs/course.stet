// Why going from cell to cell by `way_out` misses no cell that a course enters, and why `landing`
// is where it first reaches one.
part of course

pub proof fn lies_in(sea: Sea, cell: Cell, point: Point) {
  require sea.bounds(cell).has(point)
  claim sea.ground_at(point) == sea.ground_in(cell)
  claim if sea.ground_in(cell) is not :outside { sea.cell_at(point) == cell }
}

// Whether some of a course is in a cell. One that it meets may only be touched in passing.
pub spec fn Course.is_in(self, sea: Sea, cell: Cell) -> Bool {
  sea.covers(cell, @from) or @enters(sea, cell) or sea.covers(cell, @end())
}

pub proof fn Course.starts_clear(self, sea: Sea, cell: Cell) {
  require sea.cell_at(@from) == cell
  claim @meets(sea, cell) and @is_clear_before(sea, cell) and @is_in(sea, cell)
}

// No cell comes after the one that a course ends in.
pub proof fn Course.ends_clear(self, sea: Sea, cell: Cell) {
  require sea.bounds(cell).has(@end())
  claim if sea.ground_in(cell) is :water(_) and @is_clear_before(sea, cell) { @is_clear(sea) }
}

// A straight line that has left the grid doesn't come back.
pub proof fn Course.leaves_clear(self, sea: Sea, cell: Cell) {
  require sea.area().has(@from), @meets(sea, cell)
  claim if sea.ground_in(cell) is :outside { not sea.area().has(@end()) }
  claim if sea.ground_in(cell) is :outside and @is_clear_before(sea, cell) { @is_clear(sea) }
}

// How much sooner a course comes to the far border of a square's column than to that of its row.
spec fn lead(course: Course, square: Borders) -> Int {
  Point { x, y } = course.offset
  (if y > 0 { square.north } else { -square.south }) * x.abs()
    - (if x > 0 { square.east } else { -square.west }) * y.abs()
}

// It leaves by the border that it comes to first, or by both in a tie, but by none that it ends
// short of.
spec fn is_way_out(course: Course, square: Borders, east: Int, north: Int) -> Bool {
  Point { x, y } = course.offset
  (east == 0
      or (east == 1 and x > 0 and x >= square.east)
      or (east == -1 and x < 0 and x < square.west))
    and (north == 0
      or (north == 1 and y > 0 and y >= square.north)
      or (north == -1 and y < 0 and y < square.south))
    and (if east != 0 { lead(course, square) >= 0 })
    and (if north != 0 { lead(course, square) <= 0 })
    and (if east == 0 { square.west <= x < square.east or lead(course, square) < 0 })
    and (if north == 0 { square.south <= y < square.north or lead(course, square) > 0 })
}

proof fn scaling_keeps_order(factor: Int, a: Int, b: Int) {
  claim if factor >= 0 and a <= b { factor * a <= factor * b }
  claim if factor >= 0 and a >= b { factor * a >= factor * b }
  claim if factor <= 0 and a <= b { factor * a >= factor * b }
  claim if factor <= 0 and a >= b { factor * a <= factor * b }
}

proof fn finds_way_out(course: Course, sea: Sea, cell: Cell, east: Int, north: Int) {
  require overlaps(course, borders(course, sea, cell)),
    course.way_out(sea.bounds(cell)) == (east, north)
  claim is_way_out(course, borders(course, sea, cell), east, north)

  square = borders(course, sea, cell)
  Point { x, y } = course.offset
  scaling_keeps_order(x, y, square.north)
  scaling_keeps_order(x, y, square.south)
  scaling_keeps_order(y, x, square.east)
}

// Once a course leaves square a's column or row, it goes through no square b that's further along
// it.
proof fn skips_none(course: Course, a: Borders, b: Borders, east: Int, north: Int) {
  require is_way_out(course, a, east, north)

  spec x = course.offset.x
  spec y = course.offset.y
  spec is_through =
    x != 0 and y != 0 and overlaps(course, b) and rightmost(course, b) < 0 < leftmost(course, b)
  claim if is_through and east != 0 and b.west == a.west and b.east == a.east {
    if y > 0 { b.south < a.north } else { b.north > a.south }
  }

  claim if is_through and north != 0 and b.south == a.south and b.north == a.north {
    if x > 0 { b.west < a.east } else { b.east > a.west }
  }
}

// The next cell is on the course, and none was skipped. It's the one beside a corner if that's
// closed.
pub proof fn Course.goes_on(self, sea: Sea, cell: Cell, east: Int, north: Int, next: Cell) {
  spec is_closed = east != 0
    and north != 0
    and sea.ground_in(cell.moved(east, 0)) is :land
    and sea.ground_in(cell.moved(0, north)) is :land

  require @meets(sea, cell), @is_in(sea, cell), not sea.bounds(cell).has(@end())
  require @way_out(sea.bounds(cell)) == (east, north)
  require next.column == cell.column + east,
    next.row == if is_closed { cell.row } else { cell.row - north }

  claim @meets(sea, next)
  claim if sea.ground_in(next) is :land { @strikes(sea, next) } else { @is_in(sea, next) }
  claim if sea.ground_in(cell) is :water(_) and @is_clear_before(sea, cell) {
    @is_clear_before(sea, next)
  }

  side = sea.cell_m * cm_per_meter
  square = borders(self, sea, cell)
  finds_way_out(self, sea, cell, east, north)
  meets_next(self, side, square, borders(self, sea, next), east, north)
  enters_next(self, side, square, borders(self, sea, next), east, north)

  prove every other: Cell {
    if (@enters_land(sea, other) or @squeezes_into(sea, other)) and is_before(self, other, next) {
      other == cell or is_before(self, other, cell)
    }
  } by {
    cuts_past_corner(self, borders(self, sea, other))
    skips_none(self, square, borders(self, sea, other), east, north)
  }
}

proof fn cuts_past_corner(course: Course, square: Borders) {
  require square.west < square.east, square.south < square.north
  claim if passes_near_corner(course, square) { cuts(course, square) }
}

spec fn has(square: Borders, x: Int, y: Int) -> Bool {
  square.west <= x < square.east and square.south <= y < square.north
}

// It comes into the next square by a corner only if it leaves this one both ways at once. It goes
// through that square or ends in it, unless it's turned aside at the corner.
proof fn enters_next(course: Course, side: Int, a: Borders, b: Borders, east: Int, north: Int) {
  spec x = course.offset.x
  spec y = course.offset.y

  require side > 0,
    a.east == a.west + side,
    a.north == a.south + side,
    b.east == b.west + side,
    b.north == b.south + side
  require has(a, 0, 0) or cuts(course, a), not has(a, x, y), is_way_out(course, a, east, north)
  require b.west == if east > 0 { a.east } else if east < 0 { a.west - side } else { a.west }
  require (east != 0 and b.south == a.south)
    or b.south == if north > 0 { a.north } else if north < 0 { a.south - side } else { a.south }

  claim passes_near_corner(course, b) == (b.west != a.west and b.south != a.south)
  claim if north == 0 or b.south != a.south { cuts(course, b) or has(b, x, y) }

  scaling_keeps_order(y, a.west, a.east)
  scaling_keeps_order(x, y, a.north)
  scaling_keeps_order(x, y, a.south)
  scaling_keeps_order(y, x, a.east)
  scaling_keeps_order(y, x, a.west)
}

proof fn meets_next(course: Course, side: Int, a: Borders, b: Borders, east: Int, north: Int) {
  require side > 0,
    a.east == a.west + side,
    a.north == a.south + side,
    b.east == b.west + side,
    b.north == b.south + side
  require overlaps(course, a),
    rightmost(course, a) <= 0 <= leftmost(course, a),
    is_way_out(course, a, east, north)
  require b.west == if east > 0 { a.east } else if east < 0 { a.west - side } else { a.west }
  require (east != 0 and b.south == a.south)
    or b.south == if north > 0 { a.north } else if north < 0 { a.south - side } else { a.south }
  claim overlaps(course, b) and rightmost(course, b) <= 0 <= leftmost(course, b)
}

// The later of the times at which a course comes to a square's column and to its row.
spec fn arrival(course: Course, square: Borders) -> Progress {
  (x_gap, x_span) = (max(max(square.west, -square.east), 0), max(course.offset.x.abs(), 1))
  (y_gap, y_span) = (max(max(square.south, -square.north), 0), max(course.offset.y.abs(), 1))
  if x_gap * y_span >= y_gap * x_span { return Progress { part: x_gap, whole: x_span } }
  Progress { part: y_gap, whole: y_span }
}

// A course that meets a square touches it then, and no sooner.
proof fn arrives(course: Course, square: Borders, time: Progress) {
  require square.west < square.east, square.south < square.north
  require overlaps(course, square), rightmost(course, square) <= 0 <= leftmost(course, square)
  require time == arrival(course, square)
  claim first_touches(course, square, time)
}

proof fn lands(course: Course, sea: Sea, shore: Cell, time: Progress, spot: Point) {
  spec square = borders(course, sea, shore)

  require first_touches(course, square, time)
  require spot.x - course.from.x
    == min((course.offset.x * time.part).floor_div(time.whole), square.east - 1)
  require spot.y - course.from.y
    == min((course.offset.y * time.part).floor_div(time.whole), square.north - 1)

  claim course.lands_at(sea, shore, spot) and sea.covers(shore, spot)

  rounds(spot.x - course.from.x, course.offset.x, time, square.west, square.east)
  rounds(spot.y - course.from.y, course.offset.y, time, square.south, square.north)
}

proof fn rounds(cm: Int, distance: Int, time: Progress, low: Int, high: Int) {
  require time.whole > 0, low < high, low * time.whole <= distance * time.part <= high * time.whole
  require cm == min((distance * time.part).floor_div(time.whole), high - 1)
  claim is_rounded(cm, distance, time, high) and low <= cm < high
}
