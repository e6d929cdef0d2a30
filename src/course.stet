// The straight line along which a particle is carried, and how it lies among the cells.
part proofs/course

import ./geometry { Point, Rectangle, cm_per_meter }
import ./sea { Cell, Sea }

pub data Course { from: Point, offset: Point }

pub fn Course.end(self) -> Point { Point { x: @from.x + @offset.x, y: @from.y + @offset.y } }

// Which way it leaves a square that it's in and doesn't end in, as -1, 0 or 1 toward the east and
// the north. It goes both ways at once only if it passes exactly through a corner.
pub fn Course.way_out(self, square: Rectangle) -> (Int, Int) {
  end = @end()
  east = if end.x >= square.east { 1 } else if end.x < square.west { -1 } else { 0 }
  north = if end.y >= square.north { 1 } else if end.y < square.south { -1 } else { 0 }
  if east == 0 or north == 0 { return (east, north) }

  // The times at which it comes to the two borders, in a unit that makes both of them whole.
  x_gap = if east > 0 { square.east - @from.x } else { @from.x - square.west }
  y_gap = if north > 0 { square.north - @from.y } else { @from.y - square.south }
  x_time = i128(x_gap) * @offset.y.abs()
  y_time = i128(y_gap) * @offset.x.abs()
  (if x_time <= y_time { east } else { 0 }, if y_time <= x_time { north } else { 0 })
}

// Where it first reaches a cell, rounded down to whole cm. A spot on the east or north border would
// belong to the next cell, so that's moved 1 cm inside.
pub fn Course.landing(self, sea: Sea, shore: Cell) -> Point {
  proved require @meets(sea, shore)
  claim @lands_at(sea, shore, result) and sea.bounds(shore).has(result)

  // It's there once it has come to both the cell's column and its row.
  square = sea.bounds(shore)
  (x_gap, x_span) = (gap(@from.x, square.west, square.east), max(@offset.x.abs(), 1))
  (y_gap, y_span) = (gap(@from.y, square.south, square.north), max(@offset.y.abs(), 1))
  is_column_later = i128(x_gap) * y_span >= i128(y_gap) * x_span
  (part, whole) = if is_column_later { (x_gap, x_span) } else { (y_gap, y_span) }
  x = @from.x + Int((i128(@offset.x) * part).floor_div(whole))
  y = @from.y + Int((i128(@offset.y) * part).floor_div(whole))
  spot = Point { x: min(x, square.east - 1), y: min(y, square.north - 1) }
  proof arrives(self, borders(self, sea, shore), Progress { part, whole })
  proof lands(self, sea, shore, Progress { part, whole }, spot)
  spot
}

// How far a place is outside the stretch from `low` to `high`.
fn gap(place: Int, low: Int, high: Int) -> Int { max(max(low - place, place - high), 0) }

// Whether the course comes to a cell, if only at a corner.
pub spec fn Course.meets(self, sea: Sea, cell: Cell) -> Bool {
  square = borders(self, sea, cell)
  overlaps(self, square) and rightmost(self, square) <= 0 <= leftmost(self, square)
}

// Whether it goes through a cell, or along its west or south border. A corner doesn't count.
pub spec fn Course.enters(self, sea: Sea, cell: Cell) -> Bool {
  cuts(self, borders(self, sea, cell))
}

pub spec fn Course.enters_land(self, sea: Sea, cell: Cell) -> Bool {
  sea.ground_in(cell) is :land and @enters(sea, cell)
}

// Whether it comes into a cell through a corner at which two land cells meet.
pub spec fn Course.squeezes_into(self, sea: Sea, cell: Cell) -> Bool {
  passes_near_corner(self, borders(self, sea, cell))
    and sea.ground_in(Cell { ..cell, column: cell.column - @offset.x.sign() }) is :land
    and sea.ground_in(Cell { ..cell, row: cell.row + @offset.y.sign() }) is :land
}

// Whether it enters no land and gets between none, all the way to its end.
pub spec fn Course.is_clear(self, sea: Sea) -> Bool {
  every cell: Cell {
    not @enters_land(sea, cell) and not @squeezes_into(sea, cell)
  }
}

// The same, until it has come to `stop`.
pub spec fn Course.is_clear_before(self, sea: Sea, stop: Cell) -> Bool {
  not @squeezes_into(sea, stop) and every cell: Cell {
    if is_before(self, cell, stop) {
      not @enters_land(sea, cell) and not @squeezes_into(sea, cell)
    }
  }
}

// Whether a land cell stops a course that gets as far. One that it only touches at a corner does so
// if the course ends on that corner, or if it's the east or west one of two that close the corner.
pub spec fn Course.strikes(self, sea: Sea, shore: Cell) -> Bool {
  @enters_land(sea, shore)
    or sea.covers(shore, @end())
    or @squeezes_into(sea, Cell { ..shore, row: shore.row - @offset.y.sign() })
}

// Whether a spot is where the course first reaches a cell or its border, to within 1 cm.
pub spec fn Course.lands_at(self, sea: Sea, shore: Cell, spot: Point) -> Bool {
  square = borders(self, sea, shore)
  any time: Progress {
    first_touches(self, square, time)
      and is_rounded(spot.x - @from.x, @offset.x, time, square.east)
      and is_rounded(spot.y - @from.y, @offset.y, time, square.north)
  }
}

// The time at which a course has gone exactly `part / whole` of its way.
spec data Progress { part: Int, whole: Int }

spec fn first_touches(course: Course, square: Borders, time: Progress) -> Bool {
  touches(course, square, time) and every other: Progress {
    if touches(course, square, other) { time.part * other.whole <= other.part * time.whole }
  }
}

// Whether the course is in the square at this time, or on any of its four borders.
spec fn touches(course: Course, square: Borders, time: Progress) -> Bool {
  Progress { part, whole } = time
  whole > 0
    and 0 <= part <= whole
    and square.west * whole <= course.offset.x * part <= square.east * whole
    and square.south * whole <= course.offset.y * part <= square.north * whole
}

// Whether `cm` is how much of a distance has been gone, rounded down, or 1 cm less if that's just
// at the border.
spec fn is_rounded(cm: Int, distance: Int, time: Progress, border: Int) -> Bool {
  exact = distance * time.part
  if exact == border * time.whole { return cm == border - 1 }
  cm * time.whole <= exact < (cm + 1) * time.whole
}

// Whether `cell` is short of `other`, along either axis that the course moves on.
spec fn is_before(course: Course, cell: Cell, other: Cell) -> Bool {
  (course.offset.x > 0 and cell.column < other.column)
    or (course.offset.x < 0 and cell.column > other.column)
    or (course.offset.y > 0 and cell.row > other.row)
    or (course.offset.y < 0 and cell.row < other.row)
}

// A cell's borders, measured from the start of a course.
spec data Borders { west: Int, south: Int, east: Int, north: Int }

spec fn borders(course: Course, sea: Sea, cell: Cell) -> Borders {
  side = sea.cell_m * cm_per_meter
  west = cell.column * side - course.from.x
  south = (sea.rows() - 1 - cell.row) * side - course.from.y
  Borders { west, south, east: west + side, north: south + side }
}

// Whether the course comes to the square's column, and to its row.
spec fn overlaps(course: Course, square: Borders) -> Bool {
  max(course.offset.x, 0) >= square.west
    and min(course.offset.x, 0) < square.east
    and max(course.offset.y, 0) >= square.south
    and min(course.offset.y, 0) < square.north
}

spec fn cuts(course: Course, square: Borders) -> Bool {
  is_slanted = course.offset.x != 0 and course.offset.y != 0
  overlaps(course, square)
    and if is_slanted { rightmost(course, square) < 0 < leftmost(course, square) }
}

// Whether the course comes into the square's column and its row at once, from outside both.
spec fn passes_near_corner(course: Course, square: Borders) -> Bool {
  Point { x, y } = course.offset
  near_x = if x > 0 { square.west } else { square.east }
  near_y = if y > 0 { square.south } else { square.north }
  (0 < near_x <= x or x < near_x <= 0)
    and (0 < near_y <= y or y < near_y <= 0)
    and x * near_y == y * near_x
}

// How far to the left of the course's line a square's leftmost corner is, times the course's
// length.
spec fn leftmost(course: Course, square: Borders) -> Int {
  x = if course.offset.y > 0 { square.west } else { square.east }
  y = if course.offset.x > 0 { square.north } else { square.south }
  course.offset.x * y - course.offset.y * x
}

// The same for its rightmost corner. The line cuts the square if the two are on opposite sides.
spec fn rightmost(course: Course, square: Borders) -> Int {
  x = if course.offset.y > 0 { square.east } else { square.west }
  y = if course.offset.x > 0 { square.south } else { square.north }
  course.offset.x * y - course.offset.y * x
}
