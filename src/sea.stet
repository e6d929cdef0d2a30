// The sea that's searched, as an analyst's JSON file gives it: currents, land, wind, the place
// where the raft was last seen and the places where it wasn't found.
import json { Json }
import ./geometry { Point, Rectangle, cm_per_meter }

// These ranges are beyond anything on Earth. They keep the arithmetic of a step from overflowing.
pub type Speed = Int where -100_000 <= it <= 100_000  // in centimeters a second
pub type Turbulence = Speed where it >= 0
pub type Meters = Int where 0 <= it <= 100_000_000
pub type CellMeters = Meters where it >= 1
pub type StepSeconds = Int where 1 <= it <= 31_536_000
pub type Hour = Int where 0 <= it <= 1_000_000_000

// A speed toward the east, and one toward the north.
pub type Velocity = (Speed, Speed)

pub data Wind { from_hour: Hour, toward: Velocity }

pub type Winds = List<Wind>
  where every i in 1..it.size { it[i - 1].from_hour < it[i].from_hour },
    "must be in order of from_hour, with no hour twice"

// The rows run from north to south, as on a map. A cell with no current is land.
pub type Currents = List<List<Velocity?>>
  where it.size > 0 and it[0].size > 0, "must have at least one cell",
    it.all(row => row.size == it[0].size), "must have rows of one length"

pub data Sighting { east_m: Meters, north_m: Meters, radius_m: Meters }

// The chance of seeing a raft that's in the box, in percent.
pub type Detection = Int where 1 <= it <= 100

// One of the file's "searches": a look in a box that found nothing.
pub data Search {
  hour: Hour,
  west_m: Meters,
  south_m: Meters,
  east_m: Meters,
  north_m: Meters,
  detection: Detection,
}
  where west_m < east_m, "west_m must be less than east_m",
    south_m < north_m, "south_m must be less than north_m"

pub data Sea {
  cell_m: CellMeters,
  step_s: StepSeconds,
  turbulence: Turbulence,
  last_seen: Sighting,
  winds: Winds = [],
  searches: List<Search> = [],
  currents: Currents,
}
  where currents.size * (cell_m * cm_per_meter) <= Int.max_value(), "is too tall to measure",
    currents[0].size * (cell_m * cm_per_meter) <= Int.max_value(), "is too wide to measure"

pub Sea is Json

pub data Cell { row: Int, column: Int }

pub fn Cell.moved(self, east: Int, north: Int) -> Cell {
  Cell { row: @row - north, column: @column + east }
}

pub type Ground = water(Velocity) | land | outside

pub table BadSighting | message: LogLine {
  on_land             | "last_seen is on land"
  outside             | "last_seen is outside the grid"
}

pub fn Sea.parse(source: [u8]) -> Sea {
  claim if succeeds { result.ground_at(result.last_seen.center()) is :water(_) }

  sea = json.decode_strict<Sea>(source)
  match sea.ground_at(sea.last_seen.center()) {
    :water(_) => sea
    :land => fail BadSighting.on_land
    :outside => fail BadSighting.outside
  }
}

pub fn Sighting.center(self) -> Point {
  Point { x: @east_m * cm_per_meter, y: @north_m * cm_per_meter }
}

pub fn Search.area(self) -> Rectangle {
  Rectangle {
    west: @west_m * cm_per_meter,
    south: @south_m * cm_per_meter,
    east: @east_m * cm_per_meter,
    north: @north_m * cm_per_meter,
  }
}

pub fn Sea.rows(self) -> Size { @currents.size }

pub fn Sea.columns(self) -> Size { @currents[0].size }

pub fn Sea.cell_cm(self) -> Int { @cell_m * cm_per_meter }

pub fn Sea.area(self) -> Rectangle {
  Rectangle { west: 0, south: 0, east: @columns() * @cell_cm(), north: @rows() * @cell_cm() }
}

pub fn Sea.cell_at(self, point: Point) -> Cell? {
  // It's the one cell of the grid that covers the point, if any does.
  claim every cell: Cell { (result == cell) == (@has(cell) and @covers(cell, point)) }

  if not @area().has(point) { return none }
  Cell { row: @rows() - 1 - point.y / @cell_cm(), column: point.x / @cell_cm() }
}

pub spec fn Sea.has(self, cell: Cell) -> Bool {
  0 <= cell.row < @currents.size and 0 <= cell.column < @currents[0].size
}

// A spot on a border belongs to the cell to its east or north.
pub spec fn Sea.covers(self, cell: Cell, point: Point) -> Bool {
  side = @cell_m * cm_per_meter
  rows_below = @currents.size - 1 - cell.row
  cell.column * side <= point.x < (cell.column + 1) * side
    and rows_below * side <= point.y < (rows_below + 1) * side
}

// The spots that a cell covers, even if it's off the grid.
pub fn Sea.bounds(self, cell: Cell) -> Rectangle {
  west = cell.column * @cell_cm()
  south = (@rows() - 1 - cell.row) * @cell_cm()
  Rectangle { west, south, east: west + @cell_cm(), north: south + @cell_cm() }
}

pub fn Sea.ground_at(self, point: Point) -> Ground {
  @ground_in(@cell_at(point) else return :outside)
}

pub fn Sea.ground_in(self, cell: Cell) -> Ground {
  if not (0 <= cell.row < @rows() and 0 <= cell.column < @columns()) { return :outside }
  :water(@currents[cell.row][cell.column] else return :land)
}

// The wind that blows as a step begins, given how many came before it. It's calm before the first.
pub fn Sea.wind_after(self, steps: Int) -> Velocity {
  // It's the last one that has begun.
  spec now_s = steps * @step_s
  claim if steps >= 0 and not @winds.any(wind => wind.from_hour * 3600 <= now_s) {
    result == (0, 0)
  }

  claim every i, wind in @winds {
    is_last = i + 1 == @winds.size or @winds[i + 1].from_hour * 3600 > now_s
    if wind.from_hour * 3600 <= now_s and is_last { result == wind.toward }
  }

  hour = steps * @step_s / 3600
  begun = @winds.partition_point(wind => wind.from_hour <= hour)
  if begun == 0 { (0, 0) } else { @winds[begun - 1].toward }
}

// The step at whose end a search is made. Step 0 is the release.
pub fn Sea.step_of(self, search: Search) -> Int {
  // It's the first that ends at or after the search's hour.
  claim result >= 0 and (result - 1) * @step_s < search.hour * 3600 <= result * @step_s

  (search.hour * 3600).ceil_div(@step_s)
}

// The searches that end a step, in the order in which they're made.
pub fn Sea.searches_in(self, step: Int) -> List<Search> {
  claim result == @due_in(step)

  @searches.filter(search => @step_of(search) == step)
}

// Those whose hour comes after the step before has ended, and no later than this one does.
pub spec fn Sea.due_in(self, step: Int) -> [Search] {
  opaque

  @searches.filter(search => (step - 1) * @step_s < search.hour * 3600 <= step * @step_s)
}
