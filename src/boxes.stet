// Where to look next: the boxes of whole cells that hold the most weight.
part proofs/boxes

import ./geometry { Rectangle }
import ./sea { Cell, Sea }

pub type Side = Int where it >= 1

// A box's size in cells. It's written as WIDTHxHEIGHT.
pub data Shape { width: Side, height: Side }

pub Shape is Shown {
  fn text(self) -> Text { "{@width}x{@height}" }
}

pub Shape is FromText {
  misfit = "must be WIDTHxHEIGHT, in cells and at least 1 each, as in 5x3"

  fn read(text: Str) -> Shape? {
    (width, height) = text.cut('x')
    Shape {
      width: try Side.of(try width.parse_digits(10)),
      height: try Side.of(try (try height).parse_digits(10)),
    }
  }
}

pub fn Shape.fits(self, sea: Sea) -> Bool { @width <= sea.columns() and @height <= sea.rows() }

// A box, given by its north-west cell, and the weight in it that no earlier box covers.
pub data Proposal { corner: Cell, shape: Shape, weight: Int }

pub fn Proposal.area(self, sea: Sea) -> Rectangle {
  first = sea.bounds(@corner)
  last = sea.bounds(@corner.moved(east: @shape.width - 1, north: 1 - @shape.height))
  Rectangle { ..first, south: last.south, east: last.east }
}

// Each cell's weight. The rows run from north to south.
pub type Grid = List<List<Int>>

// Proposes a box of each shape in turn. All of them must fit in the grid.
pub fn propose(take weights: Grid, shapes: [Shape]) -> List<Proposal> {
  // Each is the best of its shape, counting only the cells that no earlier one covers.
  claim result.size == shapes.size
  claim every turn, box in result {
    box.shape == shapes[turn] and box.is_best_in(uncovered(old weights, result[..turn]))
  }

  var open = weights, proposals = List<Proposal>()
  for at, shape in shapes {
    invariant proposals.size == at and open == uncovered(old weights, proposals)

    best = heaviest(open, shape)
    cover(edit open, best)
    proposals.push(best)
  }

  proposals
}

// Whether it's within the grid and holds the weight that it says. No other box of its shape holds
// more, and any that holds as much is to its south, or level with it and to its east.
spec fn Proposal.is_best_in(self, weights: [List<Int>]) -> Bool {
  opaque

  rows = weights.size - @shape.height + 1
  columns = (weights.first()?.size else 0) - @shape.width + 1
  0 <= @corner.row < rows
    and 0 <= @corner.column < columns
    and @weight == weight_in(weights, @corner.row, @corner.column, @shape)
    and every row in 0..rows {
      every column in 0..columns { @beats(weight_in(weights, row, column, @shape), row, column) }
    }
}

spec fn Proposal.beats(self, weight: Int, row: Int, column: Int) -> Bool {
  weight < @weight
    or (weight == @weight
      and (row > @corner.row or (row == @corner.row and column >= @corner.column)))
}

// The weight in a box with this north-west cell.
spec fn weight_in(weights: [List<Int>], row: Int, column: Int, shape: Shape) -> Int {
  sum_of_run(weights.map(cells => sum_of_run(cells, column, shape.width)), row, shape.height)
}

spec fn sum_of_run(numbers: [Int], from: Int, length: Int) -> Int {
  if 0 <= from <= from + length <= numbers.size { numbers[from..from + length].sum() } else { 0 }
}

// The weights, with none in a cell that one of the boxes covers.
spec fn uncovered(weights: [List<Int>], boxes: [Proposal]) -> [List<Int>] {
  range_list(0, weights.size).map(row => range_list(0, weights[row].size).map(column => {
    if boxes.any(box => box.covers(row, column)) { 0 } else { weights[row][column] }
  }))
}

spec fn Proposal.covers(self, row: Int, column: Int) -> Bool {
  @corner.row <= row < @corner.row + @shape.height
    and @corner.column <= column < @corner.column + @shape.width
}

// Adds up strips along the rows and then down the columns, so a large box costs no more than a
// small one.
fn heaviest(weights: Grid, shape: Shape) -> Proposal {
  require shape.height <= weights.size, shape.width <= weights[0].size
  require weights.all(row => row.size == weights[0].size)
  claim result.shape == shape and result.is_best_in(weights)

  strips = weights.map(row => run_sums(row, shape.width))
  by_column = List.filled_by(weights[0].size - shape.width + 1, column => {
    run_sums(strips.map(row => row[column]), shape.height)
  })

  prove every column, totals in by_column {
    totals.size == weights.size - shape.height + 1
      and every row, total in totals { total == weight_in(weights, row, column, shape) }
  }

  var best = Proposal { corner: Cell { row: 0, column: 0 }, shape, weight: by_column[0][0] }
  for row in 0..weights.size - shape.height + 1 {
    for column, totals in by_column {
      invariant best.leads(shape, by_column, row, column)

      if totals[row] > best.weight {
        best = Proposal { corner: Cell { row, column }, shape, weight: totals[row] }
      }
    }
  }

  best
}

// The sum of each run of so many numbers.
fn run_sums(numbers: [Int], length: Side) -> List<Int> {
  require length <= numbers.size
  claim result.size == numbers.size - length + 1
  claim every from, total in result { total == sum_of_run(numbers, from, length) }

  var sum = numbers[..length].sum()
  var sums: List<Int> = [sum]
  for end in length..numbers.size {
    invariant sums.size == end - length + 1 and sum == numbers[end - length..end].sum()

    sum += numbers[end] - numbers[end - length]
    sums.push(sum)
  }

  sums
}

// Leaves a box's cells with no weight for later boxes to count.
fn cover(edit weights: Grid, box: Proposal) {
  claim weights == uncovered(old weights, [box])

  for row in box.corner.row..box.corner.row + box.shape.height {
    invariant box.is_covered_until(row, box.corner.column, old weights, weights)

    for column in box.corner.column..box.corner.column + box.shape.width {
      weights[row][column] = 0
    }
  }
}
