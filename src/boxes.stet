// Where to look next: the boxes of whole cells that hold the most weight.
import ./geometry { Rectangle }
import ./sea { Cell, Sea }

pub type Side = Int where it >= 1

// A box's size in cells. It's written as WIDTHxHEIGHT.
pub data Shape { width: Side, height: Side }

pub Shape is Shown {
  fn text(self) -> Text { "{@width}x{@height}" }
}

pub Shape is FromText {
  misfit = "must be WIDTHxHEIGHT, in cells and at least 1 each, as in 5x3"

  fn read(text: Str) -> Shape? {
    (width, height) = text.cut('x')
    Shape {
      width: try Side.of(try width.parse_digits(10)),
      height: try Side.of(try (try height).parse_digits(10)),
    }
  }
}

pub fn Shape.fits(self, sea: Sea) -> Bool { @width <= sea.columns() and @height <= sea.rows() }

// A box, given by its north-west cell, and the weight in it that no earlier box covers.
pub data Proposal { corner: Cell, shape: Shape, weight: Int }

pub fn Proposal.area(self, sea: Sea) -> Rectangle {
  first = sea.bounds(@corner)
  last = sea.bounds(@corner.moved(east: @shape.width - 1, north: 1 - @shape.height))
  Rectangle { ..first, south: last.south, east: last.east }
}

// Each cell's weight. The rows run from north to south.
pub type Grid = List<List<Int>>

// Proposes a box of each shape in turn. All of them must fit in the grid.
pub fn propose(take weights: Grid, shapes: [Shape]) -> List<Proposal> {
  var open = weights, proposals = List<Proposal>()
  for shape in shapes {
    best = heaviest(open, shape)
    cover(edit open, best)
    proposals.push(best)
  }

  proposals
}

// Adds up strips along the rows and then down the columns, so a large box costs no more than a
// small one.
fn heaviest(weights: Grid, shape: Shape) -> Proposal {
  require shape.height <= weights.size, shape.width <= weights[0].size
  require weights.all(row => row.size == weights[0].size)

  strips = weights.map(row => run_sums(row, shape.width))
  by_column = List.filled_by(weights[0].size - shape.width + 1, column => {
    run_sums(strips.map(row => row[column]), shape.height)
  })

  var best = Proposal { corner: Cell { row: 0, column: 0 }, shape, weight: by_column[0][0] }
  for row in 0..weights.size - shape.height + 1 {
    for column, totals in by_column {
      if totals[row] > best.weight {
        best = Proposal { corner: Cell { row, column }, shape, weight: totals[row] }
      }
    }
  }

  best
}

// The sum of each run of so many numbers.
fn run_sums(numbers: [Int], length: Side) -> List<Int> {
  require length <= numbers.size

  var sum = numbers[..length].sum()
  var sums: List<Int> = [sum]
  for end in length..numbers.size {
    sum += numbers[end] - numbers[end - length]
    sums.push(sum)
  }

  sums
}

// Leaves a box's cells with no weight for later boxes to count.
fn cover(edit weights: Grid, box: Proposal) {
  for row, edit cells in weights {
    for column, edit weight in cells {
      if box.covers(row, column) { weight = 0 }
    }
  }
}

fn Proposal.covers(self, row: Int, column: Int) -> Bool {
  0 <= row - @corner.row < @shape.height and 0 <= column - @corner.column < @shape.width
}
