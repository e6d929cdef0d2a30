import random
import ./samples { charted }

test "a shape is read as WIDTHxHEIGHT" {
  expect Shape.read("5x3") == Shape { width: 5, height: 3 }
  expect Shape.read(each("", "5", "5x", "x3", "0x3", "5x0", "-5x3", "5x3x1", "5.5x3")) is none
}

test "a box's area is measured from the south-west" {
  shape = Shape { width: 3, height: 2 }
  box = Proposal { corner: Cell { row: 0, column: 1 }, shape, weight: 0 }
  expect box.area(charted([".....", ".....", "....."]))
    == Rectangle { west: 10_000, south: 10_000, east: 40_000, north: 30_000 }
}

fn summed_up(proposals: [Proposal]) -> List<(Int, Int, Int)> {
  proposals.map(box => (box.corner.row, box.corner.column, box.weight))
}

test "ties go to the northernmost, and then the westernmost" {
  cell = Shape { width: 1, height: 1 }
  expect summed_up(propose([[0, 7, 7], [7, 0, 0]], [cell; 4]))
    == [(0, 1, 7), (0, 2, 7), (1, 0, 7), (0, 0, 0)]
}

test "a box may overlap an earlier one, whose cells it doesn't count" {
  shapes = [Shape { width: 1, height: 1 }, Shape { width: 3, height: 1 }]
  expect summed_up(propose([[0, 0, 2, 9, 3]], shapes)) == [(0, 3, 9), (0, 2, 5)]
}

// Adds up every box that could be drawn, cell by cell.
fn propose_slowly(weights: Grid, shapes: [Shape]) -> List<Proposal> {
  var covered = Set<(Int, Int)>(), proposals = List<Proposal>()
  for shape in shapes {
    var candidates = List<(Proposal, List<(Int, Int)>)>()
    for column in 0..=weights[0].size - shape.width {
      for row in 0..=weights.size - shape.height {
        cells = List.filled_by(shape.width * shape.height, i => {
          (row + i / shape.width, column + i % shape.width)
        })

        weight = cells.sum(cell => if covered.has(cell) { 0 } else { weights[cell.0][cell.1] })
        candidates.push((Proposal { corner: Cell { row, column }, shape, weight }, cells))
      }
    }

    (best, cells) = candidates.min_by(
      ((box, _)) => (-box.weight, box.corner.row, box.corner.column)
    ) else panic("the shape fits")
    covered.extend(cells)
    proposals.push(best)
  }

  proposals
}

type Few = Int where 1 <= it <= 7

// The weights are small, so that ties are common.
test "the boxes are the best of all that could be drawn" (rows: Few, columns: Few, seed: Int) {
  var dice = random.new(seed)
  weights = List.filled_by(rows, _ => List.filled_by(columns, _ => dice.below(3)))
  shapes = List.filled_by(4, _ => {
    Shape { width: dice.between(1, columns), height: dice.between(1, rows) }
  })

  expect propose(weights, shapes) == propose_slowly(weights, shapes)
}
