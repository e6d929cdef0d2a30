// How far the loops over a grid have got, as they go from its north-west corner.
part of boxes

// Whether it's the best of the boxes that come before this one.
spec fn Proposal.leads(self, shape: Shape, by_column: [List<Int>], row: Int, column: Int) -> Bool {
  @shape == shape
    and 0 <= @corner.column < by_column.size
    and 0 <= @corner.row < by_column[@corner.column].size
    and @weight == by_column[@corner.column][@corner.row]
    and (@corner.row < row or (@corner.row == row and @corner.column <= column))
    and every left, totals in by_column {
      every top, total in totals {
        if top < row or (top == row and left < column) { @beats(total, top, left) }
      }
    }
}

// Whether the box's cells that come before this one have lost their weight, and no others have.
spec fn Proposal.is_covered_until(
  self,
  row: Int,
  column: Int,
  before: [List<Int>],
  after: [List<Int>],
) -> Bool {
  after.size == before.size and every top, cells in after {
    cells.size == before[top].size and every left, weight in cells {
      is_done = @covers(top, left) and (top < row or (top == row and left < column))
      weight == if is_done { 0 } else { before[top][left] }
    }
  }
}
