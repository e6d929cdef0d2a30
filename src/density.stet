// The search map: how many particles lie in each cell of the grid. Those on water are afloat, and
// those on land have beached.
import ./particle { Particle }
import ./sea { Cell, Sea }

pub data Patch { cell: Cell, is_land: Bool, particles: Int }

// The rows run from north to south, as the sea's do.
pub type Density { pub readonly rows: List<List<Patch>> }

pub fn Density.of(sea: Sea, particles: [Particle]) -> Density {
  // It has a patch for each cell, which counts just the particles that lie there.
  claim result.rows.size == sea.rows()
  claim every row, patches in result.rows {
    patches.size == sea.columns() and every column, patch in patches {
      patch.cell == Cell { row, column }
        and patch.is_land == (sea.ground_in(patch.cell) is :land)
        and patch.particles == particles.count(each => sea.covers(patch.cell, each.at))
    }
  }

  var rows = List.filled_by(sea.rows(), row => List.filled_by(sea.columns(), column => {
    Patch { cell: Cell { row, column }, is_land: sea.currents[row][column] is none, particles: 0 }
  }))

  for each in particles {
    if sea.cell_at(each.at) is some(cell) { rows[cell.row][cell.column].particles += 1 }
  }

  Density { rows }
}

// The most particles that are afloat in one cell.
pub fn Density.peak(self) -> Int {
  var peak = 0
  for row in @rows {
    for patch in row {
      if not patch.is_land { peak = max(peak, patch.particles) }
    }
  }

  peak
}

// A character for each cell, and then a key.
pub fn Density.chart(self) -> Text {
  peak = @peak()
  var chart = ""
  for row in @rows {
    for patch in row { chart.add(patch.symbol(peak)) }
    chart.add("\n")
  }

  chart + "1-9 afloat, in ninths of the fullest cell's {peak}   x beached   # land\n"
}

// How full it is beside the fullest cell. It's rounded up, so that a lone particle shows.
pub fn Patch.ninths(self, peak: Int) -> Int { (@particles * 9).ceil_div(peak) }

fn Patch.symbol(self, peak: Int) -> Text {
  match (@is_land, @particles) {
    (true, 0) => "#"
    (true, _) => "x"
    (false, 0) => "."
    (false, _) => "{@ninths(peak)}"
  }
}
