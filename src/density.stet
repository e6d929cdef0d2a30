// The map: how many particles lie in each cell of the grid, and what they weigh. Those on water are
// afloat, and those on land have beached.
import ./chances { Chances, percent }
import ./particle { Particle, full_weight }
import ./sea { Cell, Sea }

pub data Patch { cell: Cell, is_land: Bool, particles: Int = 0, weight: Int = 0 }

// The rows run from north to south, as the sea's do.
pub type Density { pub readonly rows: List<List<Patch>> }

pub fn Density.of(sea: Sea, particles: [Particle]) -> Density {
  // It has a patch for each cell, which counts and weighs just the particles that lie there.
  claim result.rows.size == sea.rows()
  claim every row, patches in result.rows {
    patches.size == sea.columns() and every column, patch in patches {
      patch.cell == Cell { row, column }
        and patch.is_land == (sea.ground_in(patch.cell) is :land)
        and patch.particles == particles.count(each => sea.covers(patch.cell, each.at))
        and patch.weight == particles.sum(each => weight_in(sea, patch.cell, each))
    }
  }

  var rows = List.filled_by(sea.rows(), row => List.filled_by(sea.columns(), column => {
    Patch { cell: Cell { row, column }, is_land: sea.currents[row][column] is none }
  }))

  for at, each in particles {
    invariant every row, patches in rows {
      every column, patch in patches {
        patch.particles == particles[..at].count(done => sea.covers(Cell { row, column }, done.at))
          and patch.weight
            == particles[..at].sum(done => weight_in(sea, Cell { row, column }, done))
      }
    }

    cell = sea.cell_at(each.at) else continue
    rows[cell.row][cell.column].particles += 1
    rows[cell.row][cell.column].weight += each.weight
  }

  Density { rows }
}

spec fn weight_in(sea: Sea, cell: Cell, drifter: Particle) -> Int {
  if sea.covers(cell, drifter.at) { Int(drifter.weight) } else { 0 }
}

pub fn Density.weights(self) -> List<List<Int>> { @rows.map(row => row.map(patch => patch.weight)) }

// The most weight in one cell of land, or in one of water.
pub fn Density.peak(self, on_land: Bool) -> Int {
  var peak = 0
  for row in @rows {
    for patch in row {
      if patch.is_land == on_land { peak = max(peak, patch.weight) }
    }
  }

  peak
}

// A character for each cell, and then a key. If there are no chances, nothing was searched, so
// every particle has its full weight and the key counts them.
pub fn Density.chart(self, odds: Chances? = none) -> Text {
  peak = @peak(on_land: false)
  var chart = ""
  for row in @rows {
    for patch in row { chart.add(patch.symbol(peak)) }
    chart.add("\n")
  }

  scale = match odds {
    some(known) => "likeliest cell's {percent(peak, known.left())}"
    none => "fullest cell's {peak / full_weight}"
  }

  chart + "1-9 afloat, in ninths of the {scale}   x beached   # land\n"
}

// How heavy it is beside the heaviest cell. It's rounded up, so that a lone particle shows.
pub fn Patch.ninths(self, peak: Int) -> Int { (@weight * 9).ceil_div(peak) }

fn Patch.symbol(self, peak: Int) -> Text {
  match (@is_land, @weight) {
    (true, 0) => "#"
    (true, _) => "x"
    (false, 0) => "."
    (false, _) => "{@ninths(peak)}"
  }
}
