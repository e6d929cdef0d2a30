// The map: how many particles lie in each cell of the grid, and what they weigh. Those on water are
// afloat, and those on land have beached.
import ./particle { Particle }
import ./sea { Cell, Sea }

pub data Patch { cell: Cell, is_land: Bool, particles: Int = 0, weight: Int = 0 }

// What the heaviest cell holds.
pub data Peak { particles: Int = 0, weight: Int = 0 }

// The rows run from north to south, as the sea's do.
pub type Density { pub readonly rows: List<List<Patch>> }

pub fn Density.of(sea: Sea, particles: [Particle]) -> Density {
  // It has a patch for each cell, which counts and weighs just the particles that lie there.
  claim result.rows.size == sea.rows()
  claim every row, patches in result.rows {
    patches.size == sea.columns() and every column, patch in patches {
      patch.cell == Cell { row, column }
        and patch.is_land == (sea.ground_in(patch.cell) is :land)
        and patch.particles == particles.count(each => sea.covers(patch.cell, each.at))
        and patch.weight == particles.sum(each => weight_in(sea, patch.cell, each))
    }
  }

  var rows = List.filled_by(sea.rows(), row => List.filled_by(sea.columns(), column => {
    Patch { cell: Cell { row, column }, is_land: sea.currents[row][column] is none }
  }))

  for at, each in particles {
    invariant every row, patches in rows {
      every column, patch in patches {
        patch.particles == particles[..at].count(done => sea.covers(Cell { row, column }, done.at))
          and patch.weight
            == particles[..at].sum(done => weight_in(sea, Cell { row, column }, done))
      }
    }

    cell = sea.cell_at(each.at) else continue
    rows[cell.row][cell.column].particles += 1
    rows[cell.row][cell.column].weight += each.weight
  }

  Density { rows }
}

spec fn weight_in(sea: Sea, cell: Cell, drifter: Particle) -> Int {
  if sea.covers(cell, drifter.at) { Int(drifter.weight) } else { 0 }
}

pub fn Density.weights(self) -> List<List<Int>> { @rows.map(row => row.map(patch => patch.weight)) }

// Among the cells of land, or among those of water.
pub fn Density.peak(self, on_land: Bool) -> Peak {
  var peak = Peak {}
  for row in @rows {
    for patch in row {
      if patch.is_land == on_land and patch.weight > peak.weight {
        peak = Peak { particles: patch.particles, weight: patch.weight }
      }
    }
  }

  peak
}

// How heavy it is beside the heaviest cell. It's rounded up, so that a lone particle shows.
pub fn Patch.ninths(self, peak: Peak) -> Int { (@weight * 9).ceil_div(peak.weight) }
