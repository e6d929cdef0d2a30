// Small seas for tests, and what one machine would make of them.
import ./forecast { Forecast }
import ./particle { Particle, release }
import ./sea { Sea, Search, Sighting, Velocity }

// A calm sea drawn as a chart, with cells of 100 m and steps of 100 s. An arrow is a current of a
// cell a step, a dot is still water and # is land. The raft was seen in the middle of the
// south-west cell.
pub fn charted(chart: [Str]) -> Sea {
  Sea {
    cell_m: 100,
    step_s: 100,
    turbulence: 0,
    last_seen: Sighting { east_m: 50, north_m: 50, radius_m: 0 },
    currents: chart.map(row => row.bytes.map(symbol => current_for(symbol))),
  }
}

table current_for(symbol: u8) -> Velocity? {
  '>'  => (100, 0)
  '<'  => (-100, 0)
  '^'  => (0, 100)
  'v'  => (0, -100)
  '#'  => none
  else => (0, 0)
}

// The same, but with one current in all of the water.
pub fn flowing(chart: [Str], current: Velocity) -> Sea {
  sea = charted(chart)
  Sea { ..sea, currents: sea.currents.map(row => row.map(cell => cell.map(_ => current))) }
}

// Cells of a kilometer and steps of an hour, with the raft seen at just this spot.
pub fn offshore(chart: [Str], current: Velocity, east_m: Int, north_m: Int) -> Sea {
  last_seen = Sighting { east_m, north_m, radius_m: 0 }
  Sea { ..flowing(chart, current), cell_m: 1000, step_s: 3600, last_seen }
}

// A raft goes north a cell and east two, and beaches in step 4.
pub fn creek() -> Sea { charted([">>>#", "^..#"]) }

pub fn searched_creek() -> Sea {
  Sea { ..creek(), searches: [search_of((0, 0, 100, 100), detection: 80)] }
}

// Two rows of kilometer cells that flow east, the northern one faster.
pub fn channel(columns: Size = 10, east_m: Int = 1500) -> Sea {
  Sea {
    cell_m: 1000,
    step_s: 1000,
    turbulence: 10,
    last_seen: Sighting { east_m, north_m: 1000, radius_m: 900 },
    currents: [25, 15].map(speed => List.filled(columns, some((speed, 0)))),
  }
}

// A cloud circles an island, and sheds particles onto land and over the edge as it goes.
pub fn whirlpool() -> Sea {
  Sea {
    ..charted([
      "#vvvvv<<#",
      "#vv<<<<<.",
      "#vv<<<^<.",
      ".vv.#.^^.",
      ".>v>>>^^.",
      ".>>>>>^^.",
      ".>>^^^^^#",
    ]),
    step_s: 60,
    turbulence: 130,
    last_seen: Sighting { east_m: 250, north_m: 200, radius_m: 80 },
    winds: [sea.Wind { from_hour: 0, toward: (300, -100) }],
  }
}

// A search of the box with these west, south, east and north edges, in meters.
pub fn search_of(edges: (Int, Int, Int, Int), detection: Int, hour: Int = 0) -> Search {
  (west_m, south_m, east_m, north_m) = edges
  Search { hour, west_m, south_m, east_m, north_m, detection }
}

// The whirlpool with steps of half an hour, and its paths much the same. Its searches are out of
// order, overlap, reach past the grid, come several to a step, and come too late.
pub fn searched_whirlpool() -> Sea {
  Sea {
    ..whirlpool(),
    cell_m: 3000,
    step_s: 1800,
    last_seen: Sighting { east_m: 7500, north_m: 6000, radius_m: 2400 },
    searches: [
      search_of((0, 0, 90_000, 90_000), detection: 33, hour: 7),
      search_of((0, 0, 7500, 21_000), detection: 80, hour: 0),
      search_of((9000, 0, 27_000, 12_000), detection: 45, hour: 2),
      search_of((12_000, 6000, 18_000, 12_000), detection: 100, hour: 2),
      search_of((0, 0, 90_000, 90_000), detection: 100, hour: 8),
      search_of((0, 0, 16_000, 30_000), detection: 7, hour: 4),
    ],
  }
}

// Where each particle is after so many steps, when they're followed one at a time.
pub fn on_one_machine(forecast: Forecast, steps: Int) -> List<Particle> {
  List.filled_by(forecast.particles, id => {
    var drifter = release(forecast, id)
    for step in 0..=steps {
      if step > 0 { drifter = drifter.drifted(forecast) }
      for search in forecast.sea.searches_in(step) { drifter = drifter.searched(search) }
    }

    drifter
  })
}
