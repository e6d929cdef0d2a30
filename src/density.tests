import ./forecast { Forecast }
import ./samples { charted, on_one_machine, search_of, searched_whirlpool, whirlpool }
import ./tally { Tally }

test "the map shows every particle that's afloat or beached" (seed: Int, steps: u8) {
  forecast = Forecast { sea: whirlpool(), particles: 30, steps, seed }
  particles = on_one_machine(forecast, steps)
  patches = Density.of(forecast.sea, particles).rows.flat_map(row => row)
  counts = Tally.of(particles)
  expect patches.sum(patch => if patch.is_land { 0 } else { patch.particles }) == counts.afloat
  expect patches.sum(patch => if patch.is_land { patch.particles } else { 0 }) == counts.beached
  expect counts.total() == 30
}

test "a chart is scaled to the fullest cell of water, and shows a lone particle" {
  sea = charted([">>>#", "^.##"])
  cloud = [(20, 0), (10, 1), (1, 2), (99, 4)].flat_map(((particles, steps)) => {
    on_one_machine(Forecast { sea, particles, steps, seed: 1 }, steps)
  })

  expect Density.of(sea, cloud).chart()
    == "51.x\n9.##\n1-9 afloat, in ninths of the fullest cell's 20   x beached   # land\n"
}

test "the map holds all the weight that's afloat or beached" (seed: Int, steps: u8) {
  forecast = Forecast { sea: searched_whirlpool(), particles: 30, steps, seed }
  particles = on_one_machine(forecast, steps)
  patches = Density.of(forecast.sea, particles).rows.flat_map(row => row)
  odds = Chances.of(forecast, particles, [])
  expect patches.sum(patch => if patch.is_land { 0 } else { patch.weight }) == odds.afloat
  expect patches.sum(patch => if patch.is_land { patch.weight } else { 0 }) == odds.beached
}

test "a chart is shaded by weight, and a cell with none looks empty" {
  forecast = Forecast { sea: charted([">>>#", "^.##"]), particles: 1, steps: 0, seed: 1 }
  cloud = [(20, 0), (10, 1), (1, 2), (99, 4)].flat_map(((particles, steps)) => {
    on_one_machine(Forecast { ..forecast, particles, steps }, steps).map(drifter => {
      drifter.searched(search_of((0, 0, 100, 100), 75)).searched(search_of((100, 0, 400, 200), 100))
    })
  })

  expect Density.of(forecast.sea, cloud).chart(Chances.of(forecast, cloud, []))
    == "9..#\n5.##\n1-9 afloat, in ninths of the likeliest cell's 66.7%   x beached   # land\n"
}
