import ./chances { Chances }
import ./forecast { Forecast }
import ./samples { on_one_machine, searched_whirlpool, whirlpool }
import ./tally { Tally }

test "the map shows every particle that's afloat or beached" (seed: Int, steps: u8) {
  forecast = Forecast { sea: whirlpool(), particles: 30, steps, seed }
  particles = on_one_machine(forecast, steps)
  patches = Density.of(forecast.sea, particles).rows.flat_map(row => row)
  counts = Tally.of(particles)
  expect patches.sum(patch => if patch.is_land { 0 } else { patch.particles }) == counts.afloat
  expect patches.sum(patch => if patch.is_land { patch.particles } else { 0 }) == counts.beached
  expect counts.total() == 30
}

test "the map holds all the weight that's afloat or beached" (seed: Int, steps: u8) {
  forecast = Forecast { sea: searched_whirlpool(), particles: 30, steps, seed }
  particles = on_one_machine(forecast, steps)
  patches = Density.of(forecast.sea, particles).rows.flat_map(row => row)
  odds = Chances.of(forecast, particles, [])
  expect patches.sum(patch => if patch.is_land { 0 } else { patch.weight }) == odds.afloat
  expect patches.sum(patch => if patch.is_land { patch.weight } else { 0 }) == odds.beached
}
