import ./particle { Search }
import ./samples { charted, on_one_machine, whirlpool }
import ./tally { Tally }

test "the map shows every particle that's afloat or beached" (seed: Int, steps: u8) {
  search = Search { sea: whirlpool(), particles: 30, steps, seed }
  particles = on_one_machine(search, steps)
  patches = Density.of(search.sea, particles).rows.flat_map(row => row)
  counts = Tally.of(particles)
  expect patches.sum(patch => if patch.is_land { 0 } else { patch.particles }) == counts.afloat
  expect patches.sum(patch => if patch.is_land { patch.particles } else { 0 }) == counts.beached
  expect counts.total() == 30
}

test "a chart is scaled to the fullest cell of water, and shows a lone particle" {
  sea = charted([">>>#", "^.##"])
  cloud = [(20, 0), (10, 1), (1, 2), (99, 4)].flat_map(((particles, steps)) => {
    on_one_machine(Search { sea, particles, steps, seed: 1 }, steps)
  })

  expect Density.of(sea, cloud).chart()
    == "51.x\n9.##\n1-9 afloat, in ninths of the fullest cell's 20   x beached   # land\n"
}
