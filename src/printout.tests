import ./forecast { Forecast }
import ./samples { charted, on_one_machine, search_of }

test "a chart is scaled to the fullest cell of water, and shows a lone particle" {
  sea = charted([">>>#", "^.##"])
  cloud = [(20, 0), (10, 1), (1, 2), (99, 4)].flat_map(((particles, steps)) => {
    on_one_machine(Forecast { sea, particles, steps, seed: 1 }, steps)
  })

  expect chart(Density.of(sea, cloud), :counts)
    == "51.x\n9.##\n1-9 afloat, in ninths of the fullest cell's 20   x beached   # land\n"
}

test "a chart is shaded by weight, and a cell with none looks empty" {
  forecast = Forecast { sea: charted([">>>#", "^.##"]), particles: 1, steps: 0, seed: 1 }
  cloud = [(20, 0), (10, 1), (1, 2), (99, 4)].flat_map(((particles, steps)) => {
    on_one_machine(Forecast { ..forecast, particles, steps }, steps).map(drifter => {
      drifter.searched(search_of((0, 0, 100, 100), 75)).searched(search_of((100, 0, 400, 200), 100))
    })
  })

  expect chart(Density.of(forecast.sea, cloud), :weights(Chances.of(forecast, cloud, [])))
    == "9..#\n5.##\n1-9 afloat, in ninths of the likeliest cell's 66.7%   x beached   # land\n"
}
