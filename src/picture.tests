import ./cluster { Faults }
import ./leader { Policy }
import ./particle { Search }
import ./samples { charted, whirlpool }

fn drawn(sea: Sea, nodes: Int, steps: Int) -> Text {
  search = Search { sea, particles: 40, steps, seed: 1 }
  outcome = cluster.run(search, Policy { nodes, threshold: 20 }, Faults {})
  svg(sea, Density.of(sea, outcome.cloud), outcome.history)
}

test "the cloud is drawn in its cell, with north up" {
  picture = drawn(charted(["...", "^.#"]), nodes: 1, steps: 1)
  expect picture.contains(`<rect x='0.0' y='0.0' width='300.0' height='300.0' fill='#8f0026'/>`)
  expect picture.contains(`<rect x='600.0' y='300.0' width='300.0' height='300.0' fill='#cfc9b4'/>`)
  expect picture.contains(`<circle cx="150.0" cy="450.0" r="4"`)
}

test "there's a border and a line for each node, even with no steps or nothing afloat" {
  sea = each(whirlpool(), charted([">#"]), charted(["."]))
  nodes = each(1, 11)
  picture = drawn(sea, nodes, steps: each(0, 6))
  expect picture.count("<polyline") == nodes
  expect picture.count(`fill="none" stroke="#223"`) == nodes
  expect not picture.lower_ascii().contains("nan") and not picture.contains("inf")
}
