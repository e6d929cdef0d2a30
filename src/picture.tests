import ./boxes { Shape }
import ./chances { percent }
import ./cluster { Faults }
import ./forecast { Forecast }
import ./particle { Particle }
import ./policy { Policy }
import ./samples { charted, on_one_machine, search_of, whirlpool }
import ./sea { Detection, Search, Sighting }

const dashed = `fill="none" stroke="#5b2a9d" stroke-width="2" stroke-dasharray="6 4"/>`
const solid = `fill="none" stroke="#00753a" stroke-width="2" stroke-dasharray="none"/>`
const halo = `font-weight="bold" stroke="white" stroke-width="3" paint-order="stroke"`

// The picture of a run. A cloud that's given is drawn in place of the run's own.
fn drawn(
  sea: Sea,
  shapes: [Shape] = [],
  particles: Int = 4,
  nodes: Int = 1,
  steps: Int = 1,
  cloud: List<Particle>? = none,
) -> Text {
  forecast = Forecast { sea, particles, steps, seed: 1 }
  outcome = cluster.run(forecast, Policy { nodes, threshold: 20 }, Faults {})
  svg(Results.of(forecast, cloud else outcome.cloud, outcome.history, shapes))
}

// The cloud ends in the north-west cell, and a cell is 300 pixels wide.
fn bay(searches: [Search] = []) -> Sea { Sea { ..charted(["...", "^.#"]), searches } }

// Three beaches, each with the water south of it, and three more cells of water beside those. A
// search after the last step makes the picture give weights, and isn't drawn.
fn beaches(is_weighed: Bool) -> Sea {
  var sea = charted(["###...", "^^^..."])
  if is_weighed {
    sea.searches.push(search_of((0, 0, 1, 1), detection: 1, hour: 1))
  }

  sea
}

// So many particles that have drifted a step from the middle of a cell in the southern row.
fn drifted_from(sea: Sea, column: Int, particles: Int) -> List<Particle> {
  if particles == 0 { return [] }
  last_seen = Sighting { east_m: 50 + 100 * column, north_m: 50, radius_m: 0 }
  on_one_machine(Forecast { sea: Sea { ..sea, last_seen }, particles, steps: 1, seed: 1 }, steps: 1)
}

// The color of a cell that's 150 pixels wide, or none if it's left to the background.
fn fill_of(picture: Str, row: Int, column: Int) -> Text? {
  start = "<rect x='{150 * column}.0' y='{150 * row}.0' width='150.0' height='150.0' fill='"
  (try picture.cut_text(start).1).first_bytes(7)
}

// The colors of the key's swatches that lead up to a label, and the rest of that label.
fn scale_in(picture: Str, label: Str) -> (List<Text>, Text) {
  (before, some(after)) =
    picture.cut_text(">{label}, up to ") else panic("the key has no such scale")
  swatches = before.split_text("</text>").last() else panic("a split has a last part")
  colors = swatches.split_text("width='16' height='14' fill='").map(rest => "{rest.first_bytes(7)}")
  (colors[1..], after.cut('<').0)
}

fn red_green_blue(color: Str) -> (Int, Int, Int) {
  bits = Int(color.trim_prefix("#").parse_digits(16) else panic("a color is in hex"))
  (bits >> 16, (bits >> 8) % 256, bits % 256)
}

// From 0 for black to 255 for white.
fn brightness(color: Str) -> Int {
  (red, green, blue) = red_green_blue(color)
  (299 * red + 587 * green + 114 * blue) / 1000
}

test "the cloud is drawn in its cell, with north up" {
  picture = drawn(bay(), particles: 40)
  expect picture.contains(`<rect x='0.0' y='0.0' width='300.0' height='300.0' fill='#8f0026'/>`)
  expect picture.contains(`<rect x='600.0' y='300.0' width='300.0' height='300.0' fill='#cfc9b4'/>`)
  expect picture.contains(`<circle cx="150.0" cy="450.0" r="4"`)
  expect picture.contains("afloat, up to 40 a cell") and picture.contains("cells of 100 m")
  expect not picture.contains("proposed")
}

test "there's a border and a line for each node, even with no steps or nothing afloat" {
  sea = each(whirlpool(), charted([">#"]), charted(["."]))
  nodes = each(1, 11)
  picture = drawn(sea, particles: 40, nodes: nodes, steps: each(0, 6))
  expect picture.count("<polyline") == nodes
  expect picture.count(`fill="none" stroke="#223"`) == nodes
  expect not picture.lower_ascii().contains("nan") and not picture.contains("inf")
}

test "searches and boxes are outlined and numbered, in two styles that the key explains" {
  picture =
    drawn(bay([search_of((100, 50, 250, 100), detection: 50)]), [Shape { width: 2, height: 1 }])
  expect picture.contains(`<rect x="300.0" y="300.0" width="450.0" height="150.0" ` + dashed)
  expect picture.contains(`<text x="304.0" y="314.0" fill="#5b2a9d" ` + halo + ">1</text>")
  expect picture.contains(`<rect x="0.0" y="0.0" width="600.0" height="300.0" ` + solid)
  expect picture.contains(`<text x="4.0" y="296.0" fill="#00753a" ` + halo + ">1</text>")
  expect picture.contains(dashed + "<text x='36.0' y='34'>search made</text>")
  expect picture.contains(solid + "<text x='188.0' y='34'>box proposed</text>")
  expect picture.contains("afloat, up to 100.0% a cell")
}

test "only searches made on the grid are drawn, up to its edge, and they keep their numbers" {
  wide = search_of((200, 100, 9000, 9000), detection: 50)
  beyond = search_of((300, 0, 400, 100), detection: 50)
  picture = drawn(bay([Search { ..wide, hour: 1 }, wide, beyond, wide]))
  expect picture.count(`<rect x="600.0" y="0.0" width="300.0" height="300.0" ` + dashed) == 2
  expect picture.count(dashed) == 3  // One is in the key.
  expect picture.count(halo) == 1 and picture.contains(halo + ">2, 4</text>")
}

test "with no weight left, the cloud's cell is empty and no box is drawn" {
  picture =
    drawn(bay([search_of((0, 0, 100, 100), detection: 100)]), [Shape { width: 1, height: 1 }])
  expect not picture.contains(`<rect x='0.0' y='0.0'`)
  expect picture.count(solid) == 1 and picture.contains("afloat, up to 0.0% a cell")
}

test "a crowded beach is drawn unlike a beach with one particle, and the key gives both scales" {
  (is_weighed, afloat, beached) = each((false, "40", "705"), (true, "5.4%", "94.5%"))
  sea = beaches(is_weighed)
  cloud = drifted_from(sea, 0, 705) + drifted_from(sea, 1, 1) + drifted_from(sea, 3, 40)
  picture = drawn(sea, cloud: cloud)
  expect Set.of([0, 1, 2].filter_map(column => fill_of(picture, 0, column))).size == 3
  expect picture.contains(">afloat, up to {afloat} a cell<")
  expect picture.contains(">beached, up to {beached} a cell<")
  expect picture.contains(">cells of 100 m<")
}

test "any cell's share can be read from the key's scale for its own ground" (
  counts: [u8; 6],
  detection: Detection,
  is_weighed: Bool,
) {
  sea = beaches(is_weighed)
  var cloud = List<Particle>(), weights = List<Int>()
  for column, count in counts {
    var group = drifted_from(sea, column, count)
    if is_weighed and column % 2 == 0 {
      group = group.map(drifter => drifter.searched(search_of((0, 0, 600, 200), detection)))
    }

    weights.push(group.sum(drifter => Int(drifter.weight)))
    cloud.append(group)
  }

  picture = drawn(sea, cloud: cloud)
  for (label, row, first, empty) in [("beached", 0, 0, some("#cfc9b4")), ("afloat", 1, 3, none)] {
    (colors, top) = scale_in(picture, label)
    heaviest = weights[first..first + 3].max() else panic("there are three")
    share = if is_weighed { percent(heaviest, weights.sum()) } else { "{heaviest / 1_000_000}" }
    expect Set.of(colors).size == 9 and top == "{share} a cell"
    for column in first..first + 3 {
      var ninths = 0
      while ninths * heaviest < 9 * weights[column] { ninths += 1 }
      expect fill_of(picture, row, column) == if ninths == 0 { empty } else { colors[ninths - 1] }
    }
  }
}

test "beaches go from light brown to dark, and even the lightest is far darker than bare land" {
  (is_weighed, nothing) = each((false, "0 a cell"), (true, "0.0% a cell"))
  picture = drawn(beaches(is_weighed), cloud: some([]))
  (shades, top) = scale_in(picture, "beached")
  expect top == nothing
  expect fill_of(picture, 0, 0) is some(bare) and brightness(shades[0]) <= brightness(bare) - 50
  for i in 1..9 {
    expect brightness(shades[i]) <= brightness(shades[i - 1]) - 10
  }

  for (red, green, blue) in shades.map(color => red_green_blue(color)) { expect red > green > blue }
}
