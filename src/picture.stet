// The results as an SVG picture: the search map with the last territories, above the workloads.
import markup
import ./balance
import ./chances { Chances }
import ./density { Patch, Peak }
import ./geometry { Point, Rectangle }
import ./history { Entry }
import ./printout
import ./results { Measure, Results }
import ./sea { Sea }
import ./territories { NodeId, Territories }

const margin = 50.0
const width = 900.0
const tallest_map = 600.0
const chart_height = 170.0

// The key has two rows. Each entry is a sample, then a gap, and then its label.
const label_gap = 8
const swatch_width = 16
const swatch_height = 14
const outline_width = 28.0
const outline_height = 12.0
const first_baseline = 12
const second_row_top = 23.0
const second_baseline = 34

// Where each entry begins, which leaves room for the longest label before it. The first row has the
// two scales and the land. The second has the outlines, and the cell size under the shore's scale.
const water_key_left = 0
const shore_key_left = 400
const land_key_left = 820
const searched_key_left = 0.0
const proposed_key_left = 152.0

// From the emptiest ninth to the fullest.
const heat: List<Text> = [
  "#fff3b0", "#fee087", "#fec965", "#feab49", "#fd8d3c", "#fc5b2e", "#ed2e21", "#cc0a22", "#8f0026",
]

// The same for beaches.
const browns: List<Text> = [
  "#b08a5c", "#a07a4e", "#8f6b42", "#7e5b36", "#6d4c2b", "#5c3e21", "#4b3018", "#3a2310", "#291708",
]

const bare_land = "#cfc9b4"

const node_colors: List<Text> = [
  "#1f5fa8", "#0b8a6a", "#8a3fb0", "#a86400", "#c2256e", "#4a5560", "#0a97b8", "#64820f",
]

// How a box is drawn. A search's number goes in its top corner and a proposal's in its bottom one,
// so that both show when they're in the same place.
table Outline | meaning: Str   | color: Str | dashes: Str {
  searched    | "search made"  | "#5b2a9d"  | "6 4"
  proposed    | "box proposed" | "#00753a"  | "none"
}

// Cells are shaded by ninths of the heaviest of their kind.
data Scale { label: Str, colors: [Text], peak: Peak }

// Where the sea is drawn, at `scale` pixels to a centimeter.
data Frame { scale: F64, height: F64 }

fn Frame.x(self, cm: Int) -> F64 { F64(cm) * @scale }

fn Frame.y(self, cm: Int) -> F64 { @height - F64(cm) * @scale }

pub fn svg(results: Results) -> Text {
  Results { sea, entries, density, measure } = results
  area = sea.area()
  scale = min(width / F64(area.east), tallest_map / F64(area.north))
  frame = Frame { scale, height: F64(area.north) * scale }
  owned = history.territories_after(entries, area, entries[0].loads.size)
  water = Scale { label: "afloat", colors: heat, peak: density.peak(on_land: false) }
  shore = Scale { label: "beached", colors: browns, peak: density.peak(on_land: true) }
  side = frame.x(sea.cell_cm())
  squares = density.rows
    .flat_map(row => row)
    .filter_map(patch => square(patch, side, if patch.is_land { shore } else { water }))
  boxes = if measure is :weights(odds) { searches_and_proposals(sea, odds, frame) } else { [] }
  chart_top = frame.height + 85.0
  (full_width, full_height) =
    (px(width + 2.0 * margin), px(chart_top + chart_height + 2.0 * margin))
  page: Html = """
    <svg xmlns="http://www.w3.org/2000/svg" width="{full_width}" height="{full_height}" font-family="sans-serif" font-size="13" fill="#223">
    <rect width="{full_width}" height="{full_height}" fill="white"/>
    <g transform="translate({px(margin)} {px(margin)})">
    <text y="-16" font-size="18">{printout.summary(entries)}</text>
    <rect width="{px(frame.x(area.east))}" height="{px(frame.height)}" fill="#dcecf5"/>
    <g shape-rendering="crispEdges">{squares}</g>
    <g stroke="#6f9bb8" stroke-width="0.8" fill="#6f9bb8">{currents(sea, side)}</g>
    {borders(owned, frame)}
    {sighting(sea, frame)}{boxes}
    <g transform="translate(0 {px(frame.height + 14.0)})">{key(water, shore, sea.cell_m, measure)}</g>
    <g transform="translate(0 {px(chart_top)})">{workloads(entries)}</g>
    </g>
    </svg>

    """
  page.xml()
}

fn px(pixels: F64) -> Text { pixels.to_fixed(1) }

fn color_of(node: NodeId) -> Str { node_colors[node % node_colors.size] }

// Empty water is left to the background.
fn square(patch: Patch, side: F64, scale: Scale) -> Html? {
  color: Str = match (patch.is_land, patch.weight) {
    (true, 0) => bare_land
    (false, 0) => return none
    else => scale.colors[patch.ninths(scale.peak) - 1]
  }

  (x, y) = (px(F64(patch.cell.column) * side), px(F64(patch.cell.row) * side))
  shape: Html = "<rect x='{x}' y='{y}' width='{px(side)}' height='{px(side)}' fill='{color}'/>"
  shape
}

// Arrows with round heads, in cells that are about 25 pixels apart.
fn currents(sea: Sea, side: F64) -> List<Html> {
  spacing = (25.0 / side).ceil().to_int() else panic("a cell has some width")
  fastest = sea.currents
      .flat_map(row => row.filter_map(current => current.map(((x, y)) => max(x.abs(), y.abs()))))
      .max()
    else panic("the raft was seen on water")
  stretch = 20.0 / F64(max(fastest, 1))
  var arrows = List<Html>()
  for row in 0..sea.rows() by spacing {
    for column in 0..sea.columns() by spacing {
      (east, north) = sea.currents[row][column] else continue
      (x, y) = (px((F64(column) + 0.5) * side), px((F64(row) + 0.5) * side))
      (tail_x, tail_y) = (px(F64(-east) * stretch), px(F64(north) * stretch))
      arrows.push("<circle cx='{x}' cy='{y}' r='1.2'/><path d='M{x} {y} l{tail_x} {tail_y}'/>")
    }
  }

  arrows
}

fn borders(owned: Territories, frame: Frame) -> List<Html> {
  var shapes = List<Html>()
  for node, home in owned.rectangles {
    (x, y) = (frame.x(home.west), frame.y(home.north))
    (across, down) = (frame.x(home.east - home.west), frame.x(home.north - home.south))
    shapes.push("""
      <rect x="{px(x)}" y="{px(y)}" width="{px(across)}" height="{px(down)}" fill="none" stroke="#223"/>
      """)

    // A label wouldn't fit in a smaller one.
    if across < 24.0 or down < 20.0 { continue }

    // It goes at the edge of the area if it can, so as not to hide the middle of the cloud.
    left = if home.east == owned.area.east { x + across - 22.0 } else { x + 2.0 }
    top = if home.south == owned.area.south { y + down - 18.0 } else { y + 2.0 }
    shapes.push("""
      <rect x="{px(left)}" y="{px(top)}" width="20" height="16" rx="3" fill="{color_of(node)}"/>
      <text x="{px(left + 10.0)}" y="{px(top + 12.0)}" text-anchor="middle" font-size="11" fill="white">{node}</text>
      """)
  }

  shapes
}

fn sighting(sea: Sea, frame: Frame) -> Html {
  Point { x, y } = sea.last_seen.center()
  (cx, cy) = (px(frame.x(x)), px(frame.y(y)))
  """
    <circle cx="{cx}" cy="{cy}" r="4" fill="#cc0a22"/>
    <text x="{px(frame.x(x) + 8.0)}" y="{px(frame.y(y) - 6.0)}">last seen</text>
    """
}

fn searches_and_proposals(sea: Sea, odds: Chances, frame: Frame) -> List<Html> {
  var made = List<(Int, Rectangle)>(), proposed = List<(Int, Rectangle)>()
  for index, search in sea.searches {
    if odds.attempts[index] is none { continue }
    made.push((index + 1, search.area().overlap(sea.area()) else continue))
  }

  for index, box in odds.proposals { proposed.push((index + 1, box.area(sea))) }
  Outline.searched.numbered(made, frame) + Outline.proposed.numbered(proposed, frame)
}

// Boxes with the same corner share a label, so that no number hides another.
fn Outline.numbered(self, boxes: [(Int, Rectangle)], frame: Frame) -> List<Html> {
  var shapes = List<Html>(), labels = Map<(Text, Text), List<Text>>()
  for (number, box) in boxes {
    (x, y) = (frame.x(box.west), frame.y(box.north))
    (across, down) = (frame.x(box.east - box.west), frame.x(box.north - box.south))
    shapes.push(@rectangle(x, y, across, down))
    baseline = match self {
      :searched => y + 14.0
      :proposed => y + down - 4.0
    }

    labels.get_or_insert((px(x + 4.0), px(baseline)), []).push("{number}")
  }

  for (x, y), numbers in labels {
    shapes.push("""
      <text x="{x}" y="{y}" fill="{@color}" font-weight="bold" stroke="white" stroke-width="3" paint-order="stroke">{numbers.join(", ")}</text>
      """)
  }

  shapes
}

fn Outline.rectangle(self, x: F64, y: F64, across: F64, down: F64) -> Html {
  """
    <rect x="{px(x)}" y="{px(y)}" width="{px(across)}" height="{px(down)}" fill="none" stroke="{@color}" stroke-width="2" stroke-dasharray="{@dashes}"/>
    """
}

// Its entry in the key's second row.
fn Outline.sample(self, left: F64) -> Html {
  outline = @rectangle(left, second_row_top, outline_width, outline_height)
  label_left = px(left + outline_width + F64(label_gap))
  "{outline}<text x='{label_left}' y='{second_baseline}'>{@meaning}</text>"
}

// Its entry in the key's first row.
fn Scale.sample(self, left: Int, measure: Measure) -> Html {
  var swatches = List<Html>()
  for index, color in @colors {
    x = left + index * swatch_width
    swatches.push("<rect x='{x}' width='{swatch_width}' height='{swatch_height}' fill='{color}'/>")
  }

  label_left = left + @colors.size * swatch_width + label_gap
  most = measure.figure(@peak)
  "{swatches}<text x='{label_left}' y='{first_baseline}'>{@label}, up to {most} a cell</text>"
}

fn key(water: Scale, shore: Scale, cell_m: Int, measure: Measure) -> Html {
  var outlines = List<Html>()
  if measure is :weights(_) {
    outlines.push(Outline.searched.sample(searched_key_left))
    outlines.push(Outline.proposed.sample(proposed_key_left))
  }

  land_label_left = land_key_left + swatch_width + label_gap
  """
    {water.sample(water_key_left, measure)}
    {shore.sample(shore_key_left, measure)}
    <rect x="{land_key_left}" width="{swatch_width}" height="{swatch_height}" fill="{bare_land}"/><text x="{land_label_left}" y="{first_baseline}">land</text>
    {outlines}<text x="{shore_key_left}" y="{second_baseline}">cells of {cell_m} m</text>
    """
}

// A line for each node's load, which jumps at each recut. The release's own loads are left out if
// it was recut at once, since they would dwarf the rest.
fn workloads(entries: [Entry]) -> Html {
  var readings = List<(Int, List<Int>)>(), marks = List<Html>()
  last_step = entries.size - 1
  step_width = width / F64(max(last_step, 1))
  for step, entry in entries {
    if step > 0 or entry.recut is none { readings.push((step, entry.loads)) }
    recut = entry.recut else continue
    readings.push((step, recut.loads))
    marks.push("<path d='M{px(F64(step) * step_width)} {px(chart_height)} v7' stroke='#cc0a22'/>")
  }

  top = max(readings.map(((_, loads)) => balance.busiest(loads)).max() else 0, 1)
  var lines = List<Html>()
  for node in 0..entries[0].loads.size {
    points = readings.map(((step, loads)) => {
      "{px(F64(step) * step_width)},{px(chart_height * (1.0 - F64(loads[node]) / F64(top)))}"
    })

    lines.push("<polyline points='{points.join(" ")}' fill='none' stroke='{color_of(node)}'/>")
  }

  bottom = px(chart_height + 22.0)
  """
    <text y="-14" font-size="15">Particles afloat on each node, with a red mark for each recut</text>
    <path d="M0 0 V{px(chart_height)} H{px(width)}" fill="none" stroke="#889"/>
    {lines}{marks}
    <text x="-5" y="5" text-anchor="end" font-size="11">{top}</text>
    <text x="-5" y="{px(chart_height)}" text-anchor="end" font-size="11">0</text>
    <text y="{bottom}">release</text>
    <text x="{px(width)}" y="{bottom}" text-anchor="end">step {last_step}</text>
    """
}
