// Divides the search area into a rectangle for each node, by recursive bisection.
import ./geometry { Axis, Point, Rectangle }
import ./particle { Count }

// Nodes are numbered from 0.
pub type NodeId = Size

// Every node has a copy of these, so the list is shared to keep a large simulation's memory down.
pub type Territories {
  pub readonly area: Rectangle,
  pub readonly rectangles: Frozen<List<Rectangle>>,
}
  claim tile(@rectangles, @area)

// Each point of the area is in exactly one of the rectangles, and no other point is in any.
pub spec fn tile(rectangles: [Rectangle], area: Rectangle) -> Bool {
  every point: Point {
    rectangles.count(each => each.has(point)) == Int(area.has(point))
  }
}

// Gives each node an even share of the points, as far as ties allow, or of the area if there are
// none. The order of the points doesn't matter.
pub fn Territories.cut(area: Rectangle, nodes: Count, take points: List<Point>) -> Territories {
  require points.all(point => area.has(point))
  claim result.area == area and result.rectangles.size == nodes

  Territories { area, rectangles: Frozen.of(bisect(area, nodes, edit points)) }
}

pub fn Territories.owner(self, point: Point) -> NodeId {
  @rectangles.find_where(each => each.has(point)) else panic("the point is in the area")
}

// How many of the points each node would hold.
pub fn Territories.loads(self, points: [Point]) -> List<Int> {
  @rectangles.map(each => points.count(point => each.has(point)))
}

fn bisect(area: Rectangle, nodes: Count, edit points: [Point]) -> List<Rectangle> {
  claim result.size == nodes and tile(result, area)

  if nodes == 1 { return [area] }

  low_nodes = nodes / 2
  axis = longer_axis(bounds(points) else area)
  points.sort_by_int(point => point.along(axis))
  at = dividing_line(area, axis, points, low_nodes, nodes)
  (low, high) = area.split(axis, at)
  low_points = points.partition_point(point => point.along(axis) < at)
  bisect(low, low_nodes, edit points[..low_points])
    + bisect(high, nodes - low_nodes, edit points[low_points..])
}

// Where to cut so that `part` in every `whole` of the sorted points come before the line. It runs
// midway between two of them, which leaves both some room to drift.
fn dividing_line(area: Rectangle, axis: Axis, points: [Point], part: Count, whole: Count) -> Int {
  (start, end) = area.span(axis)
  if points.is_empty() { return start + (end - start) / whole * part }

  before = points.size * part / whole
  last_low = if before == 0 { start } else { points[before - 1].along(axis) }
  (last_low + points[before].along(axis)).ceil_div(2)
}

// Cutting across the longer side keeps borders short, so that few particles cross them.
fn longer_axis(box: Rectangle) -> Axis {
  if box.east - box.west >= box.north - box.south { :x } else { :y }
}

fn bounds(points: [Point]) -> Rectangle? {
  first = try points.first()
  var box = Rectangle { west: first.x, south: first.y, east: first.x + 1, north: first.y + 1 }
  for point in points {
    box = Rectangle {
      west: min(box.west, point.x),
      south: min(box.south, point.y),
      east: max(box.east, point.x + 1),
      north: max(box.north, point.y + 1),
    }
  }

  box
}
