// Divides the search area into a rectangle for each node, by recursive bisection.
part proofs/territories

import ./geometry { Axis, Point, Rectangle }
import ./particle { Count }

// Nodes are numbered from 0.
pub type NodeId = Size

// Every node has a copy of these, so the list is shared to keep a large simulation's memory down.
pub type Territories {
  pub readonly area: Rectangle,
  pub readonly rectangles: Frozen<List<Rectangle>>,
}
  claim tile(@rectangles, @area)

// Each point of the area is in exactly one of the rectangles, and no other point is in any.
pub spec fn tile(rectangles: [Rectangle], area: Rectangle) -> Bool {
  every point: Point {
    rectangles.count(each => each.has(point)) == Int(area.has(point))
  }
}

// Gives each node an even share of the points, as far as ties allow, or of the area if there are
// none. The order of the points doesn't matter.
pub fn Territories.cut(area: Rectangle, nodes: Count, take points: List<Point>) -> Territories {
  require points.all(point => area.has(point))
  claim result.area == area and result.rectangles.size == nodes
  claim result.rectangles == bisection(area, nodes, points)

  Territories { area, rectangles: Frozen.of(bisect(area, nodes, edit points)) }
}

// The same cut, worked out from nothing but the points' coordinates in order.
pub spec fn bisection(area: Rectangle, nodes: Int, points: [Point]) -> [Rectangle] {
  opaque

  decreases nodes
  claim result.size == max(nodes, 1) and tile(result, area)

  if nodes <= 1 { return [area] }

  axis = if extent(area, points, :x) >= extent(area, points, :y) { Axis.x } else { Axis.y }
  (start, end) = area.span(axis)
  at = max(start, min(line_among(coordinates(points, axis), start, end, nodes), end))
  (low, high) = if start <= end { area.split(axis, at) } else { (area, area) }
  bisection(low, nodes / 2, points.filter(point => point.along(axis) < at))
    + bisection(high, nodes - nodes / 2, points.filter(point => point.along(axis) >= at))
}

spec fn coordinates(points: [Point], axis: Axis) -> [Int] {
  opaque

  claim result.size == points.size

  in_order(points.map(point => point.along(axis)))
}

// `sorted` won't do, since a proof's lists have no limit on their size.
spec fn in_order(places: [Int]) -> [Int] {
  opaque

  claim is_permutation(result, places) and result.size == places.size
  claim every i in 0..result.size {
    every j in i..result.size { result[i] <= result[j] }
  }

  last = places.last() else return []
  others = in_order(places[..places.size - 1])
  at = others.find_where(place => place > last) else others.size
  others[..at] + [last] + others[at..]
}

spec fn extent(area: Rectangle, points: [Point], axis: Axis) -> Int {
  if points.size == 0 { return area.span(axis).1 - area.span(axis).0 }
  coordinates(points, axis)[points.size - 1] + 1 - coordinates(points, axis)[0]
}

spec fn line_among(places: [Int], start: Int, end: Int, nodes: Int) -> Int {
  require nodes >= 2

  if places.size == 0 { return start + (end - start) / nodes * (nodes / 2) }
  before = places.size * (nodes / 2) / nodes
  ((if before == 0 { start } else { places[before - 1] }) + places[before]).ceil_div(2)
}

pub fn Territories.owner(self, point: Point) -> NodeId {
  @rectangles.find_where(each => each.has(point)) else panic("the point is in the area")
}

// How many of the points each node would hold.
pub fn Territories.loads(self, points: [Point]) -> List<Int> {
  @rectangles.map(each => points.count(point => each.has(point)))
}

fn bisect(area: Rectangle, nodes: Count, edit points: [Point]) -> List<Rectangle> {
  claim result.size == nodes and tile(result, area)
  claim result == bisection(area, nodes, old points)

  if nodes == 1 { return [area] }

  low_nodes = nodes / 2
  axis = longer_axis(bounds(points) else area)
  proof if points.size > 0 {
    has_ends(points, :x)
    has_ends(points, :y)
  }

  prove (axis == :x) == (extent(area, points, :x) >= extent(area, points, :y))
  points.sort_by_int(point => point.along(axis))
  proof are_in_order(points, old points, axis)
  at = dividing_line(area, axis, points, low_nodes, nodes)
  prove at == line_among(coordinates(old points, axis), area.span(axis).0, area.span(axis).1, nodes)
  (low, high) = area.split(axis, at)
  low_points = points.partition_point(point => point.along(axis) < at)
  proof {
    are_divided(points, old points, axis, at, low_points)
    order_is_ignored(
      low,
      low_nodes,
      points[..low_points],
      (old points).filter(point => point.along(axis) < at),
    )
    order_is_ignored(
      high,
      nodes - low_nodes,
      points[low_points..],
      (old points).filter(point => point.along(axis) >= at),
    )
    unfold bisection(area, nodes, old points)
  }

  bisect(low, low_nodes, edit points[..low_points])
    + bisect(high, nodes - low_nodes, edit points[low_points..])
}

// Where to cut so that `part` in every `whole` of the sorted points come before the line. It runs
// midway between two of them, which leaves both some room to drift.
fn dividing_line(area: Rectangle, axis: Axis, points: [Point], part: Count, whole: Count) -> Int {
  (start, end) = area.span(axis)
  if points.is_empty() { return start + (end - start) / whole * part }

  before = points.size * part / whole
  last_low = if before == 0 { start } else { points[before - 1].along(axis) }
  (last_low + points[before].along(axis)).ceil_div(2)
}

// Cutting across the longer side keeps borders short, so that few particles cross them.
fn longer_axis(box: Rectangle) -> Axis {
  if box.east - box.west >= box.north - box.south { :x } else { :y }
}

fn bounds(points: [Point]) -> Rectangle? {
  claim (result is none) == points.is_empty()
  claim if result is some(box) {
    (every point in points { box.has(point) })
      and (any point in points { point.x == box.west })
      and (any point in points { point.x == box.east - 1 })
      and (any point in points { point.y == box.south })
      and (any point in points { point.y == box.north - 1 })
  }

  first = try points.first()
  var box = Rectangle { west: first.x, south: first.y, east: first.x + 1, north: first.y + 1 }
  for point in points {
    box = Rectangle {
      west: min(box.west, point.x),
      south: min(box.south, point.y),
      east: max(box.east, point.x + 1),
      north: max(box.north, point.y + 1),
    }
  }

  box
}
