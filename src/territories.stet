// Divides the area into a rectangle for each node, by recursive bisection.
part proofs/territories

import ./geometry { Axis, Point, Rectangle }
import ./quantities { Count }

// Nodes are numbered from 0.
pub type NodeId = Size

// Every node has a copy of these, so the list is shared to keep a large simulation's memory down.
pub type Territories {
  pub readonly area: Rectangle,
  pub readonly rectangles: Frozen<List<Rectangle>>,
}
  claim tile(@rectangles, @area)

// Each point of the area is in exactly one of the rectangles, and no other point is in any.
pub spec fn tile(rectangles: [Rectangle], area: Rectangle) -> Bool {
  every point: Point {
    rectangles.count(each => each.has(point)) == Int(area.has(point))
  }
}

// Gives each node an even share of the points, or of the area if there are none. Where points tie,
// each line comes as near to that as one can. The order of the points doesn't matter.
pub fn Territories.cut(area: Rectangle, nodes: Count, points: [Point]) -> Territories {
  require points.all(point => area.has(point))
  claim result.area == area and result.rectangles.size == nodes
  claim result.rectangles == bisection(area, nodes, points)

  Territories { area, rectangles: Frozen.of(bisect(area, nodes, points)) }
}

// The same cut, worked out from nothing but the points' coordinates in order.
pub spec fn bisection(area: Rectangle, nodes: Int, points: [Point]) -> [Rectangle] {
  opaque

  decreases nodes
  claim result.size == max(nodes, 1) and tile(result, area)

  if nodes <= 1 { return [area] }

  axis = axis_among(area, nodes, points)
  (start, end) = area.span(axis)
  at = max(start, min(line_among(coordinates(points, axis), start, end, nodes), end))
  (low, high) = if start <= end { area.split(axis, at) } else { (area, area) }
  bisection(low, nodes / 2, points.filter(point => point.along(axis) < at))
    + bisection(high, nodes - nodes / 2, points.filter(point => point.along(axis) >= at))
}

spec fn coordinates(points: [Point], axis: Axis) -> [Int] {
  opaque

  claim result.size == points.size

  in_order(points.map(point => point.along(axis)))
}

// `sorted` won't do, since a proof's lists have no limit on their size.
spec fn in_order(places: [Int]) -> [Int] {
  opaque

  claim is_permutation(result, places) and result.size == places.size
  claim every i in 0..result.size {
    every j in i..result.size { result[i] <= result[j] }
  }

  last = places.last() else return []
  others = in_order(places[..places.size - 1])
  at = others.find_where(place => place > last) else others.size
  others[..at] + [last] + others[at..]
}

spec fn extent(area: Rectangle, points: [Point], axis: Axis) -> Int {
  if points.size == 0 { return area.span(axis).1 - area.span(axis).0 }
  coordinates(points, axis)[points.size - 1] + 1 - coordinates(points, axis)[0]
}

spec fn axis_among(area: Rectangle, nodes: Int, points: [Point]) -> Axis {
  require nodes >= 2

  by_x = load_at(gap_among(coordinates(points, :x), nodes), points.size, nodes)
  by_y = load_at(gap_among(coordinates(points, :y), nodes), points.size, nodes)
  is_wide = extent(area, points, :x) >= extent(area, points, :y)
  if by_x < by_y or (by_x == by_y and is_wide) { :x } else { :y }
}

spec fn line_among(places: [Int], start: Int, end: Int, nodes: Int) -> Int {
  require nodes >= 2

  if places.size == 0 { return start + (end - start) / nodes * (nodes / 2) }
  before = gap_among(places, nodes)
  ((places.get(before - 1) else start) + (places.get(before) else end)).ceil_div(2)
}

spec fn gap_among(places: [Int], nodes: Int) -> Int {
  require nodes >= 2

  if places.size == 0 { return 0 }
  pivot = places[places.size * (nodes / 2) / nodes]
  (below, through) = (places.count(place => place < pivot), places.count(place => place <= pivot))
  if load_at(through, places.size, nodes) < load_at(below, places.size, nodes) {
    through
  } else {
    below
  }
}

spec fn load_at(before: Int, total: Int, nodes: Int) -> Int {
  opaque

  require nodes >= 2

  max(before.ceil_div(nodes / 2), (total - before).ceil_div(nodes - nodes / 2))
}

pub fn Territories.owner(self, point: Point) -> NodeId {
  @rectangles.find_where(each => each.has(point)) else panic("the point is in the area")
}

// How many of the points each node would hold.
pub fn Territories.loads(self, points: [Point]) -> List<Int> {
  @rectangles.map(each => points.count(point => each.has(point)))
}

fn bisect(area: Rectangle, nodes: Count, points: [Point]) -> List<Rectangle> {
  claim result.size == nodes and tile(result, area)
  claim result == bisection(area, nodes, points)

  if nodes == 1 { return [area] }

  // Of two lines that share the points as well, the one across the longer side is shorter, so fewer
  // particles cross it.
  (x, y) = (best_line(area, :x, nodes, points), best_line(area, :y, nodes, points))
  Line { axis, at, .. } = if (x.busiest, -x.spread) <= (y.busiest, -y.spread) { x } else { y }
  (low, high) = area.split(axis, at)
  proof unfold bisection(area, nodes, points)
  bisect(low, nodes / 2, points.filter(point => point.along(axis) < at))
    + bisect(high, nodes - nodes / 2, points.filter(point => point.along(axis) >= at))
}

// A line across an axis, with half of the nodes before it, rounded down.
data Line {
  axis: Axis,
  at: Int,
  busiest: Int,  // the least that it leaves the busiest node
  spread: Int,   // how far the points reach along the axis, or the area if there are none
}

// It runs midway between two of the points, which leaves both some room to drift.
fn best_line(area: Rectangle, axis: Axis, nodes: Count, points: [Point]) -> Line {
  require nodes >= 2
  spec sorted = coordinates(points, axis)
  claim result == Line {
    axis,
    at: line_among(sorted, area.span(axis).0, area.span(axis).1, nodes),
    busiest: load_at(gap_among(sorted, nodes), points.size, nodes),
    spread: extent(area, points, axis),
  }

  (start, end) = area.span(axis)
  if points.is_empty() {
    at = start + (end - start) / nodes * (nodes / 2)
    return Line { axis, at, busiest: 0, spread: end - start }
  }

  var places = points.map(point => point.along(axis))
  places.sort_by_int(place => place)
  proof permutation_sorted(sorted, places, (a, b) => a < b)
  before = best_gap(places, nodes)
  last_low = if before == 0 { start } else { places[before - 1] }
  Line {
    axis,
    at: (last_low + places[before]).ceil_div(2),
    busiest: least_busiest(before, places.size, nodes),
    spread: places[places.size - 1] + 1 - places[0],
  }
}

// How many of the sorted places go before the line. It can't part those that tie, so it passes on
// the better side of the ones at an even share.
fn best_gap(places: [Int], nodes: Count) -> Int {
  require nodes >= 2, not places.is_empty()
  claim result == gap_among(places, nodes)

  total = places.size
  pivot = places[total * (nodes / 2) / nodes]
  (below, through) = (places.count(place => place < pivot), places.count(place => place <= pivot))
  if least_busiest(through, total, nodes) < least_busiest(below, total, nodes) {
    through
  } else {
    below
  }
}

fn least_busiest(before: Int, total: Int, nodes: Count) -> Int {
  require nodes >= 2
  claim result == load_at(before, total, nodes)

  max(before.ceil_div(nodes / 2), (total - before).ceil_div(nodes - nodes / 2))
}
