import random

type Nodes = Int where 1 <= it <= 40
type Small = Int where 0 <= it < 8

const square = Rectangle { west: 0, south: 0, east: 8, north: 8 }

test "with no points, the area is shared evenly" {
  strip = Rectangle { west: 0, south: 0, east: 90, north: 10 }
  expect Territories.cut(strip, 3, []).rectangles.map(each => each.span(:x))
    == [(0, 30), (30, 60), (60, 90)]
}

test "every spot has one owner, however the points are piled" (
  nodes: Nodes,
  spots: List<(Small, Small)>,
) {
  cut = Territories.cut(square, nodes, spots.map(((x, y)) => Point { x, y }))
  expect cut.rectangles.size == nodes
  for x in 0..8 {
    for y in 0..8 {
      point = Point { x, y }
      expect cut.rectangles.filter(each => each.has(point)) == [cut.rectangles[cut.owner(point)]]
    }
  }
}

test "without ties, no node gets more than its share, rounded up" (
  nodes: Nodes,
  count: u8,
  seed: Int,
) {
  var rng = random.new(seed), ys = List.filled_by(count, y => y)
  rng.shuffle(edit ys)
  points = List.filled_by(count, x => Point { x, y: ys[x] })
  area = Rectangle { west: 0, south: 0, east: 256, north: 256 }
  loads = Territories.cut(area, nodes, points).loads(points)
  expect loads.sum() == count
  expect loads.max() == Int(count).ceil_div(nodes)
}

// What the busiest node would have if each side of a line were shared evenly by its half of them.
fn busiest_at_best(nodes: Nodes, low: Int, high: Int) -> Int {
  max(low.ceil_div(nodes / 2), high.ceil_div(nodes - nodes / 2))
}

// Each half is cut in the same way, so what holds of the first line holds of them all.
test "however the points are piled, no line would share them better than the one that's cut" (
  nodes: Nodes,
  piles: List<(Small, Small, Small)>,
) {
  if nodes == 1 { return }
  points = piles.flat_map(((x, y, height)) => List.filled(height, Point { x, y }))
  loads = Territories.cut(square, nodes, points).loads(points)
  chosen = busiest_at_best(nodes, loads[..nodes / 2].sum(), loads[nodes / 2..].sum())
  for axis in Axis.all {
    for line in 0..=8 {
      low = points.count(point => point.along(axis) < line)
      expect chosen <= busiest_at_best(nodes, low, points.size - low)
    }
  }
}

test "the order of the points doesn't matter" (nodes: Nodes, spots: List<(Small, Small)>) {
  points = spots.map(((x, y)) => Point { x, y })
  expect Territories.cut(square, nodes, points).rectangles
    == Territories.cut(square, nodes, points.reversed()).rectangles
}

test "a line of points is cut across" {
  points = List.filled_by(8, y => Point { x: 3, y })
  expect Territories.cut(square, 4, points).loads(points) == [2, 2, 2, 2]
}

test "a column of points is cut across, even if two strays make the cloud wider than it's tall" {
  points = [(0, 3), (7, 4), (3, 2), (3, 3), (3, 4), (3, 5)].map(((x, y)) => Point { x, y })
  expect Territories.cut(square, 2, points).loads(points) == [3, 3]
}
