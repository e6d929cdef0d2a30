// Why a cut doesn't depend on the order in which the points were reported.
part of territories

pub proof fn order_is_ignored(area: Rectangle, nodes: Int, a: [Point], b: [Point]) {
  require is_permutation(a, b)
  decreases nodes
  claim bisection(area, nodes, a) == bisection(area, nodes, b)

  unfold bisection(area, nodes, a)
  unfold bisection(area, nodes, b)
  if nodes <= 1 { return }

  same_coordinates(a, b, :x)
  same_coordinates(a, b, :y)
  axis = axis_among(area, nodes, a)
  (start, end) = area.span(axis)
  at = max(start, min(line_among(coordinates(a, axis), start, end, nodes), end))
  (low, high) = if start <= end { area.split(axis, at) } else { (area, area) }
  order_is_ignored(
    low,
    nodes / 2,
    a.filter(point => point.along(axis) < at),
    b.filter(point => point.along(axis) < at),
  )
  order_is_ignored(
    high,
    nodes - nodes / 2,
    a.filter(point => point.along(axis) >= at),
    b.filter(point => point.along(axis) >= at),
  )
}

proof fn same_coordinates(a: [Point], b: [Point], axis: Axis) {
  require is_permutation(a, b)
  claim coordinates(a, axis) == coordinates(b, axis)

  // The two have the same coordinates, which can be sorted in only one way.
  permutation_map(a, b, point => point.along(axis))
  permutation_sorted(coordinates(a, axis), coordinates(b, axis), (x, y) => x < y)
}
