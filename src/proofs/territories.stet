// Why a cut doesn't depend on the order in which the points were reported.
part of territories

pub proof fn order_is_ignored(area: Rectangle, nodes: Int, a: [Point], b: [Point]) {
  require is_permutation(a, b)
  decreases nodes
  claim bisection(area, nodes, a) == bisection(area, nodes, b)

  unfold bisection(area, nodes, a)
  unfold bisection(area, nodes, b)
  if nodes <= 1 { return }

  same_coordinates(a, b, :x)
  same_coordinates(a, b, :y)
  axis = if extent(area, a, :x) >= extent(area, a, :y) { Axis.x } else { Axis.y }
  (start, end) = area.span(axis)
  at = max(start, min(line_among(coordinates(a, axis), start, end, nodes), end))
  (low, high) = if start <= end { area.split(axis, at) } else { (area, area) }
  order_is_ignored(
    low,
    nodes / 2,
    a.filter(point => point.along(axis) < at),
    b.filter(point => point.along(axis) < at),
  )
  order_is_ignored(
    high,
    nodes - nodes / 2,
    a.filter(point => point.along(axis) >= at),
    b.filter(point => point.along(axis) >= at),
  )
}

proof fn same_coordinates(a: [Point], b: [Point], axis: Axis) {
  require is_permutation(a, b)
  claim coordinates(a, axis) == coordinates(b, axis)

  permutation_map(a, b, point => point.along(axis))
  permutation_sorted(coordinates(a, axis), coordinates(b, axis), (x, y) => x < y)
}

proof fn has_ends(points: [Point], axis: Axis) {
  require points.size > 0

  spec least = coordinates(points, axis)[0]
  spec most = coordinates(points, axis)[points.size - 1]
  claim every point in points { least <= point.along(axis) <= most }
  claim any point in points { point.along(axis) == least }
  claim any point in points { point.along(axis) == most }
}

proof fn are_in_order(sorted: [Point], points: [Point], axis: Axis) {
  require is_permutation(sorted, points), sorted.sorted((a, b) => a.along(axis) < b.along(axis))
  claim coordinates(points, axis) == sorted.map(point => point.along(axis))

  same_coordinates(sorted, points, axis)
  permutation_sorted(
    coordinates(sorted, axis),
    sorted.map(point => point.along(axis)),
    (x, y) => x < y,
  )
}

proof fn are_divided(sorted: [Point], points: [Point], axis: Axis, at: Int, low_points: Int) {
  require is_permutation(sorted, points), 0 <= low_points <= sorted.size
  require every i, point in sorted { (point.along(axis) < at) == (i < low_points) }
  claim is_permutation(sorted[..low_points], points.filter(point => point.along(axis) < at))
  claim is_permutation(sorted[low_points..], points.filter(point => point.along(axis) >= at))
}
