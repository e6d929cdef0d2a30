fn halves() -> Territories {
  Territories.cut(Rectangle { west: 0, south: 0, east: 100, north: 1 }, 2, [])
}

// The loads after a recut, if there is one, of particles at these places along a strip.
fn recut_loads(xs: [Int], threshold: Threshold) -> List<Int>? {
  afloat = xs.map(x => Point { x, y: 0 })
  Recut.plan(halves().area, halves().loads(afloat), afloat, threshold)?.loads.value
}

test "imbalance is the busiest node's excess over an even share" {
  expect imbalance([5, 5]) == 0 and imbalance([0, 0]) == 0 and imbalance([7]) == 0
  expect imbalance([6, 4]) == 20 and imbalance([0, 0, 9, 0]) == 300
  expect imbalance([1000, 1001]) == 1
}

test "the imbalance that's shown agrees with the rule" (first: u8, rest: List<u8>, threshold: u8) {
  loads = rest.map(load => Int(load)) + [Int(first)]
  expect exceeds(loads, threshold) == (imbalance(loads) > threshold)
}

test "reaching the threshold isn't exceeding it" {
  expect recut_loads([1, 2, 3, 60], threshold: 50) is none
  expect recut_loads([1, 2, 3, 60], threshold: 49) == [2, 2]
}

test "there's no recut where none would help" {
  expect recut_loads([], threshold: 0) is none
  expect recut_loads([1, 2, 60], threshold: 0) is none
  expect recut_loads([7, 7, 7, 7], threshold: 0) is none
}

test "a pile of particles on one spot doesn't prevent a recut, whichever side it's on" {
  expect recut_loads([7, 7, 9, 9, 9], threshold: 50) == [2, 3]
  expect recut_loads([7, 7, 7, 9, 9], threshold: 50) == [3, 2]
}
