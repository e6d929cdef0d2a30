const cove = """
  \{
    "cell_m": 10, "step_s": 1800, "turbulence": 0,
    "last_seen": \{ "east_m": 5, "north_m": 5, "radius_m": 0 },
    "winds": [\{ "from_hour": 1, "toward": [7, 8] }, \{ "from_hour": 3, "toward": [-9, 0] }],
    "searches": [
      \{ "hour": 2, "west_m": 1, "south_m": 2, "east_m": 30, "north_m": 40, "detection": 80 }
    ],
    "currents": [[[1, 2], null], [[3, 4], [5, 6]]]
  }
  """

// What's said of the cove once `from` has been replaced by `to`.
fn complaint(from: Str, to: Str) -> Text {
  _ = Sea.parse(cove.replace(from, to)) catch e {
    return match e {
      json.Error(problem) => "{problem}"
      BadSighting(problem) => "{problem.message}"
    }
  }

  "none"
}

test "the first row is the northernmost" {
  sea = Sea.parse(cove)
  expect sea.ground_at(Point { x: 999, y: 1000 }) == :water((1, 2))
  expect sea.ground_at(Point { x: 1000, y: 1999 }) == :land
  expect sea.ground_at(Point { x: 0, y: 999 }) == :water((3, 4))
  expect sea.ground_at(Point { x: 1999, y: 0 }) == :water((5, 6))
}

test "beyond each edge is outside" {
  (x, y) = each((-1, 0), (0, -1), (2000, 0), (0, 2000))
  expect Sea.parse(cove).ground_at(Point { x, y }) == :outside
}

test "each wind blows until the next" {
  (steps, wind) = each((0, 0), (1, 0), (2, 7), (5, 7), (6, -9), (1_000_000, -9))
  expect Sea.parse(cove).wind_after(steps).0 == wind
}

test "a file that makes no sense is refused, with the reason" {
  expect complaint(`"east_m": 5, "north_m": 5`, `"east_m": 10, "north_m": 10`)
    == "last_seen is on land"
  expect complaint(`"east_m": 5`, `"east_m": 20`) == "last_seen is outside the grid"
  expect complaint(", null", "").contains("rows of one length")
  expect complaint("[[[1, 2], null], [[3, 4], [5, 6]]]", each("[]", "[[]]")).contains("one cell")
  expect complaint(`"from_hour": 3`, `"from_hour": 1`).contains("in order")
  expect complaint(`"cell_m": 10`, `"cell_m": 0`).contains("cell_m")
  expect complaint("[5, 6]", "[5, 100001]").contains("currents[1][1]")
  expect complaint("winds", "wind").contains("wind")
}

test "a search's box may reach past the grid" {
  expect Sea.parse(cove).searches.map(search => search.area())
    == [Rectangle { west: 100, south: 200, east: 3000, north: 4000 }]
}

test "a search that makes no sense is refused, with the reason" {
  (from, to, reason) = each(
    (`"hour": 2`, `"hour": -1`, "hour"),
    (`"hour": 2`, `"hour": 1000000001`, "hour"),
    (`"hour": 2`, `"hour": 2.5`, "hour"),
    (`"hour": 2, `, "", "hour"),
    (`"hour": 2`, `"hour": 2, "plane": 1`, "isn't allowed"),
    (`"west_m": 1`, `"west_m": -1`, "west_m"),
    (`"west_m": 1`, `"west_m": 30`, "west_m must be less than east_m"),
    (`"south_m": 2`, `"south_m": 40`, "south_m must be less than north_m"),
    (`"north_m": 40`, `"north_m": 100000001`, "north_m"),
    (`"detection": 80`, `"detection": 0`, "detection"),
    (`"detection": 80`, `"detection": 101`, "detection"),
  )

  expect complaint(from, to).contains("searches[0]") and complaint(from, to).contains(reason)
}

test "a search ends the first step that ends at or after its hour" {
  (step_s, hour, step) = each(
    (1800, 0, 0),
    (1800, 1, 2),
    (3599, 1, 2),
    (3600, 1, 1),
    (86_400, 1, 1),
    (1, 1_000_000_000, 3_600_000_000_000),
  )

  sea = Sea { ..Sea.parse(cove), step_s }
  expect sea.step_of(Search { ..sea.searches[0], hour }) == step
}

test "the searches of one step go in the list's order, whatever their hours" {
  first = Sea.parse(cove).searches[0]
  searches = [3, 2, 0, 1].map(hour => Search { ..first, hour })
  sea = Sea { ..Sea.parse(cove), step_s: 7200, searches }
  (step, hours): (Int, List<Hour>) = each((0, [0]), (1, [2, 1]), (2, [3]), (3, []))
  expect sea.searches_in(step).map(search => search.hour) == hours
}
