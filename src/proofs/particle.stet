// Why a leeway's share of any wind, worked out east and north, is how a raft sails.
part of particle

proof fn Leeway.sails_like_a_raft(self, wind: Velocity, step_s: StepSeconds, x: Int, y: Int) {
  require @is_share_of(wind, step_s, x, y)
  claim is_how_a_raft_sails(wind, step_s, x, y)

  (east, north) = wind
  blown = (east * east + north * north) * step_s
  x_error = x * 1000 - (east * @downwind - north * @crosswind) * step_s
  y_error = y * 1000 - (north * @downwind + east * @crosswind) * step_s

  // Along the wind only `downwind` is left, and across it only `crosswind`, but for the rounding.
  prove 1000 * (x * east + y * north) == @downwind * blown + x_error * east + y_error * north
  prove 1000 * (y * east - x * north) == @crosswind * blown + y_error * east - x_error * north

  // Each of those products is bounded, since one of its factors is.
  scaling_keeps_bounds(x_error, -1000, 1000, east)
  scaling_keeps_bounds(y_error, -1000, 1000, east)
  scaling_keeps_bounds(x_error, -1000, 1000, north)
  scaling_keeps_bounds(y_error, -1000, 1000, north)

  // The share along the wind is 2 to 4% of it.
  scaling_keeps_bounds(@downwind, 20, 40, blown)

  // The share across the wind is at most 1% of it.
  scaling_keeps_bounds(@crosswind, -10, 10, blown)
}

proof fn scaling_keeps_bounds(value: Int, low: Int, high: Int, factor: Int) {
  require low <= value <= high
  claim if factor >= 0 { low * factor <= value * factor <= high * factor }
  claim if factor <= 0 { high * factor <= value * factor <= low * factor }
}
