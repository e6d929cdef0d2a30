// The ranges of the numbers that say how large a run is.

// Of things that there has to be one of, such as particles or nodes.
pub type Count = Int where 1 <= it <= 1_000_000_000

// Steps after the release, which is step 0.
pub type Steps = Int where 0 <= it <= 1_000_000_000
