// What a run is asked to work out: where so many particles drift on a sea.
import ./quantities { Count, Steps }
import ./sea { Sea }

// All that decides the map. Every node is started with the same one.
pub data Forecast { sea: Sea, particles: Count, steps: Steps, seed: Int }
  where sea.ground_at(sea.last_seen.center()) is :water(_)
