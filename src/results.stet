// All that's printed, saved and drawn once a run has finished.
import ./boxes { Shape }
import ./chances { Chances, percent }
import ./density { Density, Peak }
import ./forecast { Forecast }
import ./history { Entry }
import ./particle { Particle }
import ./sea { Sea }

pub data Results { sea: read Sea, entries: [Entry], density: Density, measure: Measure }

// What the results are given in: numbers of particles, or weights and the chances that they imply.
pub type Measure = counts | weights(Chances)

// It counts particles, unless the sea lists a search or a box is asked for.
pub fn Results.of(
  forecast: Forecast,
  cloud: [Particle],
  entries: [Entry],
  shapes: [Shape] = [],
) -> Results {
  density = Density.of(forecast.sea, cloud)
  measure: Measure = if forecast.sea.searches.is_empty() and shapes.is_empty() {
    :counts
  } else {
    :weights(Chances.of(forecast, cloud, entries, boxes.propose(density.weights(), shapes)))
  }

  Results { sea: forecast.sea, entries, density, measure }
}

// What a key says of the heaviest cell: its particles, or its share of the weight that's left.
pub fn Measure.figure(self, peak: Peak) -> Text {
  match self {
    :counts => "{peak.particles}"
    :weights(odds) => percent(peak.weight, odds.left())
  }
}
