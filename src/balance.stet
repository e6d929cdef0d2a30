// When territories are recut. A node's load is the number of particles afloat in its rectangle.
import ./geometry { Point, Rectangle }
import ./territories { Territories, bisection }

// How far above an even share the busiest node may be, in percent.
pub type Threshold = Int where 0 <= it <= 1_000_000_000

// A number of steps after a recut, in which the territories stay as they are.
pub type Rest = Int where 0 <= it <= 1_000_000_000

// Nodes take new territories only from one of these, and only `Recut.plan` makes one.
pub type Recut { pub readonly territories: Territories, pub readonly loads: Frozen<List<Int>> }

// `loads` are the nodes' loads now, and `afloat` is where those particles are.
// Returns none if the territories should stay as they are.
pub fn Recut.plan(area: Rectangle, loads: [Int], afloat: [Point], threshold: Threshold) -> Recut? {
  // There's a recut only if some node is more than the threshold above an even share.
  claim if result is not none {
    any load in loads { 100 * load * loads.size > (100 + threshold) * loads.sum() }
  }

  // After it, every node has less to do than the busiest had.
  claim if result is some(recut) {
    every home in recut.territories.rectangles {
      any load in loads { afloat.count(point => home.has(point)) < load }
    }
  }

  // There is one whenever both would hold, and it says what each node will have.
  spec cut = bisection(area, loads.size, afloat)
  claim (result is not none)
    == (is_uneven(loads, threshold) and is_lighter(loads_in(cut, afloat), loads))
  claim if result is some(recut) { recut.is_of(area, cut, afloat) }

  if not exceeds(loads, threshold) { return none }

  territories = Territories.cut(area, loads.size, afloat)
  planned = territories.loads(afloat)
  if busiest(planned) >= busiest(loads) { return none }
  Recut { territories, loads: Frozen.of(planned) }
}

pub spec fn Recut.is_of(self, area: Rectangle, cut: [Rectangle], afloat: [Point]) -> Bool {
  @territories.area == area and @territories.rectangles == cut and @loads == loads_in(cut, afloat)
}

pub spec fn loads_in(rectangles: [Rectangle], afloat: [Point]) -> [Int] {
  rectangles.map(home => afloat.count(point => home.has(point)))
}

pub spec fn is_uneven(loads: [Int], threshold: Int) -> Bool {
  any load in loads { 100 * load * loads.size > (100 + threshold) * loads.sum() }
}

// Whether every node would have less to do than the busiest has.
pub spec fn is_lighter(planned: [Int], loads: [Int]) -> Bool {
  any load in loads {
    every lighter in planned { lighter < load }
  }
}

pub fn exceeds(loads: [Int], threshold: Threshold) -> Bool {
  claim result == is_uneven(loads, threshold)

  i128(busiest(loads)) * loads.size * 100 > i128(loads.sum()) * (100 + threshold)
}

// In percent, rounded up, so that it's above a threshold exactly when `exceeds` says so.
pub fn imbalance(loads: [Int]) -> Int {
  claim if loads.all(load => load >= 0) {
    every threshold: Threshold { (result > threshold) == is_uneven(loads, threshold) }
  }

  total = loads.sum()
  if total == 0 { return 0 }
  Int((i128(busiest(loads)) * loads.size * 100 + total - 1) / total) - 100
}

pub fn busiest(loads: [Int]) -> Int { loads.max() else panic("there's at least one node") }
