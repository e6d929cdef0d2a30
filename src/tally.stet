// How many particles have met each fate.
import ./particle { Particle }

pub data Tally { afloat: Size = 0, beached: Size = 0, out_of_area: Size = 0 }

pub fn Tally.of(particles: [Particle]) -> Tally {
  // Each particle is counted under exactly one fate, which is its own.
  claim result.afloat + result.beached + result.out_of_area == particles.size
  claim result.is_of(particles)

  Tally {
    afloat: particles.count(each => each.fate == :afloat),
    beached: particles.count(each => each.fate == :beached),
    out_of_area: particles.count(each => each.fate == :out_of_area),
  }
}

pub spec fn Tally.is_of(self, particles: [Particle]) -> Bool {
  @afloat == particles.count(each => each.fate is :afloat)
    and @beached == particles.count(each => each.fate is :beached)
    and @out_of_area == particles.count(each => each.fate is :out_of_area)
}

pub fn Tally.total(self) -> Int { @afloat + @beached + @out_of_area }
