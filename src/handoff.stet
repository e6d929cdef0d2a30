// Which particles a node passes on, and to whom. Those that have beached or left the area stay with
// the node that moved them last.
import ./geometry { Rectangle }
import ./particle { Particle }
import ./territories { NodeId, Territories }

// Removes and returns the particles that are afloat outside `home`.
pub fn take_leavers(edit particles: List<Particle>, home: Rectangle) -> List<Particle> {
  // No particle is lost or copied, and the node is left with none afloat in another's territory.
  claim is_permutation(particles + result, old particles)
  claim every each in particles { each.fate != :afloat or home.has(each.at) }
  claim every each in result { each.fate == :afloat and not home.has(each.at) }

  leavers = particles.filter(each => has_left(each, home))
  particles.retain(each => not has_left(each, home))
  leavers
}

pub fn receivers(leavers: [Particle], territories: Territories) -> List<NodeId> {
  // Every node that has a leaver to fetch is named, and none twice.
  claim every each in leavers {
    any node in result {
      node < territories.rectangles.size and territories.rectangles[node].has(each.at)
    }
  }

  claim every node in result { result.count_of(node) == 1 }

  // No other is.
  claim every node in result {
    node < territories.rectangles.size
      and any each in leavers { territories.rectangles[node].has(each.at) }
  }

  Set.of(leavers.map(each => territories.owner(each.at))).keys()
}

pub fn parcel_for(leavers: [Particle], territory: Rectangle) -> List<Particle> {
  leavers.filter(each => territory.has(each.at))
}

fn has_left(drifter: Particle, home: Rectangle) -> Bool {
  drifter.is_afloat() and not home.has(drifter.at)
}
