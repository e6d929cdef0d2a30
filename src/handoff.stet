// Which particles a node passes on, and to whom. Those that have beached or left the area stay with
// the node that moved them last.
import ./geometry { Rectangle }
import ./particle { Particle }
import ./territories { NodeId, Territories }

// Removes and returns the particles that are afloat outside `home`.
pub fn take_leavers(edit particles: List<Particle>, home: Rectangle) -> List<Particle> {
  leavers = particles.filter(each => has_left(each, home))
  particles.retain(each => not has_left(each, home))
  leavers
}

pub fn receivers(leavers: [Particle], territories: Territories) -> List<NodeId> {
  Set.of(leavers.map(each => territories.owner(each.at))).keys()
}

pub fn parcel_for(leavers: [Particle], territory: Rectangle) -> List<Particle> {
  leavers.filter(each => territory.has(each.at))
}

fn has_left(drifter: Particle, home: Rectangle) -> Bool {
  drifter.is_afloat() and not home.has(drifter.at)
}
