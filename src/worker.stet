// The rules by which every node looks after its own rectangle.
import ./handoff
import ./particle { Particle, Search, release }
import ./protocol { Census, Envelope, Order, Report, Round, leader_id }
import ./shelf { Shelf }
import ./tally { Tally }
import ./territories { NodeId, Territories }

pub type Worker {
  id: NodeId,
  pub readonly territories: Territories,
  pub readonly particles: List<Particle> = [],
  round: Round = Round { epoch: 0, number: 0 },
  task: Task = :idle,
  outbox: Outbox? = none,
}

// How far it has got with this round's order.
type Task = idle | gathering(awaited: List<NodeId>, arrived: Int) | reported(Report)

// The leavers, and the round in which their new owners will fetch them.
data Outbox { round: Round, leavers: List<Particle> }

pub fn Worker.new(id: NodeId, take territories: Territories) -> Worker {
  Worker { id, territories }
}

pub fn Worker.on_order(
  edit self,
  search: Search,
  edit shelf: Shelf,
  round: Round,
  order: Order,
) -> List<Envelope> {
  // An order that's repeated or out of date changes nothing, in memory or on disk.
  claim if round <= old @round { identical(self, old self) and identical(shelf, old shelf) }

  if round < @round { return [] }
  if round > @round {
    @round = round
    @task = @carry_out(search, edit shelf, order)
  }

  @progress()
}

// A fetch can get here before this node's own order to gather, so it's matched with the outbox's
// round and not the node's.
pub fn Worker.on_fetch(self, fetch: Envelope) -> List<Envelope> {
  outbox = @outbox else return []
  if outbox.round != fetch.round { return [] }
  [fetch.reply(:parcel(handoff.parcel_for(outbox.leavers, @territories.rectangles[fetch.from])))]
}

pub fn Worker.on_parcel(
  edit self,
  from: NodeId,
  round: Round,
  parcel: [Particle],
) -> List<Envelope> {
  // A parcel that's awaited is added whole, and any other changes nothing. So a copy can't be
  // added.
  claim if (old self).awaits(from, round) {
    @particles == old @particles + parcel
  } else {
    identical(self, old self)
  }

  claim not @awaits(from, round)

  :gathering(awaited, arrived) = @task else return []
  if round != @round or not awaited.has(from) { return [] }

  @particles.extend(parcel)
  @task = @gather(awaited.filter(sender => sender != from), arrived + parcel.size)
  if @task is :reported(_) { @progress() } else { [] }
}

spec fn Worker.awaits(self, sender: NodeId, round: Round) -> Bool {
  round == @round and @task is :gathering(awaited, _) and awaited.has(sender)
}

fn Worker.carry_out(edit self, search: Search, edit shelf: Shelf, order: Order) -> Task {
  // After a step, each particle has drifted once, and is either kept or in the outbox.
  claim if order is :advance {
    @outbox is some(outbox)
      and is_permutation(
        @particles + outbox.leavers,
        (old @particles).map(each => each.drifted(search)),
      )
  }

  // A recut moves no particle on the sea, and drops none.
  claim if order is :adopt(_) {
    @outbox is some(outbox) and is_permutation(@particles + outbox.leavers, old @particles)
  }

  match order {
    :restore(completed, _) => {
      @particles = shelf.load(completed)
      :reported(:done)
    }
    :save(completed, keep) => {
      shelf.save(completed, @particles, keep)
      :reported(:done)
    }
    :release => {
      for id in @id..search.particles by @territories.rectangles.size {
        @particles.push(release(search, id))
      }

      @set_aside_leavers()
    }
    :advance => {
      for edit each in @particles { each = each.drifted(search) }
      @set_aside_leavers()
    }
    :gather(senders) => @gather(senders, arrived: 0)
    :survey =>
      :reported(:positions(@particles.filter(each => each.is_afloat()).map(each => each.at)))
    :adopt(recut) => {
      @territories = recut.territories
      @set_aside_leavers()
    }
    :collect => :reported(:particles(@particles))
  }
}

// The last outbox can go, since the leader only begins such a round after everyone has gathered.
fn Worker.set_aside_leavers(edit self) -> Task {
  leavers = handoff.take_leavers(edit @particles, @territories.rectangles[@id])
  receivers = handoff.receivers(leavers, @territories)
  @outbox = Outbox { round: @round.next(), leavers }
  :reported(:set_aside(receivers))
}

fn Worker.gather(self, take awaited: List<NodeId>, arrived: Int) -> Task {
  if not awaited.is_empty() { return :gathering(awaited, arrived) }
  :reported(:gathered(Census { tally: Tally.of(@particles), arrived }))
}

// The messages that take this round forward.
fn Worker.progress(self) -> List<Envelope> {
  match @task {
    :idle => []
    :gathering(awaited, _) =>
      awaited.map(to => Envelope { from: @id, to, round: @round, message: :fetch })
    :reported(report) => [
      Envelope { from: @id, to: leader_id, round: @round, message: :report(report) },
    ]
  }
}
