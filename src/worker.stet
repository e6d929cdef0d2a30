// The rules by which every node looks after its own rectangle.
part proofs/worker

import ./forecast { Forecast }
import ./geometry { Rectangle }
import ./handoff
import ./lockstep { Standing }
import ./model { Job, Layout, joins, narrows }
import ./particle { Particle, path, release, start }
import ./protocol { Census, Envelope, Order, Report, Round, leader_id }
import ./script {
  are_senders, is_right, is_right_order, is_right_report, keeps_to_model, layout_in, names,
  stage_of, takes_up,
}
import ./sea { Search }
import ./searching { takings }
import ./shelf { Shelf }
import ./tally { Tally }
import ./territories { NodeId, Territories }

pub type Worker {
  pub readonly job: ProofOnly<Job>,
  pub readonly id: NodeId,
  pub readonly territories: Territories,
  pub readonly particles: List<Particle> = [],
  pub readonly round: Round = Round { epoch: 0, number: 0 },
  task: Task = :idle,
  outbox: Outbox? = none,
}

// How far it has got with this round's order.
type Task = idle | gathering(awaited: List<NodeId>, arrived: Int) | reported(Report)

// The leavers, and the round in which their new owners will fetch them.
data Outbox { round: Round, leavers: List<Particle> }

pub fn Worker.new(job: ProofOnly<Job>, id: NodeId, take territories: Territories) -> Worker {
  Worker { job, id, territories }
}

// Whether it holds just what the model says that it should, for as far as it has got in its round.
// Once it has gathered, that's its share: the particles afloat in its own rectangle, and those that
// stopped in its hands.
pub spec fn Worker.is_right(self) -> Bool {
  opaque

  layout = layout_in(@job, @round)
  act = stage_of(@job, @round).act
  @round.number >= 1
    and @territories.rectangles == layout.rectangles
    and @has_right_outbox()
    and match @task {
      :idle => false
      :gathering(awaited, arrived) =>
        act is :gathering | :regathering and is_gathering(layout, @id, @particles, awaited, arrived)
      :reported(report) => is_right_report(layout, @id, report)
        and is_permutation(
          @particles,
          if act is :moving | :adopting { layout.between(@id, @id) } else { layout.share(@id) },
        )
    }
}

// Once a worker that's right has gathered, the particles that it has afloat are just those that one
// machine would have in its rectangle, each once.
pub proof fn Worker.holds_its_own(self) {
  require @is_right(), @id < @job.policy.nodes, @has_reported()
  require stage_of(@job, @round).act is :gathering | :regathering

  spec step = stage_of(@job, @round).completed
  spec cloud = range_list(0, @job.forecast.particles).map(id => path(@job.forecast, id, step))
  claim @id < @territories.rectangles.size
    and is_permutation(
      @particles.filter(each => each.fate == :afloat),
      afloat_in(@territories.rectangles[@id], cloud),
    )

  layout = layout_in(@job, @round)
  keeps_to_model(@job, @round)
  @job.keeps_to_paths(step)
  prove layout.particles() == cloud
  has_afloat(@job, layout, @id, @particles)
}

spec fn afloat_in(home: Rectangle, particles: [Particle]) -> [Particle] {
  particles.filter(each => each.fate == :afloat and home.has(each.at))
}

// An order's turn has come once the round before it is finished. A restore may come at any time.
pub spec fn Worker.can_obey(
  self,
  forecast: Forecast,
  shelf: Shelf,
  round: Round,
  order: Order,
) -> Bool {
  is_in_turn = round <= @round or (round.follows(@round) and @has_reported())
  @job.forecast == forecast
    and @id < @job.policy.nodes
    and shelf.is_right(@job, @id)
    and is_right_order(@job, round, @id, order)
    and ((@is_right() and is_in_turn) or (order is :restore(_, _) and round > @round))
}

pub spec fn Worker.standing(self, shelf: Shelf) -> Standing {
  Standing { shelf, round: @round, has_reported: @has_reported() }
}

// Whether these are fetches, or its report on this round.
pub spec fn Worker.may_send(self, envelopes: [Envelope]) -> Bool {
  every envelope in envelopes {
    envelope.from == @id
      and envelope.round == @round
      and (envelope.message is :fetch or (envelope.message is :report(_) and @has_reported()))
  }
}

spec fn Worker.has_reported(self) -> Bool { @task is :reported(_) }

pub fn Worker.on_order(
  edit self,
  forecast: Forecast,
  edit shelf: Shelf,
  round: Round,
  order: Order,
) -> List<Envelope> {
  proved require if round > @round and order is :restore(completed, _) { shelf.has(completed) }

  // An order that's repeated or out of date changes nothing, in memory or on disk.
  claim if round <= old @round { identical(self, old self) and identical(shelf, old shelf) }

  // A new one is always taken up. If it's right and comes in its turn, the worker stays right.
  spec is_sound = (old self).can_obey(forecast, old shelf, round, order)
  claim @round == max(round, old @round) and shelf.epoch == old shelf.epoch
  claim if is_sound { @is_right() and shelf.is_right(@job, @id) }
  claim if is_sound {
    every envelope in result { is_right(@job, envelope) }
  }

  claim @may_send(result)

  // Only an order to save changes the shelf.
  claim if round > old @round and order is :save(completed, keep) {
    shelf.has(completed) and if (old shelf).has(keep) { shelf.has(keep) }
  } else {
    identical(shelf, old shelf)
  }

  if round < @round { return [] }
  if round > @round {
    proof if is_sound { starts_round(self, round, order) }
    @round = round
    @task = @carry_out(forecast, edit shelf, order)
  }

  @progress()
}

// A fetch can get here before this node's own order to gather, so it's matched with the outbox's
// round and not the node's.
pub fn Worker.on_fetch(self, fetch: Envelope) -> List<Envelope> {
  claim if @is_right() and fetch.to == @id and fetch.from != @id {
    every envelope in result { is_right(@job, envelope) }
  }

  // One that's for the outbox's round is always answered.
  claim if @outbox is some(held) and held.round == fetch.round {
    result is [reply] and reply.to == fetch.from and reply.round == fetch.round
  }

  outbox = @outbox else return []
  if outbox.round != fetch.round { return [] }
  proof if @is_right() { picks_parcel(self, outbox, fetch.from) }
  [fetch.reply(:parcel(handoff.parcel_for(outbox.leavers, @territories.rectangles[fetch.from])))]
}

pub fn Worker.on_parcel(
  edit self,
  from: NodeId,
  round: Round,
  parcel: [Particle],
) -> List<Envelope> {
  // A parcel that's awaited is added whole, and any other changes nothing. So a copy can't be
  // added.
  claim if (old self).awaits(from, round) {
    @particles == old @particles + parcel
  } else {
    identical(self, old self)
  }

  claim not @awaits(from, round) and @may_send(result)
  claim if (old self).has_reported() { @has_reported() }

  spec is_sound = (old self).is_right()
    and is_permutation(parcel, layout_in(old @job, round).between(from, old @id))
  claim if is_sound { @is_right() }
  claim if is_sound {
    every envelope in result { is_right(@job, envelope) }
  }

  :gathering(awaited, arrived) = @task else return []
  if round != @round or not awaited.has(from) { return [] }

  proof if is_sound {
    adds_parcel(layout_in(@job, round), @id, @particles, awaited, arrived, from, parcel)
  }

  @particles.extend(parcel)
  @task = @gather(awaited.filter(sender => sender != from), arrived + parcel.size)
  if @task is :reported(_) { @progress() } else { [] }
}

spec fn Worker.awaits(self, sender: NodeId, round: Round) -> Bool {
  round == @round and @task is :gathering(awaited, _) and awaited.has(sender)
}

fn Worker.carry_out(edit self, forecast: Forecast, edit shelf: Shelf, order: Order) -> Task {
  proved require if order is :restore(completed, _) { shelf.has(completed) }

  // After a step, each particle has drifted and been searched once, and is kept or in the outbox.
  claim if order is :advance(searches) {
    @outbox is some(outbox)
      and is_permutation(
        @particles + outbox.leavers,
        (old @particles)
          .map(each => each.drifted(forecast))
          .map(each => each.searched_by(searches)),
      )
  }

  // A recut moves no particle on the sea, and drops none.
  claim if order is :adopt(_) {
    @outbox is some(outbox) and is_permutation(@particles + outbox.leavers, old @particles)
  }

  spec is_sound = (old @job).forecast == forecast
    and (old self).can_begin(order)
    and (old shelf).is_right(old @job, old @id)
  claim if is_sound {
    Worker { ..self, task: result }.is_right() and shelf.is_right(@job, @id)
  }

  proof if is_sound { prepares(self, order) }
  match order {
    :restore(completed, territories) => {
      @territories = territories
      @outbox = none
      @particles = shelf.load(completed)
      :reported(:done)
    }
    :save(completed, keep) => {
      shelf.save(completed, @particles, keep)
      :reported(:done)
    }
    :release(searches) => {
      @release_share(forecast)
      @end_step(searches)
    }
    :advance(searches) => {
      drift_all(forecast, edit @particles)
      @end_step(searches)
    }
    :gather(senders) => @gather(senders, arrived: 0)
    :survey =>
      :reported(:positions(@particles.filter(each => each.is_afloat()).map(each => each.at)))
    :adopt(recut) => {
      @territories = recut.territories
      @set_aside_leavers(taken: [])
    }
    :collect => :reported(:particles(@particles))
  }
}

fn Worker.release_share(edit self, forecast: Forecast) {
  spec is_sound = (old @job).forecast == forecast
    and old @id < (old @job).policy.nodes
    and old @territories.rectangles.size == (old @job).policy.nodes
    and old @particles.size == 0
  claim if is_sound { @particles == @job.released_by(@id, forecast.particles) }

  for id in @id..forecast.particles by @territories.rectangles.size {
    invariant if is_sound {
      id % @job.policy.nodes == @id and @particles == @job.released_by(@id, id)
    }

    proof if is_sound { releases_next(@job, @id, id) }
    @particles.push(release(forecast, id))
  }
}

fn drift_all(forecast: Forecast, edit particles: List<Particle>) {
  claim particles == (old particles).map(each => each.drifted(forecast))
  claim particles == (old particles).map(each => each.later(forecast))

  for edit each in particles { each = each.drifted(forecast) }
  prove every at, each in old particles { particles[at] == each.later(forecast) }
}

// The searches come before the leavers are set aside, while each particle is on exactly one node.
fn Worker.end_step(edit self, searches: [Search]) -> Task {
  spec is_sound = (old self).can_search(searches)
  claim if is_sound { Worker { ..self, task: result }.is_right() }
  claim @outbox is some(outbox)
    and is_permutation(
      @particles + outbox.leavers,
      (old @particles).map(each => each.searched_by(searches)),
    )

  proof keeps_to_model(@job, @round)
  proof if is_sound {
    searches_its_own(@job, layout_in(@job, @round), @id, @particles)
  }

  taken = searching.search_all(searches, edit @particles)
  @set_aside_leavers(taken)
}

// The last outbox can go, since the leader only begins such a round after everyone has gathered.
fn Worker.set_aside_leavers(edit self, take taken: List<Int>) -> Task {
  spec is_sound = (old self).has_moved(old taken)
  claim if is_sound { Worker { ..self, task: result }.is_right() }

  spec layout = layout_in(@job, @round)
  proof keeps_to_model(@job, @round)
  proof if is_sound { sorts_out(@job, layout, @id, @particles) }
  leavers = handoff.take_leavers(edit @particles, @territories.rectangles[@id])
  receivers = handoff.receivers(leavers, @territories)
  proof if is_sound {
    names_receivers(@job, layout, @id, leavers, receivers, taken)
  }

  @outbox = Outbox { round: @round.next(), leavers }
  proof if is_sound { takes_up(@job, @round, @round.next()) }
  :reported(:set_aside(receivers, taken))
}

fn Worker.gather(self, take awaited: List<NodeId>, arrived: Int) -> Task {
  claim if @can_gather(awaited, arrived) { Worker { ..self, task: result }.is_right() }

  proof ends_gathering(layout_in(@job, @round), @id, @particles, arrived)
  if not awaited.is_empty() { return :gathering(awaited, arrived) }
  :reported(:gathered(Census { tally: Tally.of(@particles), arrived }))
}

// The messages that take this round forward.
fn Worker.progress(self) -> List<Envelope> {
  claim if @is_right() {
    every envelope in result { is_right(@job, envelope) }
  }

  match @task {
    :idle => []
    :gathering(awaited, _) =>
      awaited.map(to => Envelope { from: @id, to, round: @round, message: :fetch })
    :reported(report) => [
      Envelope { from: @id, to: leader_id, round: @round, message: :report(report) },
    ]
  }
}
