// Why every event leaves the cluster sound.
part of cluster

spec fn Cluster.job(self) -> Job { Job { forecast: @forecast, policy: @policy } }

// Every machine is right, they're in step, and every message that's on its way is right too.
spec fn Cluster.is_sound(self) -> Bool {
  are_sound(@job(), @machines) and every event in @agenda.events() { @expects(event) }
}

spec fn are_sound(job: Job, machines: [Machine]) -> Bool {
  opaque

  world_of(job, machines).is_in_step()
    and every id, machine in machines { machine.is_right(job, id) }
}

spec fn Cluster.is_running(self) -> Bool {
  if @machines.first() is some(:up(head)) and head.leader is some(own) { own.cloud is none }
}

spec fn Cluster.expects(self, event: Event) -> Bool {
  if event is :arrival(envelope) { @allows(envelope) }
}

spec fn Cluster.allows(self, envelope: Envelope) -> Bool { is_allowed(@job(), @machines, envelope) }

spec fn is_allowed(job: Job, machines: [Machine], envelope: Envelope) -> Bool {
  opaque

  is_right(job, envelope) and world_of(job, machines).allows(envelope)
}

spec fn Cluster.world(self) -> World { world_of(@job(), @machines) }

spec fn world_of(job: Job, machines: [Machine]) -> World {
  lead = if machines.size > 0 and machines[0].lead() is some(own) {
    own
  } else {
    Ledger.new().lead()
  }

  World { job, standings: machines.map(machine => machine.standing()), lead }
}

spec fn Machine.is_right(self, job: Job, id: Int) -> Bool {
  match self {
    :up(running) => running.is_right(job, id)
    :down(disk) => disk.is_right(job, id)
  }
}

spec fn Machine.standing(self) -> Standing {
  match self {
    :up(running) => running.standing()
    :down(disk) => disk.standing()
  }
}

spec fn Machine.lead(self) -> Lead? {
  match self {
    :up(running) => running.lead()
    :down(disk) => disk.lead()
  }
}

// Whether the two differ in just this machine.
spec fn differ_in(before: Cluster, after: Cluster, id: Int) -> Bool {
  after.job() == before.job()
    and identical(after.agenda, before.agenda)
    and 0 <= id < before.machines.size
    and after.machines.size == before.machines.size
    and identical(after.machines, before.machines.with_item_at(id, after.machines[id]))
}

spec fn Cluster.can_send(self, envelopes: [Envelope]) -> Bool {
  @is_sound() and every envelope in envelopes { @allows(envelope) }
}

proof fn stays_sound(before: Cluster, after: Cluster, id: Int) {
  require before.is_sound(),
    differ_in(before, after, id),
    after.machines[id].is_right(after.job(), id)
  require before.world().leads_to(after.world())
  claim after.is_sound()

  prove every event in after.agenda.events() { after.expects(event) } by {
    if event is :arrival(envelope) { unfold is_allowed(before.job(), before.machines, envelope) }
  }
}

proof fn survives_arrival(before: Cluster, after: Cluster, envelope: Envelope, sent: [Envelope]) {
  spec id = envelope.to

  require before.is_sound(), before.allows(envelope), differ_in(before, after, id)
  require before.machines[id] is :up(was)
    and after.machines[id] is :up(now)
    and now.has_received(was, envelope, sent)

  claim after.can_send(sent)

  unfold are_sound(before.job(), before.machines)
  unfold is_allowed(before.job(), before.machines, envelope)
  if envelope.message is :report(report) {
    has_finished = before.machines[id].lead() is some(lead)
      and lead.round == envelope.round
      and report is not :crashed
    survives_leading(before, after, id, if has_finished { some(envelope.from) } else { none }, sent)
  } else {
    before.world().survives_node(envelope, after.machines[id].standing())
    prove identical(after.world(), before.world().with_standing(id, after.machines[id].standing()))
    stays_sound(before, after, id)
  }
}

proof fn survives_leading(
  before: Cluster,
  after: Cluster,
  id: Int,
  heard: NodeId?,
  sent: [Envelope],
) {
  require before.is_sound(), differ_in(before, after, id)
  require identical(after.machines[id].standing(), before.machines[id].standing())
  require after.machines[id] is :up(now)
    and now.is_right(before.job(), id)
    and now.has_led(before.machines[id].lead(), heard, sent)
  require before.world().has_heard(heard)
  claim after.can_send(sent)

  if id == leader_id { before.world().survives_leader(after.world().lead, heard) }
  prove identical(after.world(), World { ..before.world(), lead: after.world().lead })
  stays_sound(before, after, id)
}

proof fn survives_crash(before: Cluster, after: Cluster, id: Int) {
  require before.is_sound(), differ_in(before, after, id)
  require before.machines[id] is :up(victim)
    and after.machines[id] is :down(disk)
    and disk.is_left_by(victim)
  claim after.is_sound()

  unfold are_sound(before.job(), before.machines)
  before.world().survives_crash(id, after.machines[id].standing(), after.world().lead)
  prove identical(after.world(), World {
    ..before.world().with_standing(id, after.machines[id].standing()),
    lead: after.world().lead,
  })

  stays_sound(before, after, id)
}
