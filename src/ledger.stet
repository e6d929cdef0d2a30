// What the leader keeps on its disk: its epoch, and an entry for each step up to the last save.
import ./history { Entry, last_cut }
import ./lockstep { Lead }
import ./model { Job }
import ./territories { Territories }

// A save counts once its step is in `saved`. A long run may have a crash or a restore every few
// steps, so neither may take longer as that list grows. That's why it's frozen, which makes a copy
// free, and why its last territories are kept beside it.
pub type Ledger {
  pub readonly epoch: Int = 0,
  pub readonly saved: Frozen<List<Entry>> = Frozen.of([]),
  pub readonly territories: Territories? = none,  // none until a recut is saved
}

pub spec fn Ledger.is_right(self, job: Job) -> Bool {
  job.has_history(@saved) and @territories == last_cut(@saved)
}

pub spec fn Ledger.lead(self) -> Lead {
  Lead { epoch: @epoch, saved: @saved.size, round: none, reports: Map() }
}

pub fn Ledger.new() -> Ledger { Ledger {} }

pub fn Ledger.begin_epoch(edit self) { @epoch += 1 }

pub fn Ledger.record(edit self, entries: [Entry]) {
  claim @saved.value == old @saved.value + entries and @epoch == old @epoch
  claim if old @territories == last_cut(old @saved) { @territories == last_cut(@saved) }

  if history.latest_territories(entries) is some(latest) { @territories = latest }
  @saved.edit_value(saved => saved.extend(entries))
}
