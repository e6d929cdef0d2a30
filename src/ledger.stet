// What the leader keeps on its disk: its epoch, and an entry for each step up to the last save.
import ./geometry { Rectangle }
import ./history { Entry, latest_cut_spec }
import ./lockstep { Lead }
import ./model { Job }
import ./quantities { Count }
import ./territories { Territories }

// A save counts once its step is in `saved`. A long run may have a crash or a restore every few
// steps, so neither may take longer as that list grows. That's why it's frozen, which makes a copy
// free, and why its latest cut is kept beside it.
pub type Ledger {
  pub readonly epoch: Int = 0,
  pub readonly saved: Frozen<List<Entry>> = Frozen.of([]),
  latest_cut: Territories? = none,  // none until a recut is saved
}

pub spec fn Ledger.is_right(self, job: Job) -> Bool {
  job.has_history(@saved) and @latest_cut == latest_cut_spec(@saved)
}

pub spec fn Ledger.lead(self) -> Lead {
  Lead { epoch: @epoch, saved: @saved.size, round: none, reports: Map() }
}

pub fn Ledger.new() -> Ledger { Ledger {} }

pub fn Ledger.begin_epoch(edit self) { @epoch += 1 }

// How often the nodes have gone back to a save. Each time begins an epoch, and so does the start of
// the run, which doesn't count. A counter in the leader's memory would be lost when it crashed.
pub fn Ledger.restores(self) -> Int { @epoch - 1 }

pub fn Ledger.record(edit self, entries: [Entry]) {
  claim @saved.value == old @saved.value + entries and @epoch == old @epoch
  claim if old @latest_cut == latest_cut_spec(old @saved) { @latest_cut == latest_cut_spec(@saved) }

  if history.latest_cut(entries) is some(latest) { @latest_cut = latest }
  @saved.edit_value(saved => saved.extend(entries))
}

// The territories that the nodes had at the last save.
pub fn Ledger.territories(self, area: Rectangle, nodes: Count) -> Territories {
  history.cut_or_even_shares(@latest_cut, area, nodes)
}
