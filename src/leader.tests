// When the leader repeats itself, restores and gives up. The proofs allow it to do so at any time.
import ./protocol { Census }
import ./samples { charted }
import ./tally { Tally }

fn pond() -> Forecast {
  Forecast { sea: charted(["."]), particles: 2, steps: 9, seed: 1 }
}

// A leader of two nodes that has just started, and told them to restore.
fn started() -> Leader {
  policy = Policy { nodes: 2, threshold: 100 }
  var head = Leader.new(proof_only(Job { forecast: pond(), policy }), policy, Ledger.new())
  _ = head.restore(pond())
  head
}

fn Leader.hear(edit self, from: NodeId, take report: Report) -> List<Envelope> {
  round = @round
  @on_report(pond(), from, round, report)
}

fn Leader.hear_both(edit self, report: Report) {
  for from in 0..2 { _ = @hear(from, report) }
}

// Finishes a restore, lets the next round time out, and returns how many ticks it waited in vain.
fn Leader.time_out(edit self) -> Int {
  if @phase is :restoring { @hear_both(:done) }
  epoch = @ledger.epoch
  var ticks = 0
  loop {
    _ = @on_tick(pond()) catch _ { panic("it restores long before it gives up") }
    if @ledger.epoch > epoch { return ticks }
    ticks += 1
  }
}

test "an order is repeated from the second tick on, to those that haven't answered" {
  var head = started()
  expect head.on_tick(pond()).is_empty()
  expect head.on_tick(pond()).map(each => each.to) == [0, 1]
  expect head.hear(0, :done).is_empty()
  expect head.on_tick(pond()).map(each => each.to) == [1]
}

test "word of a crash brings a restore at once, unless it's about an earlier round" {
  var head = started()
  earlier = head.round
  head.hear_both(:done)
  expect head.on_report(pond(), 1, earlier, :crashed).is_empty()
  expect head.hear(1, :crashed).map(each => each.message is :order(:restore(0, _))) == [true, true]
  expect head.ledger.epoch == 2
}

test "word of a crash counts even from a node that has reported" {
  var head = started()
  _ = head.hear(1, :done)
  expect head.hear(1, :crashed).size == 2 and head.ledger.epoch == 2
}

test "the wait before a restore doubles each time that it runs out, and halves at a save" {
  var head = started()
  expect [head.time_out(), head.time_out(), head.time_out()] == [4, 8, 16]

  census = Census { tally: Tally { afloat: 1 }, arrived: 0 }
  for report in [Report.done, :set_aside([], []), :gathered(census), :done] {
    head.hear_both(report)
  }

  expect head.ledger.saved.size == 1
  expect head.time_out() == 16
}

test "it gives up on a round after an hour" {
  var head = started(), waited = 0s
  while waited < 1h {
    expect head.on_tick(pond()) succeeds
    waited += tick
  }

  expect head.on_tick(pond()) fails GaveUp {}
}
