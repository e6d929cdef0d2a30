import ./geometry { Point }
import ./policy { Policy }
import ./protocol { Message }
import ./samples { charted, search_of }

// Three particles start in node 0's half of the sea, and cross into node 1's in one step.
fn crossing() -> Forecast {
  Forecast { sea: charted([">."]), particles: 3, steps: 1, seed: 1 }
}

fn joined(id: NodeId) -> Worker {
  job: ProofOnly<Job> =
    proof_only(Job { forecast: crossing(), policy: Policy { nodes: 2, threshold: 0 } })
  Worker.new(job, id, Territories.cut(crossing().sea.area(), 2, []))
}

fn nth(number: Int) -> Round { Round { epoch: 1, number } }

fn Worker.obey(edit self, forecast: Forecast, round: Int, order: Order) -> List<Envelope> {
  var shelf = Shelf.new()
  @on_order(forecast, edit shelf, nth(round), order)
}

fn fetch_by(from: NodeId, round: Int) -> Envelope {
  Envelope { from, to: 1 - from, round: nth(round), message: :fetch }
}

fn messages(envelopes: [Envelope]) -> List<Message> { envelopes.map(each => each.message) }

fn parcel_in(envelopes: [Envelope]) -> List<Particle> {
  [:parcel(parcel)] = messages(envelopes) else panic("a parcel was sent")
  parcel
}

test "a node releases its share, and the owner fetches it" {
  var west = joined(0), east = joined(1)
  expect messages(west.obey(crossing(), 1, :release([]))) == [:report(:set_aside([], []))]
  expect messages(east.obey(crossing(), 1, :release([]))) == [:report(:set_aside([0], []))]
  expect west.obey(crossing(), 2, :gather([1])) == [fetch_by(0, round: 2)]

  parcel = parcel_in(east.on_fetch(fetch_by(0, round: 2)))
  expect messages(west.on_parcel(1, nth(2), parcel))
    == [:report(:gathered(Census { tally: Tally { afloat: 3 }, arrived: 1 }))]
  expect west.particles.map(each => each.id) == [0, 2, 1]
  expect east.particles.is_empty()
}

test "particles that cross the border are set aside for one round only" {
  var west = joined(0)
  _ = west.obey(crossing(), 1, :release([]))
  expect messages(west.obey(crossing(), 2, :advance([]))) == [:report(:set_aside([1], []))]
  expect west.particles.is_empty()
  expect parcel_in(west.on_fetch(fetch_by(1, round: 3))).map(each => each.id) == [0, 2]
  expect west.on_fetch(fetch_by(1, round: each(2, 4))).is_empty()
}

test "particles that beach over the border stay" {
  dead_end = Forecast { ..crossing(), sea: charted([">#"]) }
  var west = joined(0)
  _ = west.obey(dead_end, 1, :release([]))
  expect messages(west.obey(dead_end, 2, :advance([]))) == [:report(:set_aside([], []))]
  expect Tally.of(west.particles) == Tally { beached: 2 }
}

test "a parcel is taken once, in its own round, from a sender that's awaited" {
  var west = joined(0)
  parcel = [release(crossing(), 1)]
  _ = west.obey(crossing(), 1, :gather([1, 2]))
  for (from, round) in [(1, 0), (1, 2), (3, 1)] { _ = west.on_parcel(from, nth(round), parcel) }
  expect west.particles.is_empty()

  for _ in 0..2 { expect west.on_parcel(1, nth(1), parcel).is_empty() }
  expect west.particles == parcel
}

test "a repeated order is answered but not carried out again, and an old one is ignored" {
  var west = joined(0)
  first = west.obey(crossing(), 1, :release([]))
  expect west.obey(crossing(), 1, :release([])) == first
  _ = west.obey(crossing(), 2, :gather([]))
  expect west.obey(crossing(), 1, :release([])).is_empty()
  expect west.particles.size == 2
}

test "leavers are searched too, and a repeated order doesn't search again" {
  var west = joined(0)
  _ = west.obey(crossing(), 1, :release([]))
  searches = [
    search_of((100, 0, 200, 100), detection: 80),
    search_of((0, 0, 200, 100), detection: 50),
  ]
  for _ in 0..2 {
    expect messages(west.obey(crossing(), 2, :advance(searches)))
      == [:report(:set_aside([1], [1_600_000, 200_000]))]
  }

  expect parcel_in(west.on_fetch(fetch_by(1, round: 3))).map(each => Int(each.weight))
    == [100_000, 100_000]
}

test "a restore brings back the particles as they were saved" {
  var west = joined(0), shelf = Shelf.new()
  _ = west.on_order(crossing(), edit shelf, nth(1), :release([]))
  saved = west.particles
  _ = west.on_order(crossing(), edit shelf, nth(2), :save(completed: 1, keep: 0))
  _ = west.on_order(crossing(), edit shelf, nth(3), :advance([]))

  var again = joined(0)
  _ = again.on_order(crossing(), edit shelf, nth(1), :restore(completed: 1, again.territories))
  expect again.particles == saved and saved.size == 2
}

test "a restore forgets the leavers, and takes the territories that it's given" {
  var west = joined(0)
  _ = west.obey(crossing(), 1, :release([]))
  _ = west.obey(crossing(), 2, :advance([]))
  others = Territories.cut(crossing().sea.area(), 2, [Point { x: 10, y: 10 }])
  _ = west.obey(crossing(), 3, :restore(completed: 0, others))
  expect west.on_fetch(fetch_by(1, round: 3)).is_empty()
  expect west.territories.rectangles == others.rectangles
  expect others.rectangles != joined(0).territories.rectangles
}
