// Simulated time: events wait here, and happen in the order that they fall due.

pub type Agenda<T> {
  pub readonly now: Duration = 0s,
  waiting: Heap<Appointment<T>> = Heap(),
  added: Int = 0,
}

// `serial` breaks ties, so that a run can be repeated exactly.
data Appointment<T> { due: Duration, serial: Int, event: T }

pub spec fn Agenda.events(self) -> [T] { @waiting.items().map(each => each.event) }

pub fn Agenda.new<T>() -> Agenda<T> { Agenda {} }

pub fn Agenda.add(edit self, delay: Duration, take event: T) {
  claim is_permutation(@events(), (old self).events() + [event])

  @waiting.push(Appointment { due: @now + delay, serial: @added, event }, is_sooner)
  @added += 1
}

// Moves the clock on to the next event, and returns that.
pub fn Agenda.next(edit self) -> T? {
  claim if result is some(event) { is_permutation(@events() + [event], (old self).events()) }

  Appointment { due, event, .. } = try @waiting.pop(is_sooner)
  @now = due
  event
}

fn is_sooner<T>(a: Appointment<T>, b: Appointment<T>) -> Bool {
  (a.due, a.serial) < (b.due, b.serial)
}

test "events come in order of time, and then in the order that they were added" {
  var agenda = Agenda.new<Int>()
  for (delay, event) in [(5ms, 1), (2ms, 2), (5ms, 3)] { agenda.add(delay, event) }
  expect agenda.next() == 2
  agenda.add(3ms, 4)
  expect [agenda.next(), agenda.next(), agenda.next(), agenda.next()] == [1, 3, 4, none]
  expect agenda.now == 5ms
}
