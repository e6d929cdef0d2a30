// The simulated network, which decides when each message arrives, and how many times.
import random
import ./protocol { Envelope }

pub type Percent = Int where 0 <= it <= 100

// The chances that a message is lost, that it's sent twice, and that a copy is held up.
pub data Flaws { loss: Percent = 0, repeats: Percent = 0, late: Percent = 0 }

pub data Traffic { sent: Int = 0, lost: Int = 0 }

pub type Network { flaws: Flaws, dice: random.Rng, pub readonly traffic: Traffic = Traffic {} }

const longest_usual_ms = 10
const longest_late_ms = 2000

pub fn Network.new(flaws: Flaws, take dice: random.Rng) -> Network { Network { flaws, dice } }

// The delay of each copy that arrives. What a node sends to itself never meets the network.
pub fn Network.transmit(edit self, envelope: Envelope) -> List<Duration> {
  if envelope.from == envelope.to { return [0s] }

  @traffic.sent += 1
  if @happens(@flaws.loss) {
    @traffic.lost += 1
    return []
  }

  if @happens(@flaws.repeats) { [@delay(), @delay()] } else { [@delay()] }
}

fn Network.delay(edit self) -> Duration {
  longest = if @happens(@flaws.late) { longest_late_ms } else { longest_usual_ms }
  Duration.from_ms(@dice.between(1, longest))
}

fn Network.happens(edit self, chance: Percent) -> Bool { @dice.below(100) < chance }

test "messages are lost, repeated and held up about as often as was asked" {
  var network = Network.new(Flaws { loss: 20, repeats: 50, late: 10 }, random.new(1))
  copies = List.filled_by(1000, _ => {
    network.transmit(Envelope {
      from: 0,
      to: 1,
      round: protocol.Round { epoch: 1, number: 1 },
      message: :fetch,
    })
  })

  expect network.traffic == Traffic { sent: 1000, lost: copies.count(delays => delays.is_empty()) }
  expect 160 < network.traffic.lost < 240
  expect 350 < copies.count(delays => delays.size == 2) < 450
  expect 80 < copies.flat_map(delays => delays).count(delay => delay > 10ms) < 160
}
