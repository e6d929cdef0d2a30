// How the leader unpacks a round's reports, once it has one from each node, in order of id.
part proofs/reports

import ./forecast { Forecast }
import ./geometry { Point }
import ./history { Entry }
import ./model { Job, Layout, Move, adds_up, pools, totals_up }
import ./particle { Particle }
import ./protocol { Census, Order, Report }
import ./script { are_senders, is_right_report, names }
import ./searching { loss }
import ./territories { NodeId }

// Turns each node's list of receivers into each node's list of senders.
pub fn gather_orders(reports: [Report]) -> List<Order> {
  claim result.size == reports.size and every report in reports { report is :set_aside(_, _) }
  claim every node, order in result {
    order is :gather(from)
      and every sender in 0..reports.size { names(from, sender) == sends_to(reports[sender], node) }
  }

  var senders = List.filled(reports.size, List<NodeId>())
  for sender, report in reports {
    :set_aside(receivers, _) = report else panic("a move is answered with its receivers")
    for at, receiver in receivers {
      invariant every node, from in senders {
        every each in 0..reports.size {
          names(from, each)
            == if each == sender {
              names(receivers[..at], node)
            } else {
              each < sender and sends_to(reports[each], node)
            }
        }
      }

      senders[receiver].push(sender)
    }
  }

  senders.map(each => Order.gather(each))
}

// The weight that each of the step's searches took, on all the nodes together.
pub fn total_taken(reports: [Report]) -> List<Int> {
  claim every report in reports { report is :set_aside(_, _) }
  claim reports.size > 0 and result.size == taken_in(reports[0]).size
  claim every turn, weight in result {
    weight == reports.sum(report => taken_in(report).get(turn) else 0)
  }

  shares = reports.map(report => {
    :set_aside(_, taken) = report else panic("a move is answered with what its searches took")
    taken
  })

  List.filled_by(shares[0].size, turn => shares.sum(taken => taken[turn]))
}

pub fn censuses(reports: [Report]) -> List<Census> {
  claim result.size == reports.size
    and every node, census in result { reports[node] == :gathered(census) }

  reports.map(report => {
    :gathered(census) = report else panic("a gather is answered with a census")
    census
  })
}

pub fn positions(reports: [Report]) -> List<Point> {
  claim every report in reports { report is :positions(_) }
  claim result == reports.flat_map(report => points_in(report))

  reports.flat_map(report => {
    :positions(points) = report else panic("a survey is answered with positions")
    points
  })
}

// Since no code can put a particle off its path, a cloud that passes the test here is the one that
// a single machine would have.
pub fn whole_cloud(forecast: Forecast, reports: [Report]) -> List<Particle> {
  claim result.size == forecast.particles
  claim every id, each in result {
    each.id == id and (each.fate != :afloat or each.age == forecast.steps)
  }

  claim every report in reports { report is :particles(_) }
  claim is_permutation(result, reports.flat_map(report => particles_in(report)))

  var cloud = List<Particle>()
  for report in reports {
    :particles(particles) = report else panic("a collect is answered with particles")
    cloud.extend(particles)
  }

  cloud.sort_by_int(each => each.id)
  if not is_whole(forecast, cloud) { panic("a particle was lost, repeated or left behind") }
  cloud
}

fn is_whole(forecast: Forecast, cloud: [Particle]) -> Bool {
  for id, each in cloud {
    is_up_to_date = if each.is_afloat() {
      each.age == forecast.steps
    } else {
      each.age <= forecast.steps
    }

    if each.id != id or not is_up_to_date { return false }
  }

  cloud.size == forecast.particles
}
