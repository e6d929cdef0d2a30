// What each round is for, and what its messages should say, given the model. Only claims use it.
//
// A message that's right stays right, however late or often it comes, since its round says which
// part of the run it's about.
part proofs/script

import ./model { Job, Layout }
import ./particle { Particle }
import ./protocol { Envelope, Order, Report, Round }

// How many steps are completed, counting the release, and what the nodes are doing.
pub spec data Stage { completed: Int, act: Act }

pub spec type Act =
  | restoring
  | moving
  | gathering
  | surveying
  | adopting
  | regathering
  | saving
  | collecting

pub spec fn stage_of(job: Job, round: Round) -> Stage {
  nth_stage(job, round.resumed, round.number)
}

pub spec fn nth_stage(job: Job, resumed: Int, number: Int) -> Stage {
  opaque

  decreases number

  if number <= 1 { return Stage { completed: resumed, act: :restoring } }
  next_stage(job, nth_stage(job, resumed, number - 1))
}

pub spec fn next_stage(job: Job, stage: Stage) -> Stage {
  step = stage.completed
  match stage.act {
    :restoring | :saving => next_step(job, step)
    :moving => Stage { ..stage, act: :gathering }
    :gathering if job.calls_for_survey(job.moved(step)) => Stage { ..stage, act: :surveying }
    :surveying if job.calls_for_recut(job.moved(step)) => Stage { ..stage, act: :adopting }
    :adopting => Stage { ..stage, act: :regathering }
    :gathering | :surveying | :regathering => once_completed(job, step)
    :collecting => stage
  }
}

pub spec fn once_completed(job: Job, step: Int) -> Stage {
  if step % job.policy.save_every != 0 { return next_step(job, step + 1) }
  Stage { completed: step + 1, act: :saving }
}

pub spec fn next_step(job: Job, completed: Int) -> Stage {
  Stage { completed, act: if completed > job.forecast.steps { :collecting } else { :moving } }
}

// The part of the model that a round is about.
pub spec fn layout_in(job: Job, round: Round) -> Layout {
  opaque

  layout_at(job, stage_of(job, round))
}

pub spec fn layout_at(job: Job, stage: Stage) -> Layout {
  Stage { completed, act } = stage
  match act {
    :restoring | :saving | :collecting => job.after(completed)
    :moving | :gathering | :surveying => job.moved(completed)
    :adopting | :regathering => job.recut(job.moved(completed))
  }
}

pub spec fn is_right(job: Job, envelope: Envelope) -> Bool {
  Envelope { from, to, round, message } = envelope
  match message {
    :order(order) => is_right_order(job, round, to, order)
    :report(report) => is_right_report(layout_in(job, round), from, report)
    :fetch => from != to
    :parcel(parcel) => is_permutation(parcel, layout_in(job, round).between(from, to))
  }
}

pub spec fn is_right_order(job: Job, round: Round, node: Int, order: Order) -> Bool {
  round.number >= 1 and is_order_for(stage_of(job, round), layout_in(job, round), node, order)
}

pub spec fn is_order_for(stage: Stage, layout: Layout, node: Int, order: Order) -> Bool {
  Stage { completed, act } = stage
  match order {
    :restore(save, territories) =>
      act is :restoring and save == completed and territories.rectangles == layout.rectangles
    :save(save, _) => act is :saving and save == completed
    :release(searches) => act is :moving and completed == 0 and searches == layout.searches
    :advance(searches) => act is :moving and completed > 0 and searches == layout.searches
    :gather(senders) => act is :gathering | :regathering and are_senders(layout, node, senders)
    :survey => act is :surveying
    :adopt(recut) => act is :adopting and recut.territories.rectangles == layout.rectangles
    :collect => act is :collecting
  }
}

// Whether they include every other node that has a particle for this one.
pub spec fn are_senders(layout: Layout, node: Int, senders: [Int]) -> Bool {
  not names(senders, node) and every move in layout.moves {
    if move.to == node and move.from != node { names(senders, move.from) }
  }
}

pub spec fn names(nodes: [Int], node: Int) -> Bool {
  any each in nodes { each == node }
}

pub spec fn is_right_report(layout: Layout, node: Int, report: Report) -> Bool {
  match report {
    :done | :crashed => true
    :set_aside(receivers, taken) => taken == layout.taken_by(node)
      and not names(receivers, node)
      and every move in layout.moves {
        if move.from == node and move.to != node { names(receivers, move.to) }
      }
    :gathered(census) => census.tally.is_of(layout.share(node))
      and census.arrived == layout.moves.count(move => move.to == node and move.from != node)
    :positions(points) => is_permutation(
      points,
      layout.share(node).filter(each => each.fate == :afloat).map(each => each.at),
    )
    :particles(particles) => is_permutation(particles, layout.share(node))
  }
}
