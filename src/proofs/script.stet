// Why each round takes up the particles where the last left them.
part of script

// The model only goes on to adopt a recut that's called for.
pub proof fn keeps_to_model(job: Job, round: Round) {
  spec stage = stage_of(job, round)
  claim stage.completed >= 0 and job.is_sound(layout_in(job, round))
  claim (stage.act is :restoring) == (round.number <= 1)
  claim if stage.act is :adopting | :regathering { job.calls_for_recut(job.moved(stage.completed)) }

  stages_are_called_for(job, round.resumed, round.number)

  // A round is about the step that's under way, or the one before it.
  job.keeps_to_paths(stage.completed)
  if stage.completed > 0 { job.keeps_to_paths(stage.completed - 1) }
}

proof fn stages_are_called_for(job: Job, resumed: Int, number: Int) {
  decreases number

  spec stage = nth_stage(job, resumed, number)
  claim stage.completed >= resumed and (stage.act is :restoring) == (number <= 1)
  claim if stage.act is :adopting | :regathering { job.calls_for_recut(job.moved(stage.completed)) }

  if number > 1 { stages_are_called_for(job, resumed, number - 1) }
}

pub proof fn takes_up(job: Job, last: Round, round: Round) {
  require round.follows(last), last.number >= 1

  spec stage = stage_of(job, round)
  claim stage == next_stage(job, stage_of(job, last))
  claim (stage.act is :gathering | :regathering) == (stage_of(job, last).act is :moving | :adopting)
  claim match stage.act {
    :moving => layout_in(job, last) == job.after(stage.completed)
      and layout_in(job, round) == job.moved(stage.completed)
    :adopting => layout_in(job, round) == job.recut(layout_in(job, last))
    else => layout_in(job, round) == layout_in(job, last)
  }

  keeps_to_model(job, last)
}
