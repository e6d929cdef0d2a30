// Why the model keeps every particle on its path.
part of model

proof fn advance_is_sound(job: Job, before: Layout, step: Int) {
  require step >= 0, job.is_sound(before), step == 0 or job.is_at(before, step - 1)
  claim job.is_sound(job.advanced(before, step)) and job.is_at(job.advanced(before, step), step)

  unfold job.advanced(before, step)
  prove job.is_at(job.advanced(before, step), step)
}

proof fn recut_is_sound(job: Job, moved: Layout, step: Int) {
  require job.is_sound(moved), job.is_at(moved, step)
  claim job.is_sound(job.recut(moved)) and job.is_at(job.recut(moved), step)

  unfold job.recut(moved)
}
