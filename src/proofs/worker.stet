// What the proofs of a worker's record need, and its callers don't.
part of worker

proof fn time_passes_in_steps(before: Worker, after_work: Worker, after: Worker) {
  require is_time_passing(before, after_work.as_of, after_work)
  require is_time_passing(after_work, after.as_of, after)
  require after_work.as_of
    == if before.status is :on_temporary_recall(work) {
      min(after.as_of, work.until else after.as_of)
    } else {
      before.as_of
    }

  claim is_time_passing(before, after.as_of, after)
}

proof fn told_days_come_true(before: Worker, after: Worker) {
  require is_time_passing(before, after.as_of, after)

  claim after.has_seniority()
    == (before.has_seniority() and not has_passed(before.rights_end_on(), after.as_of))
  claim if after.has_seniority() { after.rights_end_on() == before.rights_end_on() }
  claim loses_no_days(before, after) and gains_just_days_worked(before, after)
}
