// What the proofs of both plans need about the positions that they leave empty.
part of positions

// If each job's count is what a plan's rules say is left there, the list has just the right jobs.
internal proof fn unfilled_are_listed(
  jobs: [Job],
  counts: [Unfilled],
  left_in: pure fn(Job) -> Int,
) {
  require counts.size == jobs.size
  require every at, left in counts { left.job == jobs[at] and left.positions == left_in(left.job) }

  claim list_unfilled(counts).map(left => left.job) == jobs.filter(job => left_in(job) > 0)
  claim list_unfilled(counts).all(left => left.positions == left_in(left.job))

  if jobs.size > 0 {
    unfilled_are_listed(jobs[..jobs.size - 1], counts[..counts.size - 1], left_in)
  }
}
