// Counts empty positions by job, for both a cut's vacancies and the openings that `fill` is given.
pub module

part proofs/positions

import ./agreement { Count, Job }

// A job's positions that a plan leaves empty.
pub data Unfilled { job: Job, positions: i128 }

// Adds up the entries that name the job, whose total may not fit in an Int. `unpack` gives an
// entry's job and its number of positions.
internal fn total_in<Entry>(
  job: Job,
  entries: [Entry],
  unpack: pure fn(Entry) -> (Str, Count),
) -> i128 {
  entries.sum(entry => {
    (name, positions) = unpack(entry)
    i128(if name == job.name { positions } else { 0 })
  })
}

// Given what's left in every job, this lists the jobs that have anything left.
internal fn list_unfilled(counts: [Unfilled]) -> List<Unfilled> {
  counts.filter(left => left.positions > 0)
}
