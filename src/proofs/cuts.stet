// What the proofs of a plan need, and its callers don't.
part of cuts

import ../cut_rules { has_no_junior_in, positions_held }

spec fn losses_of(losses: [Loss], worker: Worker) -> Int {
  losses.count(loss => identical(loss.worker, worker))
}

// The cuts have been made, and nobody has moved yet.
spec fn is_cut(roster: Roster, cuts: [Cut], losses: [Loss], crews: [Crew]) -> Bool {
  are_crews_of(roster.terms, crews)
    and are_crews_after(roster, losses, [], crews)
    and crews.all(crew => crew.workers.size == positions_left(roster, cuts, crew.job))
    and losses.all(loss => loss.in_step is none)
    and are_taken_from_the_end(roster, losses, crews)
}

spec fn are_taken_from_the_end(roster: Roster, losses: [Loss], crews: [Crew]) -> Bool {
  every loss in losses {
    roster.terms.jobs.has(loss.job) and every crew in crews {
      if crew.job == loss.job { not crew.has_junior_to(loss.worker) }
    }
  }
}

proof fn cuts_take_the_most_junior(roster: Roster, cuts: [Cut], losses: [Loss], crews: [Crew]) {
  require is_cut(roster, cuts, losses, crews)

  claim are_most_junior(roster, losses)

  prove every loss in losses { times_lost(losses, loss.worker, loss.job) > 0 }
  prove every loss in losses {
    every crew in crews {
      if crew.job == loss.job {
        has_no_junior_in(roster, losses, [], loss.worker, loss.job)
          and regulars(roster, loss.job).count_of(loss.worker) > 0
      }
    }
  }
}

proof fn order_of_losses_is_ignored(
  roster: Roster,
  a: [Loss],
  b: [Loss],
  steps: [Step],
  crews: [Crew],
) {
  require is_permutation(b, a)

  claim if are_most_junior(roster, a) { are_most_junior(roster, b) }
  claim if displace_real_holders(roster, a, steps) { displace_real_holders(roster, b, steps) }
  claim if are_crews_after(roster, a, steps, crews) { are_crews_after(roster, b, steps, crews) }

  prove every worker: Worker {
    every job: Job { times_lost(a, worker, job) == times_lost(b, worker, job) }
  }
}

spec fn is_last_member(crews: [Crew], worker: Worker, job: Job) -> Bool {
  any crew in crews {
    crew.job == job and crew.workers.count_of(worker) > 0 and not crew.has_junior_to(worker)
  }
}

proof fn last_member_is_most_junior(
  roster: Roster,
  losses: [Loss],
  steps: [Step],
  crews: [Crew],
  worker: Worker,
  job: Job,
) {
  require are_crews_of(roster.terms, crews), are_crews_after(roster, losses, steps, crews)
  require is_last_member(crews, worker, job)

  claim positions_held(roster, losses, steps, worker, job) > 0
  claim has_no_junior_in(roster, losses, steps, worker, job)

  prove every crew in crews {
    every other: Worker {
      if crew.workers.count_of(other) > 0 and crew.ranking.is_senior(worker, other) {
        crew.has_junior_to(worker)
      }
    }
  } by {
    count_of_identical(crew.workers, other)
  }
}

proof fn everyone_starts_in_one_crew(roster: Roster, crews: [Crew], worker: Worker) {
  require are_crews_of(roster.terms, crews)
  require every crew in crews { is_permutation(crew.workers, regulars(roster, crew.job)) }

  claim jobs_held(crews, worker)
    == Int(roster.workers.count_of(worker) > 0 and worker.status is :working)

  spec had_job = roster.workers.count_of(worker) > 0 and worker.status is :working
  count_of_identical(roster.workers, worker)
  nobody_is_listed_twice(roster.workers, worker)
  prove every crew in crews {
    crew.workers.count_of(worker) == Int(had_job and crew.job.name == worker.job.name)
  } by {
    permutation_count_of(crew.workers, regulars(roster, crew.job), worker)
  }

  if had_job {
    prove roster.terms.jobs.has(worker.job)
    if roster.terms.jobs.find_where(job => job == worker.job) is some(at) {
      prove every i, crew in crews { i == at or crew.job.name != worker.job.name }
      sum_differs_at(crews, at, crew => crew.workers.count_of(worker), _ => 0)
    }
  }
}

proof fn nobody_is_listed_twice(workers: [Worker], worker: Worker) {
  require workers.all_distinct(each => each.number)

  claim workers.count_of(worker) <= 1

  if workers.size > 0 {
    nobody_is_listed_twice(workers[..workers.size - 1], worker)
    count_of_identical(workers[..workers.size - 1], worker)
  }
}
