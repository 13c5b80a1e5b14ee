// What the proofs of a plan to fill openings need, and its callers don't.
part of openings

import ../opening_rules {
  asked_for, fills_oldest_opening, gets_at_least, goes_to_a_junior, goes_to_own_worker,
  is_available, is_first_available, is_next_job, is_next_step, openings_left, times_filled,
  times_vacated, vacates,
}
import ../positions { unfilled_are_listed }
import ../ranking { Ranking }
import ../recall_rules { may_fill }
import ../seniority_rules { may_answer, own_job }
import ../worker { Offer }

spec fn are_unavailable(without: [ClockNumber], steps: [Step], numbers: Set<ClockNumber>) -> Bool {
  every number: ClockNumber {
    numbers.has(number) == (without.has(number) or steps.any(step => step.worker.number == number))
  }
}

spec fn Queue.holds_order_from(self, roster: Roster) -> Bool {
  Ranking.of_job(roster.terms, @job).orders(@workers)
    and is_permutation(@workers, roster.workers.filter(worker => {
      may_answer(worker, Offer { job: @job }) and worker.qualifications.has(@job.name)
    }))
}

spec fn Queue.counts_openings(self, requests: [Request], steps: [Step]) -> Bool {
  @new_positions == asked_for(requests, @job)
    and @filled == times_filled(steps, @job)
    and @vacated_in.size == times_vacated(steps, @job)
    and every nth, at in @vacated_in {
      at < steps.size and vacates(steps[at], @job) and times_vacated(steps[..at], @job) == nth
    }
}

spec fn Queue.has_skipped_only(self, unavailable: Set<ClockNumber>) -> Bool {
  @next <= @workers.size and every at in 0..@next { unavailable.has(@workers[at].number) }
}

spec fn Queue.has_skipped(self, unavailable: Set<ClockNumber>) -> Bool {
  @has_skipped_only(unavailable)
    and (@next == @workers.size or not unavailable.has(@workers[@next].number))
}

spec fn are_queues_after(
  roster: Roster,
  requests: [Request],
  steps: [Step],
  unavailable: Set<ClockNumber>,
  queues: [Queue],
) -> Bool {
  queues.size == roster.terms.jobs.size and every at, queue in queues {
    queue.job == roster.terms.jobs[at]
      and queue.holds_order_from(roster)
      and queue.counts_openings(requests, steps)
      and queue.has_skipped(unavailable)
  }
}

spec fn Queue.has_recorded(
  self,
  before: Queue,
  step: Step,
  at: Size,
  unavailable: Set<ClockNumber>,
) -> Bool {
  @job == before.job
    and @new_positions == before.new_positions
    and identical(@workers, before.workers)
    and @filled == before.filled + Int(step.job.name == @job.name)
    and (if vacates(step, @job) {
      @vacated_in == before.vacated_in + [at]
    } else {
      @vacated_in == before.vacated_in
    })
    and if before.has_skipped_only(unavailable) { @has_skipped(unavailable) }
}

proof fn queue_keeps_count(
  requests: [Request],
  steps: [Step],
  step: Step,
  unavailable: Set<ClockNumber>,
  before: Queue,
  after: Queue,
) {
  require steps.size <= 1 << 48, before.counts_openings(requests, steps)
  require after.has_recorded(before, step, steps.size, unavailable)

  claim after.counts_openings(requests, steps + [step])
}

proof fn queues_keep_up(
  roster: Roster,
  requests: [Request],
  steps: [Step],
  step: Step,
  was_unavailable: Set<ClockNumber>,
  unavailable: Set<ClockNumber>,
  before: [Queue],
  after: [Queue],
) {
  require steps.size <= 1 << 48, after.size == before.size
  require are_queues_after(roster, requests, steps, was_unavailable, before)
  require every number in was_unavailable { unavailable.has(number) }
  require every at, queue in after {
    queue.has_recorded(before[at], step, steps.size, unavailable)
  }

  claim are_queues_after(roster, requests, steps + [step], unavailable, after)

  prove every at, queue in after { queue.counts_openings(requests, steps + [step]) } by {
    queue_keeps_count(requests, steps, step, unavailable, before[at], queue)
  }
}

proof fn next_worker_is_first_available(
  roster: Roster,
  without: [ClockNumber],
  steps: [Step],
  unavailable: Set<ClockNumber>,
  queue: Queue,
) {
  require are_unavailable(without, steps, unavailable)
  require queue.holds_order_from(roster), queue.has_skipped(unavailable)

  claim if queue.next < queue.workers.size {
    is_first_available(roster, without, steps, queue.workers[queue.next], queue.job)
  } else {
    every worker in roster.workers { not is_available(without, steps, worker, queue.job) }
  }
}

proof fn queues_show_what_can_be_filled(
  roster: Roster,
  requests: [Request],
  without: [ClockNumber],
  steps: [Step],
  unavailable: Set<ClockNumber>,
  queues: [Queue],
) {
  require are_unavailable(without, steps, unavailable)
  require are_queues_after(roster, requests, steps, unavailable, queues)

  claim every at, job in roster.terms.jobs {
    queues[at].can_fill() == can_be_filled(roster, requests, without, steps, job)
  } by {
    next_worker_is_first_available(roster, without, steps, unavailable, queues[at])
  }

  claim every at, job in roster.terms.jobs {
    queues[at].is_for_own_worker() == goes_to_own_worker(roster, without, steps, job)
  } by {
    prove queues[at].job == job
    queue_shows_whose_job_it_is(roster, without, steps, unavailable, queues[at])
  }
}

// Only one worker is first in line for a job, so its queue shows whether it goes to its own.
proof fn queue_shows_whose_job_it_is(
  roster: Roster,
  without: [ClockNumber],
  steps: [Step],
  unavailable: Set<ClockNumber>,
  queue: Queue,
) {
  require are_unavailable(without, steps, unavailable)
  require queue.holds_order_from(roster), queue.has_skipped(unavailable)

  claim queue.is_for_own_worker() == goes_to_own_worker(roster, without, steps, queue.job)

  next_worker_is_first_available(roster, without, steps, unavailable, queue)
  if queue.next < queue.workers.size {
    first_in_line_decides(roster, without, steps, queue.workers[queue.next], queue.job)
  }
}

proof fn first_in_line_decides(
  roster: Roster,
  without: [ClockNumber],
  steps: [Step],
  worker: Worker,
  job: Job,
) {
  require is_first_available(roster, without, steps, worker, job)

  claim goes_to_own_worker(roster, without, steps, job) == (own_job(worker).name == job.name)

  prove every other in roster.workers {
    if is_first_available(roster, without, steps, other, job) { other.number == worker.number }
  }
}

proof fn next_step_sends_nobody_away(
  roster: Roster,
  requests: [Request],
  without: [ClockNumber],
  steps: [Step],
  step: Step,
) {
  require is_next_step(roster, requests, without, steps, step)

  spec own = own_job(step.worker)

  claim if openings_left(requests, steps, own) > 0
      and is_first_available(roster, without, steps, step.worker, own) {
    step.job.name == own.name or step.job.rate > own.rate
  }

  first_in_line_decides(roster, without, steps, step.worker, step.job)
  prove roster.terms.jobs.has(own)
}

proof fn steps_in_turn_send_nobody_away(
  roster: Roster,
  requests: [Request],
  without: [ClockNumber],
  steps: [Step],
) {
  require are_in_turn(roster, requests, without, steps)

  claim send_nobody_away(roster, requests, without, steps)

  prove every at, step in steps {
    own = own_job(step.worker)
    if openings_left(requests, steps[..at], own) > 0
        and is_first_available(roster, without, steps[..at], step.worker, own) {
      step.job.name == own.name or step.job.rate > own.rate
    }
  } by {
    next_step_sends_nobody_away(roster, requests, without, steps[..at], step)
  }
}

// Pay never rises along a plan, so whoever has been placed got as much as any opening that's left.
spec fn is_fair_so_far(
  roster: Roster,
  requests: [Request],
  without: [ClockNumber],
  steps: [Step],
) -> Bool {
  every job in roster.terms.jobs { is_fair_in(roster, requests, without, steps, job) }
}

spec fn is_fair_in(
  roster: Roster,
  requests: [Request],
  without: [ClockNumber],
  steps: [Step],
  job: Job,
) -> Bool {
  (if can_be_filled(roster, requests, without, steps, job) {
    every step in steps { step.job.rate >= job.rate }
  })
    and every worker in roster.workers {
      is_placed = steps.any(step => step.worker.number == worker.number)
      if may_fill(without, worker, job)
          and ((is_placed and openings_left(requests, steps, job) > 0)
            or goes_to_a_junior(roster, steps, worker, job)) {
        gets_at_least(steps, worker, job)
      }
    }
}

proof fn next_step_is_fair_in(
  roster: Roster,
  requests: [Request],
  without: [ClockNumber],
  steps: [Step],
  step: Step,
  job: Job,
) {
  require is_next_step(roster, requests, without, steps, step), roster.terms.jobs.has(job)
  require is_fair_in(roster, requests, without, steps, job)
  require is_fair_in(roster, requests, without, steps, step.job)

  claim is_fair_in(roster, requests, without, steps + [step], job)

  prove openings_left(requests, steps, step.job) > 0
  prove can_be_filled(roster, requests, without, steps, step.job)

  // Only someone who returns to their home job vacates one, and the home job pays at least as much.
  prove roster.terms.jobs.has(step.job) and roster.terms.jobs.has(step.worker.job)
  prove if step.worker.return_right is some(right) { roster.terms.jobs.has(right.home) }
  prove if vacates(step, job) { job.rate <= step.job.rate }
}

proof fn steps_in_turn_are_fair(
  roster: Roster,
  requests: [Request],
  without: [ClockNumber],
  steps: [Step],
) {
  require are_in_turn(roster, requests, without, steps)
  decreases steps.size

  claim is_fair_so_far(roster, requests, without, steps)

  step = steps.last() else return
  earlier = steps[..steps.size - 1]
  steps_in_turn_are_fair(roster, requests, without, earlier)
  prove every job in roster.terms.jobs {
    is_fair_in(roster, requests, without, earlier + [step], job)
  } by {
    next_step_is_fair_in(roster, requests, without, earlier, step, job)
  }
}

proof fn steps_in_turn_fill_each_opening_once(
  roster: Roster,
  requests: [Request],
  without: [ClockNumber],
  steps: [Step],
) {
  require are_in_turn(roster, requests, without, steps)
  decreases steps.size

  claim every job in roster.terms.jobs { openings_left(requests, steps, job) >= 0 }
  claim are_openings_filled_in_order(requests, steps)
  claim steps.all_distinct(step => step.worker.number)

  step = steps.last() else return
  earlier = steps[..steps.size - 1]
  steps_in_turn_fill_each_opening_once(roster, requests, without, earlier)
  oldest_opening_is_unfilled(requests, earlier, step)
}

// Each vacated opening that's been filled is older than any that's left in its job.
spec fn are_openings_filled_in_order(requests: [Request], steps: [Step]) -> Bool {
  fill_no_opening_twice(steps) and every step in steps {
    if step.vacated_in is some(at) {
      at < steps.size
        and vacates(steps[at], step.job)
        and asked_for(requests, step.job) + times_vacated(steps[..at], step.job)
          < times_filled(steps, step.job)
    }
  }
}

proof fn oldest_opening_is_unfilled(requests: [Request], steps: [Step], step: Step) {
  require fills_oldest_opening(requests, steps, step), are_openings_filled_in_order(requests, steps)

  claim are_openings_filled_in_order(requests, steps + [step])
  claim every job: Job {
    openings_left(requests, steps + [step], job) >= min(0, openings_left(requests, steps, job))
  }

  prove openings_left(requests, steps, step.job) > 0
}
