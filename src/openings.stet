// Works out the chain of recalls that new regular positions would start, if everyone accepts.
pub module

part proofs/openings

import ./agreement { Count, Job, UnknownJob }
import ./opening_rules {
  account_for_every_opening, are_in_turn, can_be_filled, fill_no_opening_twice, pass_nobody_over,
  send_nobody_away,
}
import ./positions { list_unfilled, total_in }
import ./recall
import ./roster { Roster }
import ./worker { ClockNumber, Worker }

pub data Request { job: Text, positions: Count = 1 }

// Callers know these two by their names here, though cuts use them too.
pub type UnknownWorker = roster.UnknownWorker
pub type Unfilled = positions.Unfilled

// The worker fills an opening in the job, which is either new or was vacated in an earlier step.
pub data Step { job: Job, vacated_in: Size?, worker: Worker }

pub data Plan {
  steps: List<Step>,
  still_open: List<Unfilled>,  // In the agreement's order.
}

// The best-paid opening is filled next, by the first worker in its order of recall who hasn't been
// placed and isn't in `without`. At equal pay, one that goes to a worker whose own job it is comes
// first. Someone who leaves a regular job opens it in turn.
pub fn plan(roster: Roster, requests: [Request], without: [ClockNumber] = []) -> Plan
    fails UnknownJob | UnknownWorker {
  claim succeeds
    == (requests.all(request => roster.terms.jobs.any(job => job.name == request.job))
      and without.all(number => roster.workers.any(worker => worker.number == number)))

  // Each step is the one that the agreement calls for, and the plan goes on while there is one.
  claim if succeeds { are_in_turn(roster, requests, without, result.steps) }
  claim if succeeds {
    every job in roster.terms.jobs {
      not can_be_filled(roster, requests, without, result.steps, job)
    }
  }

  claim if succeeds { pass_nobody_over(roster, requests, without, result.steps) }
  claim if succeeds { send_nobody_away(roster, requests, without, result.steps) }
  claim if succeeds {
    account_for_every_opening(roster, requests, result.steps, result.still_open)
      and fill_no_opening_twice(result.steps)
  }

  // Nobody is placed twice, or in a job that they aren't qualified for.
  claim if succeeds {
    result.steps.all_distinct(step => step.worker.number)
      and result.steps.all(step => step.worker.qualifications.has(step.job.name))
  }

  for request in requests { _ = roster.terms.job(request.job) }
  roster.check_hired(without)

  var unavailable = Set.of(without), steps = List<Step>()
  var queues = roster.terms.jobs.map(job => Queue(roster, job, requests, unavailable))
  while best_queue(queues) is some(at) {
    invariant are_in_turn(roster, requests, without, steps)
    invariant are_unavailable(without, steps, unavailable)

    // Each queue counts its job's openings, and has moved past those who are placed or left out.
    invariant are_queues_after(roster, requests, steps, unavailable, queues)

    step = queues[at].next_step()
    proof queues_show_what_can_be_filled(roster, requests, without, steps, unavailable, queues)
    proof next_worker_is_first_available(roster, without, steps, unavailable, queues[at])
    prove is_next_job(roster, requests, without, steps, step.job)
    prove fills_oldest_opening(requests, steps, step)
    spec before = queues
    spec was_unavailable = unavailable
    unavailable.add(step.worker.number)
    record_in_all(edit queues, step, steps.size, unavailable)
    proof queues_keep_up(
      roster, requests, steps, step, was_unavailable, unavailable, before, queues,
    )
    steps.push(step)
  }

  proof queues_show_what_can_be_filled(roster, requests, without, steps, unavailable, queues)
  proof steps_in_turn_are_fair(roster, requests, without, steps)
  proof steps_in_turn_send_nobody_away(roster, requests, without, steps)
  proof steps_in_turn_fill_each_opening_once(roster, requests, without, steps)

  left = queues.map(queue => Unfilled { job: queue.job, positions: queue.openings() })
  proof unfilled_are_listed(roster.terms.jobs, left, job => openings_left(requests, steps, job))
  Plan { steps, still_open: list_unfilled(left) }
}

// In a tie, this picks the job that the agreement lists first. An opening that nobody can take is
// passed over, and stays open, since a plan never makes anyone available again.
fn best_queue(queues: [Queue]) -> Size? {
  claim if result is some(found) {
    found < queues.size and queues[found].can_fill() and every at, queue in queues {
      if queue.can_fill() {
        queues[found].comes_before(queue) or (not queue.comes_before(queues[found]) and at >= found)
      }
    }
  } else {
    every queue in queues { not queue.can_fill() }
  }

  var best: Size? = none
  for at, queue in queues {
    if not queue.can_fill() { continue }
    if best is some(rival) and not queue.comes_before(queues[rival]) { continue }

    best = at
  }

  best
}

fn record_in_all(edit queues: List<Queue>, step: Step, place: Size, unavailable: Set<ClockNumber>) {
  claim queues.size == old queues.size
  claim every at, queue in queues {
    queue.has_recorded((old queues)[at], step, place, unavailable)
  }

  for edit queue in queues { queue.record(step, place, unavailable) }
}

// One job's openings and its order of recall, while a plan is being made.
type Queue {
  job: Job,
  new_positions: i128,
  vacated_in: List<Size> = [],
  filled: Size = 0,
  workers: List<Worker>,
  next: Size = 0,  // The first of the workers who is still available.
}

fn Queue.new(
  roster: Roster,
  job: Job,
  requests: [Request],
  unavailable: Set<ClockNumber>,
) -> Queue {
  claim result.job == job and result.holds_order_from(roster)
  claim result.counts_openings(requests, []) and result.has_skipped(unavailable)

  new_positions = total_in(job, requests, each => (each.job, each.positions))
  var queue = Queue { job, new_positions, workers: recall.order(roster, job) }
  queue.skip(unavailable)
  queue
}

fn Queue.openings(self) -> i128 { @new_positions + @vacated_in.size - @filled }

fn Queue.can_fill(self) -> Bool { @openings() > 0 and @next < @workers.size }

fn Queue.is_for_own_worker(self) -> Bool {
  @workers.get(@next) is some(worker) and worker.is_own_job(@job)
}

// Better pay comes first, and at equal pay an opening that goes to a worker whose own job it is.
fn Queue.comes_before(self, other: Queue) -> Bool {
  if @job.rate != other.job.rate { return @job.rate > other.job.rate }

  @is_for_own_worker() and not other.is_for_own_worker()
}

// Fills the oldest opening. The new ones are older than any that's vacated.
fn Queue.next_step(self) -> Step {
  vacated_in: Size? = if @filled < @new_positions {
    none
  } else {
    @vacated_in[Int(@filled - @new_positions)]
  }

  Step { job: @job, vacated_in, worker: @workers[@next] }
}

fn Queue.record(edit self, step: Step, at: Size, unavailable: Set<ClockNumber>) {
  claim @has_recorded(old self, step, at, unavailable)

  if step.job.name == @job.name { @filled += 1 }
  if step.worker.is_regular_in(@job) { @vacated_in.push(at) }
  @skip(unavailable)
}

fn Queue.skip(edit self, unavailable: Set<ClockNumber>) {
  claim identical(self, Queue { ..old self, next: @next })
  claim if (old self).has_skipped_only(unavailable) { @has_skipped(unavailable) }

  while @next < @workers.size and unavailable.has(@workers[@next].number) { @next += 1 }
}
