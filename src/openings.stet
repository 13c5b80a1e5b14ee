// Works out the chain of recalls that new regular positions would start, if everyone accepts.
pub module

import time { Date }
import ./agreement { Count, Job, UnknownJob }
import ./recall
import ./roster { Roster }
import ./worker { ClockNumber, Worker }

pub data Request { job: Text, positions: Count = 1 }

pub data UnknownWorker { number: ClockNumber, date: Date }

pub UnknownWorker is Shown {
  fn text(self) -> Text { "on {@date}, worker {@number} hasn't been hired" }
}

// The worker fills an opening in the job, which is either new or was vacated in an earlier step.
pub data Step { job: Job, vacated_in: Size?, worker: Worker }

// Requests for one job add up, so their total may not fit in an Int.
pub data Unfilled { job: Job, positions: i128 }

pub data Plan {
  steps: List<Step>,
  still_open: List<Unfilled>,  // In the agreement's order.
}

// The best-paid opening is filled next, by the first worker in its order of recall who hasn't been
// placed and isn't in `without`. Someone who leaves a regular job opens it in turn.
pub fn plan(roster: Roster, requests: [Request], without: [ClockNumber] = []) -> Plan
    fails UnknownJob | UnknownWorker {
  for request in requests { _ = roster.terms.job(request.job) }
  check_hired(roster, without)

  var unavailable = Set.of(without), steps = List<Step>()
  var queues = roster.terms.jobs.map(job => Queue(roster, job, requests, unavailable))
  while best_queue(queues) is some(at) {
    step = queues[at].next_step()
    unavailable.add(step.worker.number)
    for edit queue in queues { queue.record(step, steps.size, unavailable) }
    steps.push(step)
  }

  unfilled = queues.map(queue => Unfilled { job: queue.job, positions: queue.openings() })
  Plan { steps, still_open: unfilled.filter(each => each.positions > 0) }
}

fn check_hired(roster: Roster, numbers: [ClockNumber]) {
  hired = Set.of(roster.workers.map(worker => worker.number))
  for number in numbers {
    if not hired.has(number) { fail UnknownWorker { number, date: roster.date } }
  }
}

// At equal pay, this picks the job that the agreement lists first. An opening that nobody can take
// is passed over, and stays open, since a plan never makes anyone available again.
fn best_queue(queues: [Queue]) -> Size? {
  var best: Size? = none
  for at, queue in queues {
    if not queue.can_fill() { continue }
    if best is some(rival) and queues[rival].job.rate >= queue.job.rate { continue }

    best = at
  }

  best
}

// One job's openings and its order of recall, while a plan is being made.
type Queue {
  job: Job,
  new_positions: i128,
  vacated_in: List<Size> = [],
  filled: Size = 0,
  workers: List<Worker>,
  next: Size = 0,  // The first of the workers who is still available.
}

fn Queue.new(
  roster: Roster,
  job: Job,
  requests: [Request],
  unavailable: Set<ClockNumber>,
) -> Queue {
  new_positions =
    requests.sum(request => i128(if request.job == job.name { request.positions } else { 0 }))
  var queue = Queue { job, new_positions, workers: recall.order(roster, job) }
  queue.skip(unavailable)
  queue
}

fn Queue.openings(self) -> i128 { @new_positions + @vacated_in.size - @filled }

fn Queue.can_fill(self) -> Bool { @openings() > 0 and @next < @workers.size }

// Fills the oldest opening. The new ones are older than any that's vacated.
fn Queue.next_step(self) -> Step {
  vacated_in: Size? = if @filled < @new_positions {
    none
  } else {
    @vacated_in[Int(@filled - @new_positions)]
  }

  Step { job: @job, vacated_in, worker: @workers[@next] }
}

fn Queue.record(edit self, step: Step, at: Size, unavailable: Set<ClockNumber>) {
  if step.job.name == @job.name { @filled += 1 }
  if step.worker.is_regular_in(@job) { @vacated_in.push(at) }
  @skip(unavailable)
}

fn Queue.skip(edit self, unavailable: Set<ClockNumber>) {
  while @next < @workers.size and unavailable.has(@workers[@next].number) { @next += 1 }
}
