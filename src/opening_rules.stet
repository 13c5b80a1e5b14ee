// What makes the plan for filling openings right. `openings.plan` is proved against these rules.
import ./agreement { Job }
import ./openings { Request, Step }
import ./positions { Unfilled }
import ./ranking { Ranking }
import ./recall_rules { may_fill }
import ./roster { Roster }
import ./seniority_rules { own_job }
import ./worker { ClockNumber, Worker }

pub spec fn asked_for(requests: [Request], job: Job) -> Int {
  claim result >= 0

  requests.sum(request => if request.job == job.name { request.positions } else { 0 })
}

// Leaving temporary work opens nothing.
pub spec fn vacates(step: Step, job: Job) -> Bool {
  step.worker.status is :working and step.worker.job.name == job.name
}

pub spec fn times_vacated(steps: [Step], job: Job) -> Int {
  steps.count(step => vacates(step, job))
}

pub spec fn times_filled(steps: [Step], job: Job) -> Int {
  steps.count(step => step.job.name == job.name)
}

pub spec fn openings_left(requests: [Request], steps: [Step], job: Job) -> Int {
  asked_for(requests, job) + times_vacated(steps, job) - times_filled(steps, job)
}

pub spec fn is_available(without: [ClockNumber], steps: [Step], worker: Worker, job: Job) -> Bool {
  may_fill(without, worker, job) and not steps.any(step => step.worker.number == worker.number)
}

// After these steps, the job has an opening and someone to take it.
pub spec fn can_be_filled(
  roster: Roster,
  requests: [Request],
  without: [ClockNumber],
  steps: [Step],
  job: Job,
) -> Bool {
  openings_left(requests, steps, job) > 0
    and any worker in roster.workers { is_available(without, steps, worker, job) }
}

pub spec fn are_in_turn(
  roster: Roster,
  requests: [Request],
  without: [ClockNumber],
  steps: [Step],
) -> Bool {
  every at, step in steps { is_next_step(roster, requests, without, steps[..at], step) }
}

pub spec fn is_next_step(
  roster: Roster,
  requests: [Request],
  without: [ClockNumber],
  earlier: [Step],
  step: Step,
) -> Bool {
  is_next_job(roster, requests, without, earlier, step.job)
    and fills_oldest_opening(requests, earlier, step)
    and is_first_available(roster, without, earlier, step.worker, step.job)
}

// Of the jobs that can be filled, the best-paid come first. Among those, the ones that would go to
// a worker whose own job it is do, and then the one that's listed first.
pub spec fn is_next_job(
  roster: Roster,
  requests: [Request],
  without: [ClockNumber],
  steps: [Step],
  job: Job,
) -> Bool {
  is_own = goes_to_own_worker(roster, without, steps, job)
  any place, listed in roster.terms.jobs {
    listed == job and every at, other in roster.terms.jobs {
      if can_be_filled(roster, requests, without, steps, other) {
        if other.rate != job.rate {
          other.rate < job.rate
        } else if goes_to_own_worker(roster, without, steps, other) != is_own {
          is_own
        } else {
          at >= place
        }
      }
    }
  }
}

pub spec fn goes_to_own_worker(
  roster: Roster,
  without: [ClockNumber],
  steps: [Step],
  job: Job,
) -> Bool {
  any worker in roster.workers {
    is_first_available(roster, without, steps, worker, job) and own_job(worker).name == job.name
  }
}

// A job's new openings are filled first, and then the others in the order that they were vacated.
pub spec fn fills_oldest_opening(requests: [Request], earlier: [Step], step: Step) -> Bool {
  past_the_new = times_filled(earlier, step.job) - asked_for(requests, step.job)
  at = step.vacated_in else return past_the_new < 0
  at < earlier.size
    and vacates(earlier[at], step.job)
    and times_vacated(earlier[..at], step.job) == past_the_new
}

pub spec fn is_first_available(
  roster: Roster,
  without: [ClockNumber],
  steps: [Step],
  worker: Worker,
  job: Job,
) -> Bool {
  roster.workers.count_of(worker) > 0
    and is_available(without, steps, worker, job)
    and every other in roster.workers {
      if is_available(without, steps, other, job) {
        not Ranking.of_job(roster.terms, job).is_senior(other, worker)
      }
    }
}

// Each job's openings, new or vacated, are those that are filled and those that are still open.
pub spec fn account_for_every_opening(
  roster: Roster,
  requests: [Request],
  steps: [Step],
  still_open: [Unfilled],
) -> Bool {
  jobs = roster.terms.jobs
  jobs.all(job => openings_left(requests, steps, job) >= 0)
    and still_open.map(open => open.job)
      == jobs.filter(job => openings_left(requests, steps, job) > 0)
    and still_open.all(open => open.positions == openings_left(requests, steps, open.job))
}

pub spec fn fill_no_opening_twice(steps: [Step]) -> Bool {
  every later in 0..steps.size {
    every earlier in 0..later {
      steps[later].vacated_in is none or steps[later].vacated_in != steps[earlier].vacated_in
    }
  }
}

pub spec fn gets_at_least(steps: [Step], worker: Worker, job: Job) -> Bool {
  any step in steps {
    step.worker.number == worker.number and step.job.rate >= job.rate
  }
}

pub spec fn goes_to_a_junior(roster: Roster, steps: [Step], worker: Worker, job: Job) -> Bool {
  any step in steps {
    step.job == job and Ranking.of_job(roster.terms, job).is_senior(worker, step.worker)
  }
}

// Nobody with a right to an opening is left unplaced, or in a worse-paid one, while it goes to
// their junior or stays open.
pub spec fn pass_nobody_over(
  roster: Roster,
  requests: [Request],
  without: [ClockNumber],
  steps: [Step],
) -> Bool {
  every job in roster.terms.jobs {
    every worker in roster.workers {
      if may_fill(without, worker, job)
          and (openings_left(requests, steps, job) > 0
            or goes_to_a_junior(roster, steps, worker, job)) {
        gets_at_least(steps, worker, job)
      }
    }
  }
}

// Nobody who is first in line for an opening in their own job is sent to another, unless it pays
// more.
pub spec fn send_nobody_away(
  roster: Roster,
  requests: [Request],
  without: [ClockNumber],
  steps: [Step],
) -> Bool {
  every at, step in steps {
    own = own_job(step.worker)
    if openings_left(requests, steps[..at], own) > 0
        and is_first_available(roster, without, steps[..at], step.worker, own) {
      step.job.name == own.name or step.job.rate > own.rate
    }
  }
}
