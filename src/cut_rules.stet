// What makes the plan for a cut right. `cuts.plan` is proved against these rules.
import ./agreement { Agreement, Job }
import ./crew { Crew }
import ./cuts { Cut, Loss, Step, Vacancy }
import ./positions { Unfilled }
import ./ranking { Ranking }
import ./recall_rules { to_be_called }
import ./roster { Roster }
import ./worker { ClockNumber, Worker }

pub spec fn regulars(roster: Roster, job: Job) -> [Worker] {
  roster.workers.filter(worker => worker.status is :working and worker.job.name == job.name)
}

pub spec fn positions_left(roster: Roster, cuts: [Cut], job: Job) -> Int {
  last = cuts.last() else return regulars(roster, job).size
  before = positions_left(roster, cuts[..cuts.size - 1], job)
  if last.job == job.name { before - (last.positions else before) } else { before }
}

// Each cut names a job, and asks for no more positions than the cuts before it have left there.
pub spec fn are_possible(roster: Roster, cuts: [Cut]) -> Bool {
  every at, cut in cuts {
    any job in roster.terms.jobs {
      job.name == cut.job and (cut.positions else 0) <= positions_left(roster, cuts[..at], job)
    }
  }
}

pub spec fn may_be_vacant(terms: Agreement, cuts: [Cut], vacancies: [Vacancy]) -> Bool {
  every vacancy in vacancies {
    terms.jobs.any(job => job.name == vacancy.job) and cuts.all(cut => cut.job != vacancy.job)
  }
}

pub spec fn vacant_in(vacancies: [Vacancy], job: Job) -> Int {
  claim result >= 0

  vacancies.sum(vacancy => if vacancy.job == job.name { vacancy.positions } else { 0 })
}

pub spec fn takes_vacancy_in(step: Step, job: Job) -> Bool {
  step.outcome is :takes_vacancy(taken) and taken == job
}

pub spec fn vacancies_taken(steps: [Step], job: Job) -> Int {
  steps.count(step => takes_vacancy_in(step, job))
}

// Each job's vacancies are those that are taken and those that are still vacant.
pub spec fn account_for_every_vacancy(
  terms: Agreement,
  vacancies: [Vacancy],
  steps: [Step],
  still_vacant: [Unfilled],
) -> Bool {
  terms.jobs.all(job => vacancies_taken(steps, job) <= vacant_in(vacancies, job))
    and still_vacant.map(left => left.job)
      == terms.jobs.filter(job => vacancies_taken(steps, job) < vacant_in(vacancies, job))
    and still_vacant.all(left => {
      left.positions + vacancies_taken(steps, left.job) == vacant_in(vacancies, left.job)
    })
}

pub spec fn took_vacancy(steps: [Step], worker: Worker, job: Job) -> Bool {
  steps.any(step => takes_vacancy_in(step, job) and step.loss.worker.number == worker.number)
}

// The worker took a vacancy in the job, or displaced someone who was in one, and is still there.
pub spec fn is_in_vacancy(steps: [Step], worker: Worker, job: Job) -> Bool {
  last = steps.last() else return false
  earlier = steps[..steps.size - 1]
  is_moving = identical(last.loss.worker, worker)
  match last.outcome {
    :displaces(junior, taken) if taken == job => (is_moving and is_in_vacancy(earlier, junior, job))
      or (junior.number != worker.number and is_in_vacancy(earlier, worker, job))
    else => (is_moving and takes_vacancy_in(last, job)) or is_in_vacancy(earlier, worker, job)
  }
}

// Nobody who is to be called goes without, while a junior has one of the job's vacancies.
pub spec fn pass_nobody_over(
  roster: Roster,
  without: [ClockNumber],
  steps: [Step],
  crew: Crew,
) -> Bool {
  every worker in to_be_called(roster, without, crew.job) {
    every holder: Worker {
      if is_in_vacancy(steps, holder, crew.job)
          and Ranking.of_job(roster.terms, crew.job).is_senior(worker, holder) {
        crew.kept_for.count_of(worker) > 0 or took_vacancy(steps, worker, crew.job)
      }
    }
  }
}

// The crew has the vacancies that are left, and keeps them only for those to be called, one each.
pub spec fn has_vacancies_left(
  roster: Roster,
  vacancies: [Vacancy],
  without: [ClockNumber],
  steps: [Step],
  crew: Crew,
) -> Bool {
  crew.spare + crew.kept_for.size
      == vacant_in(vacancies, crew.job) - vacancies_taken(steps, crew.job)
    and every worker: Worker {
      crew.kept_for.count_of(worker) <= to_be_called(roster, without, crew.job).count_of(worker)
    }
}

pub spec fn loses_temporary_work(
  terms: Agreement,
  worker: Worker,
  cuts: [Cut],
  steps: [Step],
) -> Bool {
  :on_temporary_recall(work) = worker.status else return false
  cuts.any(cut => cut.job == work.job.name and cut.positions != 0)
    or lay_off_a_senior(terms, steps, worker, work.job)
}

// Someone is laid off who is qualified for the job, and ahead of this worker on its list.
pub spec fn lay_off_a_senior(terms: Agreement, steps: [Step], worker: Worker, job: Job) -> Bool {
  any step in steps {
    step.outcome is :laid_off
      and step.loss.worker.qualifications.has(job.name)
      and Ranking.of_job(terms, job).is_senior(step.loss.worker, worker)
  }
}

// The losses that the cut itself caused. They all happen before the first step.
pub spec fn cut_losses(steps: [Step]) -> [Loss] {
  steps.map(step => step.loss).filter(loss => loss.in_step is none)
}

pub spec fn times_lost(losses: [Loss], worker: Worker, job: Job) -> Int {
  losses.count(loss => identical(loss.worker, worker) and loss.job == job)
}

// How often the worker moves into the job, less how often they're displaced from it.
spec fn net_moves(steps: [Step], worker: Worker, job: Job) -> Int {
  steps.sum(step => match step.outcome {
    :displaces(junior, taken) if taken == job =>
      Int(identical(step.loss.worker, worker)) - Int(identical(junior, worker))
    :takes_vacancy(taken) if taken == job => Int(identical(step.loss.worker, worker))
    else => 0
  })
}

// How many of the job's positions the worker holds, after the cut's losses and these steps.
pub spec fn positions_held(
  roster: Roster,
  losses: [Loss],
  steps: [Step],
  worker: Worker,
  job: Job,
) -> Int {
  regulars(roster, job).count_of(worker)
    - times_lost(losses, worker, job)
    + net_moves(steps, worker, job)
}

pub spec fn are_crews_after(roster: Roster, losses: [Loss], steps: [Step], crews: [Crew]) -> Bool {
  every crew in crews {
    every worker: Worker {
      crew.workers.count_of(worker) == positions_held(roster, losses, steps, worker, crew.job)
    }
  }
}

// A cut takes a position from someone who held it, and only if it takes their juniors' too.
pub spec fn are_most_junior(roster: Roster, losses: [Loss]) -> Bool {
  every loss in losses {
    regulars(roster, loss.job).count_of(loss.worker) > 0
      and has_no_junior_in(roster, losses, [], loss.worker, loss.job)
  }
}

// Whoever is displaced held that job just before, and was the most junior who did.
pub spec fn displace_real_holders(roster: Roster, losses: [Loss], steps: [Step]) -> Bool {
  every at, step in steps {
    if step.outcome is :displaces(junior, job) {
      positions_held(roster, losses, steps[..at], junior, job) > 0
        and has_no_junior_in(roster, losses, steps[..at], junior, job)
    }
  }
}

pub spec fn has_no_junior_in(
  roster: Roster,
  losses: [Loss],
  steps: [Step],
  worker: Worker,
  job: Job,
) -> Bool {
  every other: Worker {
    if positions_held(roster, losses, steps, other, job) > 0 {
      not Ranking.of_job(roster.terms, job).is_senior(worker, other)
    }
  }
}

// A loss that names a step is the displacement in that step.
pub spec fn follows_from(loss: Loss, steps: [Step]) -> Bool {
  at = loss.in_step else return true
  steps.get(at)?.outcome is some(:displaces(junior, job))
    and identical(junior, loss.worker)
    and job == loss.job
}

// Everyone who had a regular job ends in one job or is laid off once, and nobody else does either.
pub spec fn account_for_everyone(roster: Roster, steps: [Step], crews: [Crew]) -> Bool {
  every worker: Worker {
    jobs_held(crews, worker) + times_laid_off(steps, worker) == Int(had_job(roster, worker))
  }
}

pub spec fn had_job(roster: Roster, worker: Worker) -> Bool {
  roster.workers.count_of(worker) > 0 and worker.status is :working
}

pub spec fn jobs_held(crews: [Crew], worker: Worker) -> Int {
  crews.sum(crew => crew.workers.count_of(worker))
}

pub spec fn times_laid_off(steps: [Step], worker: Worker) -> Int {
  steps.count(step => step.outcome is :laid_off and identical(step.loss.worker, worker))
}

// `crews` are those that remain after the last step.
pub spec fn is_fair(terms: Agreement, step: Step, crews: [Crew]) -> Bool {
  match step.outcome {
    :displaces(junior, job) => may_displace(terms, step.loss.worker, junior, job)
    :takes_vacancy(job) => is_open_to(terms, step.loss.worker, job)
    :laid_off => has_nowhere_to_go(terms, step.loss.worker, crews)
  }
}

// Nobody displaces a more senior worker, or takes a job that they aren't qualified for or that the
// agreement puts out of their reach.
pub spec fn may_displace(terms: Agreement, worker: Worker, junior: Worker, job: Job) -> Bool {
  Ranking.of_job(terms, job).is_senior(worker, junior) and is_open_to(terms, worker, job)
}

// No job that this worker could take has a junior holder, or a vacancy not kept for a senior.
pub spec fn has_nowhere_to_go(terms: Agreement, worker: Worker, crews: [Crew]) -> Bool {
  every crew in crews {
    not (is_open_to(terms, worker, crew.job) and crew.has_place_for(worker))
  }
}

// Nobody is laid off while a junior keeps temporary work that they're qualified for.
pub spec fn leave_no_junior_on_recall(roster: Roster, steps: [Step], released: [Worker]) -> Bool {
  every step in steps {
    every other in roster.workers {
      if step.outcome is :laid_off
          and other.status is :on_temporary_recall(work)
          and step.loss.worker.qualifications.has(work.job.name)
          and Ranking.of_job(roster.terms, work.job).is_senior(step.loss.worker, other) {
        released.any(worker => worker.number == other.number)
      }
    }
  }
}

// Only three things close a job to a displaced worker. This is what `may_take` is proved against,
// so neither may call the other.
pub spec fn is_open_to(terms: Agreement, worker: Worker, job: Job) -> Bool {
  if not worker.qualifications.has(job.name) { return false }
  if job.rate > worker.job.rate and not terms.displacement.upward { return false }

  match terms.displacement.reach {
    :department_only => job.department == worker.job.department
    :department_first | :plant_wide => true
  }
}

pub spec fn are_crews_of(terms: Agreement, crews: [Crew]) -> Bool {
  crews.size == terms.jobs.size and every at, crew in crews {
    crew.job == terms.jobs[at] and crew.ranking == Ranking.of_job(terms, crew.job)
  }
}
