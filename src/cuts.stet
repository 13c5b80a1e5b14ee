// Works out the chain of displacements that a proposed cut would start.
part proofs/cuts

import ./agreement { Agreement, Count, Job }
import ./crew { Crew }
import ./cut_rules {
  account_for_everyone, are_crews_after, are_crews_of, jobs_held, times_laid_off, are_most_junior,
  displace_real_holders, follows_from, cut_losses, net_moves, times_lost, are_possible,
  has_nowhere_to_go, is_fair, is_open_to, loses_temporary_work, may_displace, positions_left,
  regulars,
}
import ./ranking { Ranking }
import ./roster { Roster }
import ./worker { Worker }

// With no number of positions, the whole job is cut.
pub data Cut { job: Text, positions: Count? = none }

pub data TooFewPositions { job: Text, wanted: Int, available: Int }

pub TooFewPositions is Shown {
  fn text(self) -> Text {
    "can't cut {@wanted} from {@job}, which has {@available} left"
  }
}

// A worker who has lost a position, either to the cut itself or in an earlier step.
pub data Loss { worker: Worker, job: Job, in_step: Size? = none }

pub type Outcome = displaces(junior: Worker, job: Job) | laid_off
pub data Step { loss: Loss, outcome: Outcome }

pub data Plan {
  released: List<Worker>,  // Those whose temporary recall ends because it's in a job that is cut.
  steps: List<Step>,
  crews: List<Crew>,  // Who holds each of the agreement's jobs afterward.
}

// The most junior workers in each job lose the positions that are cut. Then whoever has the most
// plant seniority among those without a position moves next, until all are placed or laid off.
pub fn plan(roster: Roster, cuts: [Cut]) -> Plan {
  claim succeeds == are_possible(roster, cuts)
  claim if succeeds { are_most_junior(roster, cut_losses(result.steps)) }
  claim if succeeds {
    displace_real_holders(roster, cut_losses(result.steps), result.steps)
  }

  claim if succeeds {
    every at, step in result.steps { follows_from(step.loss, result.steps[..at]) }
  }

  claim if succeeds { account_for_everyone(roster, result.steps, result.crews) }
  claim if succeeds { are_crews_of(roster.terms, result.crews) }
  claim if succeeds {
    are_crews_after(roster, cut_losses(result.steps), result.steps, result.crews)
  }

  claim if succeeds {
    every crew in result.crews { crew.workers.size == positions_left(roster, cuts, crew.job) }
  }

  claim if succeeds {
    identical(result.released, roster.workers.filter(worker => loses_temporary_work(worker, cuts)))
  }

  claim if succeeds {
    every step in result.steps { is_fair(roster.terms, step, result.crews) }
  }

  var crews = roster.terms.jobs.map(job => Crew(roster, job))
  prove every worker: Worker {
    jobs_held(crews, worker)
      == Int(roster.workers.count_of(worker) > 0 and worker.status is :working)
  } by {
    everyone_starts_in_one_crew(roster, crews, worker)
  }

  losses = make_cuts(roster, edit crews, cuts)
  proof cuts_take_the_most_junior(roster, cuts, losses, crews)
  spec as_cut = losses
  steps = settle(roster, edit crews, losses)
  proof order_of_losses_is_ignored(roster, as_cut, cut_losses(steps), steps, crews)
  Plan { released: released_by(roster, cuts), steps, crews }
}

fn make_cuts(roster: Roster, edit crews: List<Crew>, cuts: [Cut]) -> List<Loss> {
  proved require are_crews_of(roster.terms, crews)
  proved require every crew in crews { is_permutation(crew.workers, regulars(roster, crew.job)) }

  claim succeeds == are_possible(roster, cuts)
  claim if succeeds { is_cut(roster, cuts, result, crews) }
  claim if succeeds {
    every worker: Worker {
      jobs_held(crews, worker) + losses_of(result, worker) == jobs_held(old crews, worker)
    }
  }

  var losses = List<Loss>()
  for at, cut in cuts {
    invariant are_possible(roster, cuts[..at]) and is_cut(roster, cuts[..at], losses, crews)
    invariant every worker: Worker {
      jobs_held(crews, worker) + losses_of(losses, worker) == jobs_held(old crews, worker)
    }

    losses.append(remove_positions(edit crews, cut))
  }

  losses
}

fn released_by(roster: Roster, cuts: [Cut]) -> List<Worker> {
  claim identical(result, roster.workers.filter(worker => loses_temporary_work(worker, cuts)))

  cut_jobs = Set.of(cuts.filter(cut => cut.positions != 0).map(cut => cut.job))
  prove every cut in cuts { cut.positions == 0 or cut_jobs.has(cut.job) }
  prove every name: Text {
    cut_jobs.has(name) == cuts.any(cut => cut.job == name and cut.positions != 0)
  }

  roster.workers.filter(worker => {
    worker.status is :on_temporary_recall(job) and cut_jobs.has(job.name)
  })
}

fn remove_positions(edit crews: List<Crew>, cut: Cut) -> List<Loss> {
  claim if succeeds {
    every worker: Worker {
      jobs_held(crews, worker) + losses_of(result, worker) == jobs_held(old crews, worker)
    }
  }

  edit crew = crews.first_where(each => each.job.name == cut.job)
    else fail agreement.UnknownJob { name: cut.job }
  available = crew.workers.size
  wanted = cut.positions else available
  if wanted > available { fail TooFewPositions { job: cut.job, wanted, available } }

  vacate(edit crew, wanted)
}

fn vacate(edit crew: Crew, positions: Count) -> List<Loss> {
  claim crew.job == old crew.job and crew.ranking == old crew.ranking
  claim crew.workers.size == old crew.workers.size - positions
  claim every worker: Worker {
    times_lost(result, worker, crew.job) == losses_of(result, worker)
  }

  claim every loss in result {
    loss.job == crew.job and loss.in_step is none and not crew.has_junior_to(loss.worker)
  }

  claim every worker: Worker {
    if crew.has_junior_to(worker) { (old crew).has_junior_to(worker) }
  }

  claim every worker: Worker {
    crew.workers.count_of(worker)
      == (old crew.workers).count_of(worker) - times_lost(result, worker, crew.job)
  }

  var losses = List<Loss>()
  for done in 0..positions {
    invariant crew.workers.size == old crew.workers.size - done
    invariant every worker: Worker {
      crew.workers.count_of(worker)
        == (old crew.workers).count_of(worker) - times_lost(losses, worker, crew.job)
    }

    losses.push(Loss { worker: crew.remove_junior(), job: crew.job })
  }

  losses
}

fn settle(roster: Roster, edit crews: List<Crew>, take losses: List<Loss>) -> List<Step> {
  proved require are_crews_of(roster.terms, crews) and are_crews_after(roster, losses, [], crews)
  proved require every loss in losses { loss.in_step is none }

  claim are_crews_of(roster.terms, crews) and are_crews_after(roster, old losses, result, crews)
  claim is_permutation(cut_losses(result), old losses)
  claim displace_real_holders(roster, old losses, result)
  claim every worker: Worker {
    jobs_held(crews, worker) + times_laid_off(result, worker)
      == jobs_held(old crews, worker) + losses_of(old losses, worker)
  }

  claim every at, step in result { follows_from(step.loss, result[..at]) }
  claim every at, crew in crews { crew.workers.size == (old crews)[at].workers.size }
  claim every step in result { is_fair(roster.terms, step, crews) }

  // However long the chains are, there's one layoff for each position that was cut.
  claim result.count(step => step.outcome is :laid_off) == old losses.size

  var waiting = Heap<Loss>(), steps = List<Step>()
  for at, loss in take losses {
    invariant is_permutation(waiting.items(), (old losses)[..at])

    waiting.push(loss, moves_before)
  }

  // This ends, since each displacement puts a more senior worker in one of the positions.
  while waiting.size > 0 {
    // An earlier layoff stays fair, because crews only get more senior.
    invariant every step in steps { is_fair(roster.terms, step, crews) }
    invariant are_crews_after(roster, old losses, steps, crews)
    invariant displace_real_holders(roster, old losses, steps)
    invariant every worker: Worker {
      jobs_held(crews, worker) + times_laid_off(steps, worker) + losses_of(waiting.items(), worker)
        == jobs_held(old crews, worker) + losses_of(old losses, worker)
    }

    invariant every at, step in steps { follows_from(step.loss, steps[..at]) }
    invariant every loss in waiting.items() { follows_from(loss, steps) }
    invariant is_permutation(
      cut_losses(steps) + waiting.items().filter(loss => loss.in_step is none),
      old losses,
    )
    invariant steps.count(step => step.outcome is :laid_off) + waiting.size == old losses.size

    loss = waiting.pop(moves_before) else panic("someone is waiting")
    spec before = crews
    outcome = place(roster.terms, edit crews, loss.worker)
    if outcome is :displaces(junior, job) {
      proof last_member_is_most_junior(roster, old losses, steps, before, junior, job)
      waiting.push(Loss { worker: junior, job, in_step: steps.size }, moves_before)
    }

    steps.push(Step { loss, outcome })
  }

  steps
}

fn moves_before(a: Loss, b: Loss) -> Bool { Ranking.plant.is_senior(a.worker, b.worker) }

// Moves the worker into the best job that their seniority can win, if there is one.
fn place(terms: Agreement, edit crews: List<Crew>, worker: Worker) -> Outcome {
  proved require are_crews_of(terms, crews)

  claim are_crews_of(terms, crews)
  claim every at, crew in crews { crew.workers.size == (old crews)[at].workers.size }
  claim every at, crew in crews {
    if result is :displaces(junior, job) and job == crew.job {
      is_permutation(crew.workers + [junior], (old crews)[at].workers + [worker])
    } else {
      identical(crew, (old crews)[at])
    }
  }

  claim if result is :displaces(junior, job) { is_last_member(old crews, junior, job) }

  claim every other: Worker {
    jobs_held(crews, other) - jobs_held(old crews, other) == match result {
      :displaces(junior, _) => Int(identical(worker, other)) - Int(identical(junior, other))
      :laid_off => 0
    }
  }

  claim match result {
    :displaces(junior, job) => may_displace(terms, worker, junior, job)
    :laid_off => has_nowhere_to_go(terms, worker, crews)
  }

  claim every other: Worker {
    if has_nowhere_to_go(terms, other, old crews) { has_nowhere_to_go(terms, other, crews) }
  }

  at = best_crew(terms, crews, worker) else return :laid_off
  :displaces(crews[at].displace_junior(worker), crews[at].job)
}

// Of equally good jobs, this picks the one that the agreement lists first.
fn best_crew(terms: Agreement, crews: [Crew], worker: Worker) -> Size? {
  claim if result is some(at) {
    at < crews.size and is_open_to(terms, worker, crews[at].job) and crews[at].has_junior_to(worker)
  } else {
    has_nowhere_to_go(terms, worker, crews)
  }

  var best: Size? = none
  for at, crew in crews {
    if not (may_take(terms, worker, crew.job) and crew.yields_to(worker)) { continue }
    if best is some(rival)
        and preference(terms, worker, crews[rival].job) <= preference(terms, worker, crew.job) {
      continue
    }

    best = at
  }

  best
}

// Whether the agreement lets the worker take the job from someone junior. Pay and department are
// compared with the job that they held before the cut, however often they've been displaced since.
pub fn may_take(terms: Agreement, worker: Worker, job: Job) -> Bool {
  claim result == is_open_to(terms, worker, job)

  worker.is_qualified_for(job)
    and (terms.displacement.upward or job.rate <= worker.job.rate)
    and (terms.displacement.reach is not :department_only
      or job.department == worker.job.department)
}

// The smaller key is preferred: the best pay, and at equal pay the worker's own department.
fn preference(terms: Agreement, worker: Worker, job: Job) -> (Bool, Int, Bool) {
  is_elsewhere = job.department != worker.job.department
  (terms.displacement.reach is :department_first and is_elsewhere, -job.rate.units, is_elsewhere)
}
