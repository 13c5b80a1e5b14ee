// Works out the chain of displacements that a proposed cut would start.
pub module

part proofs/cuts

import ./agreement { Agreement, Count, Job }
import ./crew { Crew }
import ./cut_rules {
  account_for_everyone, are_crews_after, are_crews_of, are_most_junior, are_possible, cut_losses,
  displace_real_holders, follows_from, has_nowhere_to_go, is_fair, is_open_to, lay_off_a_senior,
  leave_no_junior_on_recall, loses_temporary_work, may_displace, positions_left,
  account_for_every_vacancy, has_vacancies_left, may_be_vacant, pass_nobody_over, vacancies_taken,
  vacant_in,
}
import ./positions { Unfilled, list_unfilled, total_in }
import ./ranking { Ranking }
import ./roster { Roster, UnknownWorker }
import ./worker { ClockNumber, Worker }

// With no number of positions, the whole job is cut.
pub data Cut { job: Text, positions: Count? = none }

// Regular positions that are standing empty. Those in one job add up.
pub data Vacancy { job: Text, positions: Count = 1 }

pub data CutAndVacant { job: Text }

pub CutAndVacant is Shown {
  fn text(self) -> Text { "{@job} can't be both cut and vacant" }
}

pub data TooFewPositions { job: Text, wanted: Int, available: Int }

pub TooFewPositions is Shown {
  fn text(self) -> Text {
    "can't cut {@wanted} from {@job}, which has {@available} left"
  }
}

// A worker who has lost a position, either to the cut itself or in an earlier step.
pub data Loss { worker: Worker, job: Job, in_step: Size? = none }

pub type Outcome = displaces(junior: Worker, job: Job) | takes_vacancy(job: Job) | laid_off
pub data Step { loss: Loss, outcome: Outcome }

pub data Plan {
  // Those whose temporary recall ends, since its job is cut or a senior who can do it is laid off.
  released: List<Worker>,
  steps: List<Step>,
  crews: List<Crew>,             // Who holds each of the agreement's jobs afterward.
  still_vacant: List<Unfilled>,  // In the agreement's order.
}

// The most junior workers in each job lose the positions that are cut. Then whoever has the most
// plant seniority among those without a position moves next, until all are placed or laid off.
// Nobody takes a vacancy that a senior in its job's order of recall would then go without, but
// none is kept for those in `without`, who have said no.
pub fn plan(
  roster: Roster,
  cuts: [Cut],
  vacancies: [Vacancy] = [],
  without: [ClockNumber] = [],
) -> Plan fails TooFewPositions | CutAndVacant | agreement.UnknownJob | UnknownWorker {
  claim succeeds
    == (are_possible(roster, cuts)
      and may_be_vacant(roster.terms, cuts, vacancies)
      and without.all(number => roster.workers.any(worker => worker.number == number)))
  claim terminates
  claim never panics

  // Each job loses just the positions that were asked for, and gains only by its vacancies.
  claim if succeeds {
    every crew in result.crews {
      crew.workers.size
        == positions_left(roster, cuts, crew.job) + vacancies_taken(result.steps, crew.job)
    }
  }

  claim if succeeds {
    account_for_every_vacancy(roster.terms, vacancies, result.steps, result.still_vacant)
  }

  claim if succeeds {
    every crew in result.crews {
      has_vacancies_left(roster, vacancies, without, result.steps, crew)
        and pass_nobody_over(roster, without, result.steps, crew)
    }
  }

  // No vacancy is kept for someone who has said no.
  claim if succeeds {
    every crew in result.crews {
      every worker in crew.kept_for { not without.has(worker.number) }
    }
  }

  claim if succeeds { are_most_junior(roster, cut_losses(result.steps)) }
  claim if succeeds {
    identical(result.released, roster.workers.filter(worker => {
      loses_temporary_work(roster.terms, worker, cuts, result.steps)
    }))
  }

  claim if succeeds {
    leave_no_junior_on_recall(roster, result.steps, result.released)
  }

  // Each step is fair, and can really be taken after the ones before it.
  claim if succeeds {
    every at, step in result.steps {
      is_fair(roster.terms, step, result.crews) and follows_from(step.loss, result.steps[..at])
    }
  }

  claim if succeeds {
    displace_real_holders(roster, cut_losses(result.steps), result.steps)
  }

  // The crews are the ones that those steps lead to from the roster.
  claim if succeeds {
    are_crews_of(roster.terms, result.crews)
      and are_crews_after(roster, cut_losses(result.steps), result.steps, result.crews)
  }

  claim if succeeds { account_for_everyone(roster, result.steps, result.crews) }

  check_vacancies(roster.terms, cuts, vacancies)

  var crews = roster.terms.jobs.map(job => {
    Crew(roster, job, total_in(job, vacancies, each => (each.job, each.positions)), without)
  })

  proof new_crews_are_uncut(roster, crews)
  var losses = List<Loss>()
  for at, cut in cuts {
    // The crews have lost just the positions that are cut so far, and none of their vacancies.
    invariant are_possible(roster, cuts[..at]) and is_cut(roster, cuts[..at], losses, crews)
    invariant have_all_vacancies(roster, vacancies, without, crews)

    spec before = crews
    lost = remove_positions(edit crews, cut)
    proof one_more_cut(roster, cuts[..at], cut, losses, lost, before, crews)
    losses.append(lost)
  }

  roster.check_hired(without)

  proof cuts_take_the_most_junior(roster, cuts, losses, crews)
  spec as_cut = losses
  spec unsettled = crews
  steps = settle(roster, edit crews, losses)
  proof order_of_losses_is_ignored(roster, as_cut, cut_losses(steps), steps, crews)
  proof vacancies_go_in_turn(roster, vacancies, without, unsettled, steps, crews)
  left = crews.map(crew => Unfilled { job: crew.job, positions: crew.vacancies() })
  proof every_vacancy_is_counted(roster, vacancies, without, steps, crews, left)
  still_vacant = list_unfilled(left)
  Plan { released: released_by(roster, cuts, steps), steps, crews, still_vacant }
}

fn check_vacancies(terms: Agreement, cuts: [Cut], vacancies: [Vacancy]) {
  claim succeeds == may_be_vacant(terms, cuts, vacancies)

  for vacancy in vacancies {
    _ = terms.job(vacancy.job)
    if cuts.any(cut => cut.job == vacancy.job) { fail CutAndVacant { job: vacancy.job } }
  }
}

fn released_by(roster: Roster, cuts: [Cut], steps: [Step]) -> List<Worker> {
  claim identical(result, roster.workers.filter(worker => {
    loses_temporary_work(roster.terms, worker, cuts, steps)
  }))

  cut_jobs = Set.of(cuts.filter(cut => cut.positions != 0).map(cut => cut.job))
  prove every name: Text {
    cut_jobs.has(name) == cuts.any(cut => cut.job == name and cut.positions != 0)
  }

  rivals = Map.of(roster.terms.jobs, job => (job, most_senior_laid_off(roster.terms, job, steps)))
  prove every job in roster.terms.jobs {
    rivals.get(job) is some(found) and every worker: Worker {
      (found is some(rival) and Ranking.of_job(roster.terms, job).is_senior(rival, worker))
        == lay_off_a_senior(roster.terms, steps, worker, job)
    }
  }

  roster.workers.filter(worker => {
    :on_temporary_recall(work) = worker.status else return false
    job = work.job
    cut_jobs.has(job.name)
      or (rivals[job] is some(rival) and Ranking.of_job(roster.terms, job).is_senior(rival, worker))
  })
}

// Of those who are qualified for the job. As in any recall, `reach` and `upward` don't matter.
fn most_senior_laid_off(terms: Agreement, job: Job, steps: [Step]) -> Worker? {
  claim every worker: Worker {
    (result is some(rival) and Ranking.of_job(terms, job).is_senior(rival, worker))
      == lay_off_a_senior(terms, steps, worker, job)
  }

  ranking = Ranking.of_job(terms, job)
  var best: Worker? = none
  for at, step in steps {
    invariant every worker: Worker {
      (best is some(rival) and ranking.is_senior(rival, worker))
        == lay_off_a_senior(terms, steps[..at], worker, job)
    }

    candidate = step.loss.worker
    if step.outcome is not :laid_off or not candidate.is_qualified_for(job) { continue }
    if best is some(rival) and not ranking.is_senior(candidate, rival) { continue }

    best = candidate
  }

  best
}

fn remove_positions(edit crews: List<Crew>, cut: Cut) -> List<Loss> {
  claim if (old crews).find_where(each => each.job.name == cut.job) is some(at) {
    before = (old crews)[at]
    asked = cut.positions else before.workers.size
    if asked > before.workers.size {
      fails
    } else {
      succeeds and result.size == asked and has_lost_at(old crews, at, result, crews)
    }
  } else {
    fails
  }

  edit crew = crews.first_where(each => each.job.name == cut.job)
    else fail agreement.UnknownJob { name: cut.job }
  available = crew.workers.size
  wanted = cut.positions else available
  if wanted > available { fail TooFewPositions { job: cut.job, wanted, available } }

  remove_juniors(edit crew, wanted)
}

fn remove_juniors(edit crew: Crew, positions: Count) -> List<Loss> {
  claim result.size == positions and has_lost(old crew, result, crew)

  var losses = List<Loss>()
  for done in 0..positions {
    invariant losses.size == done and has_lost(old crew, losses, crew)

    losses.push(Loss { worker: crew.remove_junior(), job: crew.job })
  }

  losses
}

fn settle(roster: Roster, edit crews: List<Crew>, take losses: List<Loss>) -> List<Step> {
  proved require is_unsettled(roster, losses, crews)

  claim is_chain(roster, old losses, result, [], crews)
  claim every at, crew in crews { has_used_vacancies((old crews)[at], result, crew) }
  claim every step in result { is_fair(roster.terms, step, crews) }

  // However long the chains are, there's one layoff or vacancy taken for each position that's cut.
  claim result.count(step => step.outcome is not :displaces(_, _)) == old losses.size

  var waiting = Heap<Loss>(), steps = List<Step>()
  for at, loss in take losses {
    invariant is_permutation(waiting.items(), (old losses)[..at])

    waiting.push(loss, moves_before)
  }

  // This ends, since each displacement puts a more senior worker in one of the positions.
  while waiting.size > 0 {
    decreases (waiting.size, total_rank(roster, crews))

    // An earlier layoff stays fair, because no crew gains a place that it didn't have for that
    // worker.
    invariant every step in steps { is_fair(roster.terms, step, crews) }
    invariant is_chain(roster, old losses, steps, waiting.items(), crews)
    invariant every at, crew in crews { has_used_vacancies((old crews)[at], steps, crew) }
    invariant steps.count(step => step.outcome is not :displaces(_, _)) + waiting.size
      == old losses.size

    spec waited = waiting.items()
    spec before = crews
    loss = waiting.pop(moves_before) else panic("someone is waiting")
    outcome = place(roster.terms, edit crews, loss.worker)
    if outcome is :displaces(junior, job) {
      waiting.push(Loss { worker: junior, job, in_step: steps.size }, moves_before)
    }

    step = Step { loss, outcome }
    proof one_more_step(roster, old losses, steps, step, waited, waiting.items(), before, crews)
    proof displacing_lowers_total_rank(roster, steps, step, waited, before, crews)
    proof one_more_use(old crews, steps, step, before, crews)
    steps.push(step)
  }

  steps
}

fn moves_before(a: Loss, b: Loss) -> Bool { Ranking.plant.is_senior(a.worker, b.worker) }

// Moves the worker into the best job that they can win, if there is one.
fn place(terms: Agreement, edit crews: List<Crew>, worker: Worker) -> Outcome {
  proved require are_crews_of(terms, crews)

  claim are_crews_of(terms, crews)
  claim is_placement(old crews, worker, result, crews)
  claim match result {
    :displaces(junior, job) => may_displace(terms, worker, junior, job)
    :takes_vacancy(job) => is_open_to(terms, worker, job)
    :laid_off => has_nowhere_to_go(terms, worker, crews)
  }

  claim every other: Worker {
    if has_nowhere_to_go(terms, other, old crews) { has_nowhere_to_go(terms, other, crews) }
  }

  at = best_crew(terms, crews, worker) else return :laid_off

  // Only this crew changes, since no other has its job.
  prove every other, crew in crews { other == at or crew.job != crews[at].job }

  if crews[at].has_vacancy_for(worker) {
    crews[at].take_vacancy(worker)
    return :takes_vacancy(crews[at].job)
  }

  :displaces(crews[at].displace_junior(worker), crews[at].job)
}

// Of equally good jobs, this picks the one that the agreement lists first.
fn best_crew(terms: Agreement, crews: [Crew], worker: Worker) -> Size? {
  claim if result is some(at) {
    at < crews.size and is_open_to(terms, worker, crews[at].job) and crews[at].has_place_for(worker)
  } else {
    has_nowhere_to_go(terms, worker, crews)
  }

  var best: Size? = none
  for at, crew in crews {
    if not may_take(terms, worker, crew.job) { continue }
    if not (crew.has_vacancy_for(worker) or crew.yields_to(worker)) { continue }
    if best is some(rival)
        and preference(terms, worker, crews[rival].job) <= preference(terms, worker, crew.job) {
      continue
    }

    best = at
  }

  best
}

// Whether the agreement lets the worker take the job, in a vacancy or from someone junior. Pay and
// department are compared with the job that they held before the cut, however often they've been
// displaced since.
pub fn may_take(terms: Agreement, worker: Worker, job: Job) -> Bool {
  claim result == is_open_to(terms, worker, job)

  worker.is_qualified_for(job)
    and (terms.displacement.upward or job.rate <= worker.job.rate)
    and (terms.displacement.reach is not :department_only
      or job.department == worker.job.department)
}

// The smaller key is preferred: the best pay, and at equal pay the worker's own department.
fn preference(terms: Agreement, worker: Worker, job: Job) -> (Bool, Int, Bool) {
  is_elsewhere = job.department != worker.job.department
  (terms.displacement.reach is :department_first and is_elsewhere, -job.rate.units, is_elsewhere)
}
