// What the proofs of a plan need, and its callers don't.
part of cuts

import ../cut_rules {
  had_job, has_no_junior_in, jobs_held, positions_held, regulars, times_laid_off, times_lost,
  is_in_vacancy, takes_vacancy_in, took_vacancy,
}
import ../positions { unfilled_are_listed }
import ../recall_rules { to_be_called }

spec fn losses_of(losses: [Loss], worker: Worker) -> Int {
  losses.count(loss => identical(loss.worker, worker))
}

spec fn has_lost(before: Crew, losses: [Loss], after: Crew) -> Bool {
  after.job == before.job
    and after.ranking == before.ranking
    and after.workers.size == before.workers.size - losses.size
    and after.spare == before.spare
    and identical(after.kept_for, before.kept_for)
    and after.in_vacancies.size <= before.in_vacancies.size
    and losses.all(loss => loss.job == after.job and loss.in_step is none)
    and losses.all(loss => not after.has_junior_to(loss.worker))
    and every worker: Worker {
      after.workers.count_of(worker) == before.workers.count_of(worker) - losses_of(losses, worker)
        and times_lost(losses, worker, after.job) == losses_of(losses, worker)
        and (before.has_junior_to(worker) or not after.has_junior_to(worker))
    }
}

spec fn has_lost_at(before: [Crew], at: Int, losses: [Loss], after: [Crew]) -> Bool {
  0 <= at < before.size
    and after.size == before.size
    and has_lost(before[at], losses, after[at])
    and identical(after, before.with_item_at(at, after[at]))
}

// The losses have left the crews, and nobody has moved yet.
spec fn is_unsettled(roster: Roster, losses: [Loss], crews: [Crew]) -> Bool {
  are_crews_of(roster.terms, crews)
    and are_crews_after(roster, losses, [], crews)
    and losses.all(loss => loss.in_step is none)
    and is_everyone_somewhere(roster, [], losses, crews)
}

spec fn is_cut(roster: Roster, cuts: [Cut], losses: [Loss], crews: [Crew]) -> Bool {
  is_unsettled(roster, losses, crews)
    and crews.all(crew => crew.workers.size == positions_left(roster, cuts, crew.job))
    and are_taken_from_the_end(roster, losses, crews)
}

// The steps so far lead from the cut's losses to these crews, and leave `waiting` still to move.
spec fn is_chain(
  roster: Roster,
  losses: [Loss],
  steps: [Step],
  waiting: [Loss],
  crews: [Crew],
) -> Bool {
  are_crews_of(roster.terms, crews)
    and are_crews_after(roster, losses, steps, crews)
    and displace_real_holders(roster, losses, steps)
    and is_everyone_somewhere(roster, steps, waiting, crews)
    and is_permutation(cut_losses(steps) + waiting.filter(loss => loss.in_step is none), losses)
    and waiting.all(loss => follows_from(loss, steps))
    and every at, step in steps { follows_from(step.loss, steps[..at]) }
}

spec fn is_everyone_somewhere(
  roster: Roster,
  steps: [Step],
  waiting: [Loss],
  crews: [Crew],
) -> Bool {
  every worker: Worker {
    jobs_held(crews, worker) + times_laid_off(steps, worker) + losses_of(waiting, worker)
      == Int(had_job(roster, worker))
  }
}

spec fn is_placement(before: [Crew], worker: Worker, outcome: Outcome, after: [Crew]) -> Bool {
  match outcome {
    :displaces(junior, job) => is_replacement(before, worker, junior, job, after)
    :takes_vacancy(job) => is_addition(before, worker, job, after)
    :laid_off => identical(after, before)
  }
}

spec fn is_replacement(
  before: [Crew],
  worker: Worker,
  junior: Worker,
  job: Job,
  after: [Crew],
) -> Bool {
  is_last_member(before, junior, job)
    and after.size == before.size
    and (every at, crew in after {
      crew.workers.size == before[at].workers.size
        and if crew.job == job {
          is_permutation(crew.workers + [junior], before[at].workers + [worker])
            and crew.has_handed_over(before[at], junior, worker)
        } else {
          identical(crew, before[at])
        }
    })
    and every other: Worker {
      jobs_held(after, other) - jobs_held(before, other)
        == Int(identical(worker, other)) - Int(identical(junior, other))
    }
}

spec fn is_addition(before: [Crew], worker: Worker, job: Job, after: [Crew]) -> Bool {
  after.size == before.size
    and (every at, crew in after {
      if crew.job == job {
        crew.has_filled_vacancy(before[at], worker)
      } else {
        identical(crew, before[at])
      }
    })
    and every other: Worker {
      jobs_held(after, other) - jobs_held(before, other) == Int(identical(worker, other))
    }
}

spec fn are_taken_from_the_end(roster: Roster, losses: [Loss], crews: [Crew]) -> Bool {
  every loss in losses {
    roster.terms.jobs.has(loss.job) and every crew in crews {
      if crew.job == loss.job { not crew.has_junior_to(loss.worker) }
    }
  }
}

proof fn cuts_take_the_most_junior(roster: Roster, cuts: [Cut], losses: [Loss], crews: [Crew]) {
  require is_cut(roster, cuts, losses, crews)

  claim are_most_junior(roster, losses)

  prove every loss in losses { times_lost(losses, loss.worker, loss.job) > 0 }

  // Whoever still holds a position is in its crew, where nobody is junior to a worker who was cut.
  prove every crew in crews {
    every worker: Worker {
      crew.has_junior_to(worker) or has_no_junior_in(roster, losses, [], worker, crew.job)
    }
  }

  prove every loss in losses {
    every crew in crews {
      if crew.job == loss.job {
        has_no_junior_in(roster, losses, [], loss.worker, loss.job)
          and regulars(roster, loss.job).count_of(loss.worker) > 0
      }
    }
  }
}

proof fn order_of_losses_is_ignored(
  roster: Roster,
  a: [Loss],
  b: [Loss],
  steps: [Step],
  crews: [Crew],
) {
  require is_permutation(b, a)

  claim if are_most_junior(roster, a) { are_most_junior(roster, b) }
  claim if displace_real_holders(roster, a, steps) { displace_real_holders(roster, b, steps) }
  claim if are_crews_after(roster, a, steps, crews) { are_crews_after(roster, b, steps, crews) }

  prove every worker: Worker {
    every job: Job { times_lost(a, worker, job) == times_lost(b, worker, job) }
  }
}

spec fn is_last_member(crews: [Crew], worker: Worker, job: Job) -> Bool {
  any crew in crews {
    crew.job == job and crew.workers.count_of(worker) > 0 and not crew.has_junior_to(worker)
  }
}

proof fn last_member_is_most_junior(
  roster: Roster,
  losses: [Loss],
  steps: [Step],
  crews: [Crew],
  worker: Worker,
  job: Job,
) {
  require are_crews_of(roster.terms, crews), are_crews_after(roster, losses, steps, crews)
  require is_last_member(crews, worker, job)

  claim positions_held(roster, losses, steps, worker, job) > 0
  claim has_no_junior_in(roster, losses, steps, worker, job)

  prove every crew in crews {
    every other: Worker {
      if crew.workers.count_of(other) > 0 and crew.ranking.is_senior(worker, other) {
        crew.has_junior_to(worker)
      }
    }
  }
}

proof fn new_crews_are_uncut(roster: Roster, crews: [Crew]) {
  require are_crews_of(roster.terms, crews)
  require every crew in crews { is_permutation(crew.workers, regulars(roster, crew.job)) }

  claim is_cut(roster, [], [], crews)

  prove every worker: Worker { jobs_held(crews, worker) == Int(had_job(roster, worker)) } by {
    everyone_starts_in_one_crew(roster, crews, worker)
  }
}

proof fn everyone_starts_in_one_crew(roster: Roster, crews: [Crew], worker: Worker) {
  require are_crews_of(roster.terms, crews)
  require every crew in crews { is_permutation(crew.workers, regulars(roster, crew.job)) }

  claim jobs_held(crews, worker) == Int(had_job(roster, worker))

  count_of_identical(roster.workers, worker)
  nobody_is_listed_twice(roster.workers, worker)
  prove every crew in crews {
    crew.workers.count_of(worker)
      == Int(had_job(roster, worker) and crew.job.name == worker.job.name)
  } by {
    permutation_count_of(crew.workers, regulars(roster, crew.job), worker)
  }

  if had_job(roster, worker) {
    prove roster.terms.jobs.has(worker.job)
    if roster.terms.jobs.find_where(job => job == worker.job) is some(at) {
      prove every i, crew in crews { i == at or crew.job.name != worker.job.name }
      sum_differs_at(crews, at, crew => crew.workers.count_of(worker), _ => 0)
    }
  }
}

proof fn nobody_is_listed_twice(workers: [Worker], worker: Worker) {
  require workers.all_distinct(each => each.number)

  claim workers.count_of(worker) <= 1

  if workers.size > 0 { nobody_is_listed_twice(workers[..workers.size - 1], worker) }
}

proof fn one_more_cut(
  roster: Roster,
  cuts: [Cut],
  cut: Cut,
  losses: [Loss],
  lost: [Loss],
  before: [Crew],
  after: [Crew],
) {
  require is_cut(roster, cuts, losses, before)
  require before.find_where(each => each.job.name == cut.job) is some(found)
    and lost.size == (cut.positions else before[found].workers.size)
    and has_lost_at(before, found, lost, after)

  claim is_cut(roster, cuts + [cut], losses + lost, after)

  if before.find_where(each => each.job.name == cut.job) is some(at) {
    prove every i, crew in before { i == at or crew.job.name != cut.job }
    prove are_crews_of(roster.terms, after)
    prove every i, crew in after {
      every worker: Worker { i == at or times_lost(lost, worker, crew.job) == 0 }
    }

    prove are_crews_after(roster, losses + lost, [], after)
    prove every worker: Worker {
      jobs_held(after, worker) + losses_of(lost, worker) == jobs_held(before, worker)
    }

    prove is_everyone_somewhere(roster, [], losses + lost, after)
    prove every crew in after {
      crew.workers.size == positions_left(roster, cuts + [cut], crew.job)
    }

    prove are_taken_from_the_end(roster, losses, after)
    prove are_taken_from_the_end(roster, lost, after)
  }
}

proof fn one_more_step(
  roster: Roster,
  losses: [Loss],
  steps: [Step],
  step: Step,
  waited: [Loss],
  waiting: [Loss],
  before: [Crew],
  after: [Crew],
) {
  require is_chain(roster, losses, steps, waited, before), steps.size <= 1 << 48
  require are_crews_of(roster.terms, after),
    is_placement(before, step.loss.worker, step.outcome, after)
  require is_permutation(waiting + [step.loss], waited + losses_from(step, steps.size))
  require follows_from(step.loss, steps)

  claim is_chain(roster, losses, steps + [step], waiting, after)

  if step.outcome is :displaces(junior, job) {
    last_member_is_most_junior(roster, losses, steps, before, junior, job)
  }

  prove are_crews_after(roster, losses, steps + [step], after)
  prove every at in 0..=steps.size { identical((steps + [step])[..at], steps[..at]) }
  prove displace_real_holders(roster, losses, steps + [step])
  prove is_everyone_somewhere(roster, steps + [step], waiting, after)
  permutation_filter(
    waiting + [step.loss],
    waited + losses_from(step, steps.size),
    loss => loss.in_step is none,
  )
  prove is_permutation(
    cut_losses(steps + [step]) + waiting.filter(loss => loss.in_step is none),
    losses,
  )
  permutation_all(
    waiting + [step.loss],
    waited + losses_from(step, steps.size),
    loss => follows_from(loss, steps + [step]),
  )
  prove waiting.all(loss => follows_from(loss, steps + [step]))
}

spec fn losses_from(step: Step, at: Size) -> [Loss] {
  if step.outcome is :displaces(junior, job) {
    [Loss { worker: junior, job, in_step: at }]
  } else {
    []
  }
}

// How many of the roster's workers are senior to this one.
spec fn rank(roster: Roster, ranking: Ranking, worker: Worker) -> Int {
  claim result >= 0

  roster.workers.count(other => ranking.is_senior(other, worker))
}

spec fn crew_rank(roster: Roster, crew: Crew) -> Int {
  claim result >= 0

  crew.workers.sum(worker => rank(roster, crew.ranking, worker))
}

spec fn total_rank(roster: Roster, crews: [Crew]) -> Int {
  claim result >= 0

  crews.sum(crew => crew_rank(roster, crew))
}

proof fn senior_has_lower_rank(roster: Roster, ranking: Ranking, senior: Worker, junior: Worker) {
  require roster.workers.count_of(senior) > 0, ranking.is_senior(senior, junior)

  claim rank(roster, ranking, senior) < rank(roster, ranking, junior)

  prove every other in roster.workers {
    Int(ranking.is_senior(other, senior)) + Int(identical(other, senior))
      <= Int(ranking.is_senior(other, junior))
  }
}

proof fn displacing_lowers_total_rank(
  roster: Roster,
  steps: [Step],
  step: Step,
  waited: [Loss],
  before: [Crew],
  after: [Crew],
) {
  require are_crews_of(roster.terms, before), are_crews_of(roster.terms, after)
  require is_everyone_somewhere(roster, steps, waited, before),
    losses_of(waited, step.loss.worker) > 0
  require is_placement(before, step.loss.worker, step.outcome, after),
    is_fair(roster.terms, step, after)

  claim step.outcome is not :displaces(_, _)
    or total_rank(roster, after) < total_rank(roster, before)

  worker = step.loss.worker
  :displaces(junior, job) = step.outcome else return
  ranking = Ranking.of_job(roster.terms, job)
  prove jobs_held(before, worker) >= 0
  senior_has_lower_rank(roster, ranking, worker, junior)
  if before.find_where(crew => crew.job == job) is some(at) {
    prove every i, crew in after { i == at or identical(crew, before[i]) }
    prove identical(after, before.with_item_at(at, after[at]))
    permutation_sum(
      after[at].workers + [junior],
      before[at].workers + [worker],
      each => rank(roster, ranking, each),
    )
    prove crew_rank(roster, after[at]) < crew_rank(roster, before[at])
    sum_with(before, at, after[at], crew => crew_rank(roster, crew))
  }
}

spec fn have_all_vacancies(
  roster: Roster,
  vacancies: [Vacancy],
  without: [ClockNumber],
  crews: [Crew],
) -> Bool {
  every crew in crews {
    crew.vacancies() == vacant_in(vacancies, crew.job)
      and crew.in_vacancies.is_empty()
      and crew.keeps_for_first_of(to_be_called(roster, without, crew.job))
  }
}

spec fn has_used_vacancies(before: Crew, steps: [Step], after: Crew) -> Bool {
  after.job == before.job
    and after.workers.size == before.workers.size + vacancies_taken(steps, after.job)
    and after.vacancies() == before.vacancies() - vacancies_taken(steps, after.job)
    and after.keeps_only_for(before.kept_for)
    and (every worker: Worker {
      if before.respects(worker) {
        after.respects(worker) or took_vacancy(steps, worker, after.job)
      }
    })
    and every worker: Worker {
      if is_in_vacancy(steps, worker, after.job) { after.in_vacancies.count_of(worker) > 0 }
    }
}

proof fn one_more_use(first: [Crew], steps: [Step], step: Step, before: [Crew], after: [Crew]) {
  require first.size == before.size, is_placement(before, step.loss.worker, step.outcome, after)
  require every at, crew in after { crew.job == before[at].job }
  require every at, crew in before { has_used_vacancies(first[at], steps, crew) }

  claim every at, crew in after { has_used_vacancies(first[at], steps + [step], crew) }

  prove every at, crew in after { has_used_vacancies(first[at], steps + [step], crew) } by {
    crew_follows_step(first[at], steps, step, before[at], crew)
  }
}

proof fn crew_follows_step(first: Crew, steps: [Step], step: Step, before: Crew, after: Crew) {
  require has_used_vacancies(first, steps, before), after.job == before.job
  require match step.outcome {
    :displaces(junior, job) if job == after.job => after.workers.size == before.workers.size
      and after.has_handed_over(before, junior, step.loss.worker)
    :takes_vacancy(job) if job == after.job => after.has_filled_vacancy(before, step.loss.worker)
    else => identical(after, before)
  }

  claim has_used_vacancies(first, steps + [step], after)

  prove every worker: Worker {
    if is_in_vacancy(steps + [step], worker, after.job) { after.in_vacancies.count_of(worker) > 0 }
  }
}

proof fn vacancies_go_in_turn(
  roster: Roster,
  vacancies: [Vacancy],
  without: [ClockNumber],
  before: [Crew],
  steps: [Step],
  after: [Crew],
) {
  require have_all_vacancies(roster, vacancies, without, before), are_crews_of(roster.terms, after)
  require before.size == after.size
  require every at, crew in after { has_used_vacancies(before[at], steps, crew) }

  claim every crew in after { has_vacancies_left(roster, vacancies, without, steps, crew) }
  claim every crew in after { pass_nobody_over(roster, without, steps, crew) }

  prove every at, crew in after { pass_nobody_over(roster, without, steps, crew) } by {
    crew_passes_nobody_over(roster, without, before[at], steps, crew)
  }
}

proof fn crew_passes_nobody_over(
  roster: Roster,
  without: [ClockNumber],
  before: Crew,
  steps: [Step],
  after: Crew,
) {
  require has_used_vacancies(before, steps, after),
    after.ranking == Ranking.of_job(roster.terms, after.job)
  require before.keeps_for_first_of(to_be_called(roster, without, after.job))

  claim pass_nobody_over(roster, without, steps, after)

  prove every worker: Worker {
    every holder: Worker {
      if after.in_vacancies.count_of(holder) > 0 and after.ranking.is_senior(worker, holder) {
        after.ranking.has_junior(worker, after.in_vacancies)
      }
    }
  }
}

proof fn every_vacancy_is_counted(
  roster: Roster,
  vacancies: [Vacancy],
  without: [ClockNumber],
  steps: [Step],
  crews: [Crew],
  left: [Unfilled],
) {
  require are_crews_of(roster.terms, crews), left.size == crews.size
  require every at, crew in crews {
    left[at].job == crew.job and left[at].positions == crew.vacancies()
  }

  require every crew in crews { has_vacancies_left(roster, vacancies, without, steps, crew) }

  claim account_for_every_vacancy(roster.terms, vacancies, steps, list_unfilled(left))

  unfilled_are_listed(roster.terms.jobs, left, job => {
    vacant_in(vacancies, job) - vacancies_taken(steps, job)
  })
}
