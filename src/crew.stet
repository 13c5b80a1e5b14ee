// The regular workers in one job, while a cut is being planned. How the job's vacancies are shared
// out is in crew_vacancies.stet.
pub module

part crew_vacancies, proofs/crew

import ./agreement { Job }
import ./ranking { Ranking }
import ./recall
import ./recall_rules { to_be_called }
import ./roster { Roster }
import ./worker { ClockNumber, Worker }

// Other projects can only read a crew, since it's `cuts.plan` that checks who may join one. Each of
// its lists has the most senior worker first.
pub type Crew {
  pub readonly job: Job,
  pub readonly ranking: Ranking,
  pub readonly workers: List<Worker>,

  // Each of the job's vacancies is kept, spare or taken.
  pub readonly kept_for: List<Worker>,  // One is kept for each of these, in the order of recall.
  pub readonly spare: i128,  // These may add up to more than an Int holds.
  pub readonly in_vacancies: List<Worker> = [],  // The members who hold those that were taken.
}
  claim @ranking.orders(@workers) and @ranking.orders(@kept_for) and @ranking.orders(@in_vacancies)
  claim 0 <= @spare <= i128.max_value() - @kept_for.size
  claim every member in @in_vacancies { @workers.count_of(member) > 0 }

internal fn Crew.new(
  roster: Roster,
  job: Job,
  vacancies: i128 = 0,
  without: [ClockNumber] = [],
) -> Crew {
  proved require vacancies >= 0

  claim result.job == job and result.ranking == Ranking.of_job(roster.terms, job)
  claim is_permutation(result.workers, roster.workers.filter(worker => {
    worker.status is :working and worker.job.name == job.name
  }))

  claim result.vacancies() == vacancies
  claim result.keeps_for_first_of(to_be_called(roster, without, job))

  ranking = Ranking.of_job(roster.terms, job)
  workers = ranking.sorted(roster.workers.filter(worker => worker.is_regular_in(job)))
  kept_for = first_to_ask(roster, without, job, vacancies)
  Crew { job, ranking, workers, spare: vacancies - kept_for.size, kept_for }
}

pub spec fn Crew.has_junior_to(self, worker: Worker) -> Bool {
  any member in @workers { @ranking.is_senior(worker, member) }
}

// A junior holds a position, or there's a vacancy that isn't kept for a senior.
pub spec fn Crew.has_place_for(self, worker: Worker) -> Bool {
  @has_junior_to(worker)
    or @spare > 0
    or any other in @kept_for { not @ranking.is_senior(other, worker) }
}

// Whether the worker is senior to anyone in the crew.
pub fn Crew.yields_to(self, worker: Worker) -> Bool {
  claim result == @has_junior_to(worker)

  @workers.last() is some(junior) and @ranking.is_senior(worker, junior)
}

internal fn Crew.remove_junior(edit self) -> Worker {
  require not @workers.is_empty()

  // A cut never takes a position from someone who has a junior in the same job.
  claim not @has_junior_to(result)
  claim identical(@workers + [result], old @workers)
  claim @spare == old @spare and identical(@kept_for, old @kept_for)
  claim are_seniors_among(@ranking, result, old @in_vacancies, @in_vacancies)

  junior = @workers.remove(@workers.size - 1)

  // Everyone who stays is senior to them, so this drops nobody else.
  @in_vacancies.truncate(@ranking.place_of(junior, @in_vacancies))
  junior
}

// Gives the most junior member's place to the worker, and returns that member.
internal fn Crew.displace_junior(edit self, worker: Worker) -> Worker {
  proved require @has_junior_to(worker)

  claim @job == old @job and @ranking == old @ranking and @workers.size == old @workers.size
  claim @ranking.is_senior(worker, result)
  claim (old @workers).count_of(result) > 0 and not (old self).has_junior_to(result)
  claim is_permutation(@workers + [result], old @workers + [worker])
  claim @has_handed_over(old self, result, worker)

  // A crew only gets more senior, so a worker who couldn't get in before still can't.
  claim every other: Worker {
    if @has_junior_to(other) { (old self).has_junior_to(other) }
  }

  was_in_vacancy = @is_junior_in_vacancy()
  spec before = self
  junior = @remove_junior()
  spec staying = @in_vacancies

  // The member who leaves is junior to the newcomer, since the crew is in order.
  prove @ranking.is_senior(worker, junior) and not @ranking.is_senior(junior, worker)

  @ranking.insert(edit @workers, worker)

  // A position that was a vacancy still counts as one, so its new holder mustn't end up ahead of a
  // senior in the order of recall either.
  if was_in_vacancy { @ranking.insert(edit @in_vacancies, worker) }
  proof vacancy_is_handed_over(before, junior, worker, staying, self)

  // Anyone who is senior to a member is also senior to the one who left.
  prove every member in @workers { not @ranking.is_senior(junior, member) }
  proof seniors_are_senior_to_leaver(self, junior)

  junior
}
