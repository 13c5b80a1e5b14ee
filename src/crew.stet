// The regular workers in one job, and its vacancies, while a cut is being planned.
pub module

import ./agreement { Job }
import ./ranking { Ranking }
import ./recall
import ./roster { Roster }
import ./worker { Worker }

// Other projects can only read a crew, since it's `cuts.plan` that checks who may join one.
pub type Crew {
  pub readonly job: Job,
  pub readonly ranking: Ranking,
  pub readonly workers: List<Worker>,
  // The first in the order of recall each have a vacancy kept.
  pub readonly kept_for: List<Worker>,
  pub readonly spare: i128,  // The other vacancies, which may add up to more than an Int holds.
  pub readonly in_vacancies: List<Worker> = [],  // The members whose positions were vacant.
}
  claim @ranking.orders(@workers)

internal fn Crew.new(roster: Roster, job: Job, vacancies: i128 = 0) -> Crew {
  claim result.job == job and result.ranking == Ranking.of_job(roster.terms, job)
  claim is_permutation(result.workers, roster.workers.filter(worker => {
    worker.status is :working and worker.job.name == job.name
  }))

  ranking = Ranking.of_job(roster.terms, job)
  workers = ranking.sorted(roster.workers.filter(worker => worker.is_regular_in(job)))
  var kept_for: List<Worker> = if vacancies > 0 { recall.order(roster, job) } else { [] }
  if vacancies < kept_for.size { kept_for.truncate(Int(vacancies)) }
  Crew { job, ranking, workers, spare: vacancies - kept_for.size, kept_for }
}

pub spec fn Crew.has_junior_to(self, worker: Worker) -> Bool {
  any member in @workers { @ranking.is_senior(worker, member) }
}

// Whether the worker is senior to anyone in the crew.
pub fn Crew.yields_to(self, worker: Worker) -> Bool {
  claim result == @has_junior_to(worker)

  @workers.last() is some(junior) and @ranking.is_senior(worker, junior)
}

pub fn Crew.vacancies(self) -> i128 { @spare + @kept_for.size }

// A vacancy that's kept for someone else can go only to their senior, and only if that doesn't
// leave their junior in another.
pub fn Crew.has_vacancy_for(self, worker: Worker) -> Bool {
  if @spare > 0 or @find_kept(worker) is not none { return true }

  last = @kept_for.last() else return false
  @ranking.is_senior(worker, last)
    and not (@in_vacancies.last() is some(junior) and @ranking.is_senior(last, junior))
}

// Someone in a regular job has a vacancy kept if they may return to this one.
fn Crew.find_kept(self, worker: Worker) -> Size? {
  at = @ranking.place_of(worker, @kept_for)
  if @kept_for.get(at)?.number == worker.number { at } else { none }
}

internal fn Crew.take_vacancy(edit self, worker: Worker) {
  proved require @has_vacancy_for(worker)

  if @find_kept(worker) is some(at) {
    _ = @kept_for.remove(at)
  } else if @spare > 0 {
    @spare -= 1
  } else {
    _ = @kept_for.pop()
  }

  @ranking.insert(edit @workers, worker)
  @ranking.insert(edit @in_vacancies, worker)
}

internal fn Crew.remove_junior(edit self) -> Worker {
  require not @workers.is_empty()

  // A cut never takes a position from someone who has a junior in the same job.
  claim not @has_junior_to(result)
  claim identical(@workers + [result], old @workers)

  @workers.remove(@workers.size - 1)
}

// Gives the most junior member's place to the worker, and returns that member.
internal fn Crew.displace_junior(edit self, worker: Worker) -> Worker {
  proved require @has_junior_to(worker)

  claim @job == old @job and @ranking == old @ranking and @workers.size == old @workers.size
  claim @ranking.is_senior(worker, result)
  claim (old @workers).count_of(result) > 0 and not (old self).has_junior_to(result)
  claim is_permutation(@workers + [result], old @workers + [worker])

  // A crew only gets more senior, so a worker who couldn't get in before still can't.
  claim every other: Worker {
    if @has_junior_to(other) { (old self).has_junior_to(other) }
  }

  junior = @remove_junior()

  // The member who leaves is junior to the newcomer, since the crew is in order.
  prove @ranking.is_senior(worker, junior) and not @ranking.is_senior(junior, worker)

  @ranking.insert(edit @workers, worker)
  if @in_vacancies.last()?.number == junior.number {
    _ = @in_vacancies.pop()
    @ranking.insert(edit @in_vacancies, worker)
  }

  // Anyone who is senior to a member is also senior to the one who left.
  prove every member in @workers { not @ranking.is_senior(junior, member) }
  prove every other: Worker {
    if @has_junior_to(other) { @ranking.is_senior(other, junior) }
  }

  junior
}
