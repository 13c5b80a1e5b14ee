// The regular workers in one job, and its vacancies, while a cut is being planned.
pub module

part proofs/crew

import ./agreement { Job }
import ./cut_rules { to_be_called }
import ./ranking { Ranking }
import ./recall
import ./roster { Roster }
import ./worker { ClockNumber, Worker }

// Other projects can only read a crew, since it's `cuts.plan` that checks who may join one.
pub type Crew {
  pub readonly job: Job,
  pub readonly ranking: Ranking,
  pub readonly workers: List<Worker>,
  // The first in the order of recall each have a vacancy kept, unless they've said no.
  pub readonly kept_for: List<Worker>,
  pub readonly spare: i128,  // The other vacancies, which may add up to more than an Int holds.
  pub readonly in_vacancies: List<Worker> = [],  // The members whose positions were vacant.
}
  claim @ranking.orders(@workers) and @ranking.orders(@kept_for) and @ranking.orders(@in_vacancies)
  claim 0 <= @spare <= i128.max_value() - @kept_for.size
  claim every member in @in_vacancies { @workers.count_of(member) > 0 }

internal fn Crew.new(
  roster: Roster,
  job: Job,
  vacancies: i128 = 0,
  without: [ClockNumber] = [],
) -> Crew {
  proved require vacancies >= 0

  claim result.job == job and result.ranking == Ranking.of_job(roster.terms, job)
  claim is_permutation(result.workers, roster.workers.filter(worker => {
    worker.status is :working and worker.job.name == job.name
  }))

  claim result.vacancies() == vacancies
  claim result.keeps_for_first_of(to_be_called(roster, without, job))

  ranking = Ranking.of_job(roster.terms, job)
  workers = ranking.sorted(roster.workers.filter(worker => worker.is_regular_in(job)))
  var kept_for: List<Worker> = if vacancies > 0 { still_to_ask(roster, without, job) } else { [] }
  if vacancies < kept_for.size { kept_for.truncate(Int(vacancies)) }
  Crew { job, ranking, workers, spare: vacancies - kept_for.size, kept_for }
}

fn still_to_ask(roster: Roster, without: [ClockNumber], job: Job) -> List<Worker> {
  claim is_permutation(result, to_be_called(roster, without, job))
  claim Ranking.of_job(roster.terms, job).orders(result)

  left_out = Set.of(without)
  recall.order(roster, job).filter(worker => not left_out.has(worker.number))
}

pub spec fn Crew.has_junior_to(self, worker: Worker) -> Bool {
  any member in @workers { @ranking.is_senior(worker, member) }
}

// A junior holds a position, or there's a vacancy that isn't kept for a senior.
pub spec fn Crew.has_place_for(self, worker: Worker) -> Bool {
  @has_junior_to(worker)
    or @spare > 0
    or any other in @kept_for { not @ranking.is_senior(other, worker) }
}

// Whether the worker is senior to anyone in the crew.
pub fn Crew.yields_to(self, worker: Worker) -> Bool {
  claim result == @has_junior_to(worker)

  @workers.last() is some(junior) and @ranking.is_senior(worker, junior)
}

pub fn Crew.vacancies(self) -> i128 { @spare + @kept_for.size }

// A vacancy that's kept for someone else can go only to their senior, and only if that doesn't
// leave their junior in another.
pub fn Crew.has_vacancy_for(self, worker: Worker) -> Bool {
  claim (result or @has_junior_to(worker)) == @has_place_for(worker)

  if @spare > 0 or @find_kept(worker) is not none { return true }

  last = @kept_for.last() else return false
  @ranking.is_senior(worker, last)
    and not (@in_vacancies.last() is some(junior) and @ranking.is_senior(last, junior))
}

// Someone in a regular job has a vacancy kept if they may return to this one.
fn Crew.find_kept(self, worker: Worker) -> Size? {
  at = @ranking.place_of(worker, @kept_for)
  if @kept_for.get(at)?.number == worker.number { at } else { none }
}

internal fn Crew.take_vacancy(edit self, worker: Worker) {
  proved require @has_vacancy_for(worker)

  claim @has_filled_vacancy(old self, worker)
  claim every other: Worker {
    if @has_place_for(other) { (old self).has_place_for(other) }
  }

  @use_up_vacancy(worker)
  @ranking.insert(edit @workers, worker)
  @ranking.insert(edit @in_vacancies, worker)
}

// A worker's own vacancy goes first, then a spare one, and then the last that's kept for another.
fn Crew.use_up_vacancy(edit self, worker: Worker) {
  proved require @has_vacancy_for(worker)

  claim identical(self, Crew { ..old self, kept_for: @kept_for, spare: @spare })
  claim @has_released_vacancy(old self, worker)

  if @find_kept(worker) is some(at) {
    _ = @kept_for.remove(at)
  } else if @spare > 0 {
    @spare -= 1
  } else {
    proof last_kept_can_go(self, worker)
    _ = @kept_for.pop()
  }
}

internal fn Crew.remove_junior(edit self) -> Worker {
  require not @workers.is_empty()

  // A cut never takes a position from someone who has a junior in the same job.
  claim not @has_junior_to(result)
  claim identical(@workers + [result], old @workers)
  claim @spare == old @spare and identical(@kept_for, old @kept_for)
  claim are_seniors_among(@ranking, result, old @in_vacancies, @in_vacancies)

  junior = @workers.remove(@workers.size - 1)
  @in_vacancies.truncate(@ranking.place_of(junior, @in_vacancies))
  junior
}

// Gives the most junior member's place to the worker, and returns that member.
internal fn Crew.displace_junior(edit self, worker: Worker) -> Worker {
  proved require @has_junior_to(worker)

  claim @job == old @job and @ranking == old @ranking and @workers.size == old @workers.size
  claim @ranking.is_senior(worker, result)
  claim (old @workers).count_of(result) > 0 and not (old self).has_junior_to(result)
  claim is_permutation(@workers + [result], old @workers + [worker])
  claim @has_handed_over(old self, result, worker)

  // A crew only gets more senior, so a worker who couldn't get in before still can't.
  claim every other: Worker {
    if @has_junior_to(other) { (old self).has_junior_to(other) }
  }

  filled = @in_vacancies.size
  spec before = self
  junior = @remove_junior()
  spec staying = @in_vacancies

  // The member who leaves is junior to the newcomer, since the crew is in order.
  prove @ranking.is_senior(worker, junior) and not @ranking.is_senior(junior, worker)

  @ranking.insert(edit @workers, worker)
  if @in_vacancies.size < filled { @ranking.insert(edit @in_vacancies, worker) }
  proof vacancy_is_handed_over(before, junior, worker, staying, self)

  // Anyone who is senior to a member is also senior to the one who left.
  prove every member in @workers { not @ranking.is_senior(junior, member) }
  proof seniors_are_senior_to_leaver(self, junior)

  junior
}
