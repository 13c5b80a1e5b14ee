// Who is senior to whom. Lists, cuts and recalls all ask here, so they can't disagree.
pub module

import ./agreement { Agreement, Count, Job }
import ./roster { Roster }
import ./seniority { Seniority }
import ./worker { Worker }

// The order of one seniority list.
pub type Ranking = plant | department(name: Text, ties_go_to_plant: Bool)

pub fn Ranking.of_department(terms: Agreement, name: Str) -> Ranking {
  :department(name, terms.ties.plant_seniority_first)
}

pub fn Ranking.of_job(terms: Agreement, job: Job) -> Ranking {
  match job.seniority {
    :plant => :plant
    :department => Ranking.of_department(terms, job.department)
  }
}

// Returns none for a worker who has no seniority in the department.
pub fn Ranking.seniority_of(self, worker: Worker) -> Seniority? {
  match self {
    :plant => worker.plant
    :department(name, _) => worker.departments.get(name)
  }
}

pub fn Ranking.days(self, worker: Worker) -> Count? { @seniority_of(worker)?.days }

// The smaller key is senior. Workers from outside a department come after those in it, by plant
// seniority. The clock number settles any tie that the agreement leaves.
fn Ranking.key(self, worker: Worker) -> (Int, Int, [Int], Int) {
  days = @days(worker)
  counts_plant = days is none or self is :department(_, true)
  plant_days = if counts_plant { worker.plant.days } else { 0 }
  (-(days else -1), -plant_days, worker.tie_key, worker.number)
}

pub fn Ranking.is_senior(self, a: Worker, b: Worker) -> Bool { @key(a) < @key(b) }

pub spec fn Ranking.orders(self, workers: [Worker]) -> Bool {
  every later in 0..workers.size {
    every earlier in 0..later { not @is_senior(workers[later], workers[earlier]) }
  }
}

internal spec fn Ranking.has_junior(self, worker: Worker, workers: [Worker]) -> Bool {
  any other in workers { @is_senior(worker, other) }
}

// Puts the most senior worker first.
pub fn Ranking.sorted(self, take workers: List<Worker>) -> List<Worker> {
  claim is_permutation(result, old workers)
  claim @orders(result)

  workers.sort_with((a, b) => @is_senior(a, b))
  workers
}

// How many of the workers, who are in order, are senior to this one.
internal fn Ranking.place_of(self, worker: Worker, workers: [Worker]) -> Size {
  proved require @orders(workers)

  claim result <= workers.size
  claim every at, other in workers { @is_senior(other, worker) == (at < result) }

  // Those who are senior to the worker come first, so a binary search finds where they end.
  prove every later in 0..workers.size {
    every earlier in 0..later {
      if @is_senior(workers[later], worker) { @is_senior(workers[earlier], worker) }
    }
  }

  workers.partition_point(other => @is_senior(other, worker))
}

internal fn Ranking.insert(self, edit workers: List<Worker>, worker: Worker) {
  proved require @orders(workers)

  claim is_permutation(workers, old workers + [worker])
  claim @orders(workers)
  claim every other: Worker {
    @has_junior(other, workers) == (@has_junior(other, old workers) or @is_senior(other, worker))
  }

  workers.insert(@place_of(worker, workers), worker)
}

pub fn seniority_list(roster: Roster, ranking: Ranking) -> List<Worker> {
  claim is_permutation(result, roster.workers.filter(worker => {
    worker.status is not :ended(_, _)
      and (if ranking is :department(name, _) { worker.departments.has(name) } else { true })
  }))

  claim ranking.orders(result)

  ranking.sorted(
    roster.workers.filter(worker => worker.has_seniority() and ranking.days(worker) is not none)
  )
}

// Whatever the tie breakers say, they never put a worker ahead of one with longer service.
pub proof fn longer_service_wins(terms: Agreement, job: Job, a: Worker, b: Worker) {
  require Ranking.of_job(terms, job).is_senior(a, b)

  claim if job.seniority is :plant { a.plant.days >= b.plant.days }
  claim if job.seniority is :department and b.departments.get(job.department) is some(theirs) {
    a.departments.get(job.department) is some(own) and own.days >= theirs.days
  }
}

pub proof fn exactly_one_of_two_is_senior(ranking: Ranking, a: Worker, b: Worker) {
  require a.number != b.number

  claim ranking.is_senior(a, b) != ranking.is_senior(b, a)
}

pub proof fn seniority_has_no_cycles(ranking: Ranking, a: Worker, b: Worker, c: Worker) {
  require ranking.is_senior(a, b), ranking.is_senior(b, c)

  claim ranking.is_senior(a, c)
}

// Neither value changes after a hire, so a tie breaks the same way on every list and every date.
pub proof fn ties_break_by_what_was_fixed_at_hire(ranking: Ranking, a: Worker, b: Worker) {
  require ranking.days(a) == ranking.days(b), a.plant.days == b.plant.days

  claim ranking.is_senior(a, b)
    == (a.tie_key < b.tie_key or (a.tie_key == b.tie_key and a.number < b.number))
}
