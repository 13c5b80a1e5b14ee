// What the proofs about a crew's vacancies need, and its callers don't.
part of crew

// The worker has a vacancy kept, or else each one is held by or kept for someone no more junior.
internal spec fn Crew.respects(self, worker: Worker) -> Bool {
  @kept_for.count_of(worker) > 0
    or (@spare == 0
      and not @ranking.has_junior(worker, @kept_for)
      and not @ranking.has_junior(worker, @in_vacancies))
}

internal spec fn Crew.keeps_only_for(self, workers: [Worker]) -> Bool {
  every worker: Worker { @kept_for.count_of(worker) <= workers.count_of(worker) }
}

internal spec fn Crew.keeps_for_first_of(self, workers: [Worker]) -> Bool {
  @keeps_only_for(workers) and workers.all(worker => @respects(worker))
}

// One vacancy is gone, and nobody who had a better right to it than the worker goes without.
spec fn Crew.has_released_vacancy(self, before: Crew, worker: Worker) -> Bool {
  @vacancies() == before.vacancies() - 1
    and @keeps_only_for(before.kept_for)
    and (every other: Worker {
      if @has_place_for(other) or @ranking.is_senior(other, worker) { before.has_place_for(other) }
    })
    and every other: Worker {
      if before.respects(other) and other.number != worker.number {
        @respects(other)
          and (@kept_for.count_of(other) > 0 or not @ranking.is_senior(other, worker))
      }
    }
}

internal spec fn Crew.has_filled_vacancy(self, before: Crew, worker: Worker) -> Bool {
  @job == before.job
    and @ranking == before.ranking
    and @vacancies() == before.vacancies() - 1
    and is_permutation(@workers, before.workers + [worker])
    and is_permutation(@in_vacancies, before.in_vacancies + [worker])
    and @keeps_only_for(before.kept_for)
    and every other: Worker {
      if before.respects(other) { @respects(other) or other.number == worker.number }
    }
}

// If the junior's position had been vacant, it's now the worker who is in that vacancy.
internal spec fn Crew.has_handed_over(self, before: Crew, junior: Worker, worker: Worker) -> Bool {
  @spare == before.spare
    and identical(@kept_for, before.kept_for)
    and (before.in_vacancies.count_of(junior) == 0 or @in_vacancies.count_of(worker) > 0)
    and (every other in before.in_vacancies {
      other.number == junior.number or @in_vacancies.count_of(other) > 0
    })
    and every other: Worker {
      if before.respects(other) { @respects(other) }
    }
}

spec fn are_seniors_among(
  ranking: Ranking,
  worker: Worker,
  workers: [Worker],
  seniors: [Worker],
) -> Bool {
  seniors.size <= workers.size
    and identical(seniors, workers[..seniors.size])
    and every at, other in workers { ranking.is_senior(other, worker) == (at < seniors.size) }
}

proof fn vacancy_is_handed_over(
  before: Crew,
  junior: Worker,
  worker: Worker,
  staying: [Worker],
  after: Crew,
) {
  spec ranking = before.ranking
  spec held = before.in_vacancies

  require after.ranking == ranking,
    after.spare == before.spare,
    identical(after.kept_for, before.kept_for)
  require not before.has_junior_to(junior), ranking.is_senior(worker, junior)
  require are_seniors_among(ranking, junior, held, staying)
  require if staying.size < held.size {
    is_permutation(after.in_vacancies, staying + [worker])
  } else {
    identical(after.in_vacancies, staying)
  }

  claim after.has_handed_over(before, junior, worker)

  prove every at, other in held {
    not ranking.is_senior(junior, other) and (at < staying.size or other.number == junior.number)
  }

  prove every other in held { other.number == junior.number or staying.count_of(other) > 0 }
  if staying.size < held.size { prove ranking.is_senior(worker, held[staying.size]) }

  prove every other: Worker {
    if ranking.has_junior(other, after.in_vacancies) { ranking.has_junior(other, held) }
  }
}

proof fn last_kept_can_go(crew: Crew, worker: Worker) {
  require crew.spare == 0, crew.kept_for.size > 0

  spec ranking = crew.ranking
  spec last = crew.kept_for[crew.kept_for.size - 1]
  spec others = crew.kept_for[..crew.kept_for.size - 1]

  require ranking.is_senior(worker, last)
  require not (crew.in_vacancies.last() is some(junior) and ranking.is_senior(last, junior))

  claim not ranking.has_junior(last, crew.in_vacancies)
    and not ranking.has_junior(last, crew.kept_for)
  claim identical(crew.kept_for, others + [last])
  claim every other: Worker {
    if ranking.has_junior(other, others) or ranking.is_senior(other, worker) {
      ranking.has_junior(other, crew.kept_for)
    }
  }
}

proof fn seniors_are_senior_to_leaver(crew: Crew, junior: Worker) {
  require not crew.has_junior_to(junior)

  claim every other: Worker {
    if crew.has_junior_to(other) { crew.ranking.is_senior(other, junior) }
  }
}
