// How a crew's vacancies are shared out during a cut.
//
// A vacancy is also an opening, so those in the job's order of recall have a right to it. The rule
// is that none of them goes without, while someone junior to them holds one. Three of a crew's
// fields keep it:
// - `kept_for` starts as the top of that order, with one worker for each vacancy.
// - `spare` counts the vacancies beyond those, which anyone may take.
// - `in_vacancies` has the members who hold a vacancy that's been taken. A worker may take one
//   that's kept for their junior, who then goes without. This list shows whether that would break
//   the rule.
//
// Say that the job's list is Bo, Di and Al, and that there are two vacancies. Only Di awaits
// recall, so one is kept for her. If Bo moves first he takes the spare one, and Al can't have Di's.
// If Al does, Bo can't have Di's either, though he's her senior, since she'd go without while Al
// has one. Bo displaces the crew's most junior member instead.
part of crew

// Those for whom the vacancies are kept at the start. None is kept for anyone who has said no.
fn first_to_ask(roster: Roster, without: [ClockNumber], job: Job, vacancies: i128) -> List<Worker> {
  if vacancies == 0 { return [] }

  var first = still_to_ask(roster, without, job)
  if vacancies < first.size { first.truncate(Int(vacancies)) }
  first
}

fn still_to_ask(roster: Roster, without: [ClockNumber], job: Job) -> List<Worker> {
  claim is_permutation(result, to_be_called(roster, without, job))
  claim Ranking.of_job(roster.terms, job).orders(result)

  left_out = Set.of(without)
  recall.order(roster, job).filter(worker => not left_out.has(worker.number))
}

// How many are still to be taken.
pub fn Crew.vacancies(self) -> i128 { @spare + @kept_for.size }

pub fn Crew.has_vacancy_for(self, worker: Worker) -> Bool {
  claim (result or @has_junior_to(worker)) == @has_place_for(worker)

  @spare > 0 or @find_kept(worker) is not none or @may_take_last_kept(worker)
}

// Returns the worker's place in `kept_for`, if a vacancy is kept for them. Someone whom a cut moves
// can have one, since those who may return to this job are in its order of recall.
fn Crew.find_kept(self, worker: Worker) -> Size? {
  at = @ranking.place_of(worker, @kept_for)
  if @kept_for.get(at)?.number == worker.number { at } else { none }
}

// The last in `kept_for` would go without. That's fair only if the worker is their senior, and no
// junior of theirs holds a vacancy.
fn Crew.may_take_last_kept(self, worker: Worker) -> Bool {
  last = @kept_for.last() else return false
  @ranking.is_senior(worker, last)
    and not (@in_vacancies.last() is some(holder) and @ranking.is_senior(last, holder))
}

// Whether the most junior member holds a vacancy. Every other member is senior to them, so the last
// holder of one is either that member or a senior.
fn Crew.is_junior_in_vacancy(self) -> Bool {
  @workers.last() is some(junior)
    and @in_vacancies.last() is some(holder)
    and not @ranking.is_senior(holder, junior)
}

internal fn Crew.take_vacancy(edit self, worker: Worker) {
  proved require @has_vacancy_for(worker)

  claim @has_filled_vacancy(old self, worker)
  claim every other: Worker {
    if @has_place_for(other) { (old self).has_place_for(other) }
  }

  @use_up_vacancy(worker)
  @ranking.insert(edit @workers, worker)
  @ranking.insert(edit @in_vacancies, worker)
}

// A worker's own vacancy goes first, then a spare one, and then the last that's kept for another.
fn Crew.use_up_vacancy(edit self, worker: Worker) {
  proved require @has_vacancy_for(worker)

  claim identical(self, Crew { ..old self, kept_for: @kept_for, spare: @spare })
  claim @has_released_vacancy(old self, worker)

  if @find_kept(worker) is some(at) {
    _ = @kept_for.remove(at)
  } else if @spare > 0 {
    @spare -= 1
  } else {
    proof last_kept_can_go(self, worker)
    _ = @kept_for.pop()
  }
}
