// Replays a history of events into every worker's record on one date.
pub module

part proofs/roster

import time { Date }
import ./agreement { Agreement, Days, Name, UnknownJob }
import ./replay_rules {
  has_lost_only_for_cause, is_effect_of, is_hired_by, is_next_record, is_record_after, is_record_on,
  was_hired_in,
}
import ./seniority_rules { is_time_passing }
import ./worker { ClockNumber, Conflict, Offer, Person, Worker }

pub type Action =
  | hire(job: Text, Person)
  | qualify(job: Text)
  | disqualify(job: Text)
  | transfer(job: Text)
  | bump(job: Text)
  | layoff(job: Text?)
  | accept(job: Text, days: Days?)
  | decline(job: Text, days: Days?)
  | leave

pub data Event {
  date: Date,
  worker: ClockNumber,
  action: Action,
  name: Name? = none,  // If it's given, on any event but a hire, it has to be the worker's.
  line: Int = 0,       // Where the event was read from. It's only used to report a mistake.
}

pub type Problem =
  | unknown_job(UnknownJob)
  | conflict(Conflict)
  | not_hired
  | already_hired
  | wrong_name(hired_as: Text, named: Text)

// An event that the agreement or the earlier events rule out.
pub data InvalidEvent { event: Event, problem: Problem }

pub InvalidEvent is Shown {
  fn text(self) -> Text {
    who = "on {@event.date}, worker {@event.worker}"
    reason = match @problem {
      :unknown_job(unknown) => "{unknown}"
      :conflict(conflict) => "{who} {conflict}"
      :not_hired => "{who} hasn't been hired"
      :already_hired => "{who} is hired again but still has seniority"
      :wrong_name(hired_as, named) => "{who} is {hired_as}, not {named}"
    }

    "line {@event.line}: {reason}"
  }
}

// Everyone who was hired by `date`, including those whose seniority has ended.
pub type Roster {
  pub readonly terms: Agreement,
  pub readonly date: Date,
  pub readonly workers: List<Worker>,  // In order of clock number.
}
  claim @workers.all_distinct(worker => worker.number)
  claim every worker in @workers { worker.as_of == @date and @terms.jobs.has(worker.job) }
  claim every worker in @workers {
    if worker.status is :on_temporary_recall(work) { @terms.jobs.has(work.job) }
  }
  claim every worker in @workers {
    if worker.return_right is some(right) { @terms.jobs.has(right.home) }
  }

pub data UnknownWorker { number: ClockNumber, date: Date }

pub UnknownWorker is Shown {
  fn text(self) -> Text { "on {@date}, worker {@number} hasn't been hired" }
}

internal fn Roster.check_hired(self, numbers: [ClockNumber]) fails UnknownWorker {
  claim succeeds == numbers.all(number => @workers.any(worker => worker.number == number))

  hired = Set.of(@workers.map(worker => worker.number))
  for number in numbers {
    if not hired.has(number) { fail UnknownWorker { number, date: @date } }
  }
}

// Returns the roster once the events of `date` have happened. Events are taken in order of date,
// and within a day in the order given. Later events are checked too, but have no effect.
pub fn replay(terms: Agreement, events: [Event], date: Date) -> Roster fails InvalidEvent {
  spec so_far = events.filter(event => event.date <= date)
  spec in_order = by_date(events).filter(event => event.date <= date)

  claim if succeeds { result.terms == terms and result.date == date }

  claim if succeeds {
    every worker in result.workers { is_record_on(terms, in_order, date, worker) }
  }

  // Nobody in the history is left out.
  claim if succeeds {
    every event in so_far {
      any worker in result.workers { worker.number == event.worker }
    }
  }

  // Everyone was hired, and their ties are broken by what that row said.
  claim if succeeds {
    every worker in result.workers { was_hired_in(terms, so_far, worker) }
  }

  claim if succeeds {
    every worker in result.workers { has_lost_only_for_cause(terms, so_far, worker) }
  }

  ordered = by_date(events)
  past = ordered.partition_point(event => event.date <= date)
  prove ordered.is_partitioned(event => event.date <= date)
  prove ordered[..past] == ordered.filter(event => event.date <= date)
  prove ordered[..past] == in_order
  prove is_permutation(ordered[..past], so_far)

  var records = Map<ClockNumber, Worker>()
  apply_all(edit records, terms, ordered[..past])
  workers = workers_as_of(records, date)
  prove every worker in workers {
    has_lost_only_for_cause(terms, so_far, worker) and was_hired_in(terms, so_far, worker)
  } by {
    history_still_explains(terms, ordered[..past], so_far, records[worker.number], worker)
  }

  prove every worker in workers { is_explained_by(terms, ordered[..past], worker) } by {
    time_needs_no_explaining(terms, ordered[..past], records[worker.number], worker)
  }

  prove every event in so_far { records.has(event.worker) }
  prove every worker in workers {
    is_record_after(terms, ordered[..past], records[worker.number])
  }

  prove every worker in workers { is_record_on(terms, ordered[..past], date, worker) }

  apply_all(edit records, terms, ordered[past..])
  Roster { terms, date, workers }
}

fn by_date(events: [Event]) -> List<Event> {
  claim is_permutation(result, events)
  claim every later in 0..result.size {
    every earlier in 0..later { result[earlier].date <= result[later].date }
  }

  claim keeps_ties(result, events, (a, b) => a.date < b.date)

  events.sorted_by(event => event.date)
}

fn workers_as_of(records: Map<ClockNumber, Worker>, date: Date) -> List<Worker> {
  proved require every number, worker in records { worker.number == number }

  claim result.all_distinct(worker => worker.number)
  claim every number, _ in records {
    any worker in result { worker.number == number }
  }

  claim every worker in result {
    records.get(worker.number) is some(record) and is_time_passing(record, date, worker)
  }

  var workers = records.values().sorted_by(worker => worker.number)
  proof every_record_is_listed(records, workers)
  for at in 0..workers.size { workers[at].advance_to(date) }

  workers
}

fn apply_all(edit records: Map<ClockNumber, Worker>, terms: Agreement, events: [Event]) {
  claim if succeeds and old records.size == 0 {
    are_records_of(terms, events, records) and are_explained_by(terms, events, records)
  }

  for at, event in events {
    // The events so far make each record.
    invariant if old records.size == 0 { are_records_of(terms, events[..at], records) }

    // They also account for whatever it has lost.
    invariant if old records.size == 0 { are_explained_by(terms, events[..at], records) }

    spec before = records
    apply(edit records, terms, event) catch e {
      problem: Problem = match e {
        UnknownJob(unknown) => :unknown_job(unknown)
        Conflict(conflict) => :conflict(conflict)
        Problem(other) => other
      }

      fail InvalidEvent { event, problem }
    }

    prove identical(events[..at + 1], events[..at] + [event])
    prove if old records.size == 0 { are_explained_by(terms, events[..at] + [event], records) } by {
      one_more_event(terms, events[..at], event, before, records)
    }
  }
}

fn apply(edit records: Map<ClockNumber, Worker>, terms: Agreement, event: Event) {
  // An event has the agreement's effect on its own worker's record, and none on anyone else's.
  claim if succeeds { records.has(event.worker) }
  claim if succeeds and records.get(event.worker) is some(after) {
    if (old records).get(event.worker) is some(before) {
      is_next_record(terms, before, event, after)
    } else {
      is_hired_by(terms, event, after)
    }
  }

  claim every other: ClockNumber {
    other == event.worker or identical(records.get(other), (old records).get(other))
  }

  if event.action is :hire(job, person) and not records.has(event.worker) {
    records[event.worker] = Worker.hire(terms, event.worker, person, terms.job(job), event.date)
    return
  }

  edit worker = records.get(event.worker) else fail Problem.not_hired
  if event.action is not :hire(_, _) and event.name is some(name) and name != worker.name {
    fail Problem.wrong_name(worker.name, name)
  }

  worker.advance_to(event.date)
  spec today = worker
  match event.action {
    :hire(job, person) => {
      if worker.has_seniority() { fail Problem.already_hired }
      worker = Worker.hire(terms, event.worker, person, terms.job(job), event.date)
    }
    :qualify(job) => worker.qualify(terms.job(job))
    :disqualify(job) => worker.disqualify(terms.job(job))
    :transfer(job) => worker.transfer(terms, terms.job(job))
    :bump(job) => worker.bump(terms, terms.job(job))
    :layoff(job) => worker.lay_off(terms, job)
    :accept(job, days) => worker.accept(terms, Offer { job: terms.job(job), days })
    :decline(job, days) => worker.decline(terms, Offer { job: terms.job(job), days })
    :leave => worker.leave()
  }

  prove is_effect_of(terms, event, today, worker)
}
