// Replays a history of events into every worker's record on one date.
import time { Date }
import ./agreement { Agreement, Days, Job, UnknownJob }
import ./seniority_rules as rules
import ./worker { ClockNumber, Conflict, Offer, Person, Worker }

pub type Action =
  | hire(job: Text, Person)
  | qualify(job: Text)
  | disqualify(job: Text)
  | transfer(job: Text)
  | layoff
  | accept(job: Text, days: Days?)
  | decline(job: Text, days: Days?)
  | leave

pub data Event {
  date: Date,
  worker: ClockNumber,
  action: Action,
  line: Int = 0,  // Where the event was read from. It's only used to report a mistake.
}

pub type Problem = unknown_job(UnknownJob) | conflict(Conflict) | not_hired | already_hired

// An event that the agreement or the earlier events rule out.
pub data InvalidEvent { event: Event, problem: Problem }

pub InvalidEvent is Shown {
  fn text(self) -> Text {
    who = "on {@event.date}, worker {@event.worker}"
    reason = match @problem {
      :unknown_job(unknown) => "{unknown}"
      :conflict(conflict) => "{who} {conflict}"
      :not_hired => "{who} hasn't been hired"
      :already_hired => "{who} is hired again but still has seniority"
    }

    "line {@event.line}: {reason}"
  }
}

// Everyone who was hired by `date`, including those whose seniority has ended.
pub type Roster {
  pub readonly terms: Agreement,
  pub readonly date: Date,
  pub readonly workers: List<Worker>,  // In order of clock number.
}

// Returns the roster once the events of `date` have happened. Events are taken in order of date,
// and within a day in the order given. Later events are checked too, but have no effect.
pub fn replay(terms: Agreement, events: [Event], date: Date) -> Roster {
  ordered = events.sorted_by(event => event.date)
  past = ordered.partition_point(event => event.date <= date)

  var records = Map<ClockNumber, Worker>()
  apply_all(edit records, terms, ordered[..past])
  var workers = records.values().sorted_by(worker => worker.number)
  apply_all(edit records, terms, ordered[past..])

  for edit worker in workers { worker.advance_to(date) }
  Roster { terms, date, workers }
}

fn apply_all(edit records: Map<ClockNumber, Worker>, terms: Agreement, events: [Event]) {
  for event in events {
    apply(edit records, terms, event) catch e {
      problem: Problem = match e {
        UnknownJob(unknown) => :unknown_job(unknown)
        Conflict(conflict) => :conflict(conflict)
        Problem(other) => other
      }

      fail InvalidEvent { event, problem }
    }
  }
}

fn apply(edit records: Map<ClockNumber, Worker>, terms: Agreement, event: Event) {
  // An event has the agreement's effect on its own worker's record, and none on anyone else's.
  claim if succeeds { records.has(event.worker) }
  claim if succeeds and records.get(event.worker) is some(after) {
    if (old records).get(event.worker) is some(before) {
      is_effect_of(terms, event, advanced(before, event.date), after)
    } else {
      is_hired_by(terms, event, after)
    }
  }

  claim every other: ClockNumber {
    other == event.worker or identical(records.get(other), (old records).get(other))
  }

  if event.action is :hire(job, person) and not records.has(event.worker) {
    records[event.worker] = Worker.hire(terms, event.worker, person, terms.job(job), event.date)
    return
  }

  edit worker = records.get(event.worker) else fail Problem.not_hired
  worker.advance_to(event.date)
  match event.action {
    :hire(job, person) => {
      if worker.has_seniority() { fail Problem.already_hired }
      worker = Worker.hire(terms, event.worker, person, terms.job(job), event.date)
    }
    :qualify(job) => worker.qualify(terms.job(job))
    :disqualify(job) => worker.disqualify(terms.job(job))
    :transfer(job) => worker.transfer(terms, terms.job(job))
    :layoff => worker.lay_off(terms)
    :accept(job, days) => worker.accept(terms, Offer { job: terms.job(job), days })
    :decline(job, days) => worker.decline(terms, Offer { job: terms.job(job), days })
    :leave => worker.leave()
  }
}

// `before` is the worker's record on the event's date.
spec fn is_effect_of(terms: Agreement, event: Event, before: Worker, after: Worker) -> Bool {
  match event.action {
    :hire(_, _) => before.status is :ended(_, _) and is_hired_by(terms, event, after)
    :qualify(name) =>
      job_named(terms, name) is some(job) and rules.sets_qualification(before, job, true, after)
    :disqualify(name) =>
      job_named(terms, name) is some(job) and rules.sets_qualification(before, job, false, after)
    :transfer(name) =>
      job_named(terms, name) is some(job) and rules.is_move(terms, before, job, after)
    :layoff => rules.is_layoff(terms, before, after)
    :accept(name, days) => job_named(terms, name) is some(job)
      and rules.is_recall(terms, before, Offer { job, days }, after)
    :decline(name, days) => job_named(terms, name) is some(job)
      and rules.is_refusal(terms, before, Offer { job, days }, after)
    :leave => rules.is_leaving(before, after)
  }
}

spec fn is_hired_by(terms: Agreement, event: Event, worker: Worker) -> Bool {
  event.action is :hire(name, _)
    and job_named(terms, name) is some(job)
    and rules.is_new_hire(worker, job, event.date)
}

spec fn job_named(terms: Agreement, name: Str) -> Job? {
  terms.jobs.first_where(job => job.name == name)
}

// A claim can't call a method that edits its value, so it calls this.
fn advanced(take worker: Worker, date: Date) -> Worker {
  worker.advance_to(date)
  worker
}
