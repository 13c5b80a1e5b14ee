// What a history means for a worker's record. The replay is proved against these rules.
import time { Date }
import ./agreement { Agreement, Job }
import ./ranking_rules { has_tie_values }
import ./roster { Event }
import ./seniority { deadline }
import ./seniority_rules as rules
import ./worker { ClockNumber, Offer, Worker }

// The record is what the worker's own events make it, taken in this order, and the time since.
pub spec fn is_record_on(terms: Agreement, events: [Event], date: Date, worker: Worker) -> Bool {
  any latest: Worker {
    is_record_after(terms, events, latest) and rules.is_time_passing(latest, date, worker)
  }
}

pub spec fn is_record_after(terms: Agreement, events: [Event], worker: Worker) -> Bool {
  last = events.last() else return false
  earlier = events[..events.size - 1]
  if last.worker != worker.number { return is_record_after(terms, earlier, worker) }
  if not earlier.any(event => event.worker == worker.number) {
    return is_hired_by(terms, last, worker)
  }

  any before: Worker {
    before.number == worker.number
      and is_record_after(terms, earlier, before)
      and is_next_record(terms, before, last, worker)
  }
}

// Time passes until the event's date, and then it happens.
pub spec fn is_next_record(terms: Agreement, before: Worker, event: Event, after: Worker) -> Bool {
  any today: Worker {
    rules.is_time_passing(before, event.date, today) and is_effect_of(terms, event, today, after)
  }
}

pub spec fn is_effect_of(terms: Agreement, event: Event, before: Worker, after: Worker) -> Bool {
  if event.action is not :hire(_, _) and not rules.is_same_person(before, after) { return false }
  if event.action is not :hire(_, _) and event.name is some(name) and name != before.name {
    return false
  }

  if event.action is not :hire(_, _) | :qualify(_) | :disqualify(_)
      and not identical(after.qualifications, before.qualifications) {
    return false
  }

  match event.action {
    :hire(_, _) => before.status is :ended(_, _) and is_hired_by(terms, event, after)
    :qualify(name) =>
      job_named(terms, name) is some(job) and rules.sets_qualification(before, job, true, after)
    :disqualify(name) =>
      job_named(terms, name) is some(job) and rules.sets_qualification(before, job, false, after)
    :transfer(name) =>
      job_named(terms, name) is some(job) and rules.is_transfer(terms, before, job, after)
    :bump(name) => job_named(terms, name) is some(job) and rules.is_bump(terms, before, job, after)
    :layoff(from) => rules.may_be_laid_off(before, from) and rules.is_layoff(terms, before, after)
    :accept(name, days) => job_named(terms, name) is some(job)
      and rules.is_recall(terms, before, Offer { job, days }, after)
    :decline(name, days) => job_named(terms, name) is some(job)
      and rules.is_refusal(terms, before, Offer { job, days }, after)
    :leave => rules.is_leaving(before, after)
  }
}

pub spec fn is_hired_by(terms: Agreement, event: Event, worker: Worker) -> Bool {
  event.action is :hire(name, _)
    and job_named(terms, name) is some(job)
    and rules.is_new_hire(worker, job, event.date)
    and has_details_from(terms, event, worker)
}

pub spec fn was_hired_in(terms: Agreement, events: [Event], worker: Worker) -> Bool {
  any hire in events { has_details_from(terms, hire, worker) }
}

spec fn has_details_from(terms: Agreement, hire: Event, worker: Worker) -> Bool {
  hire.action is :hire(_, person)
    and worker.number == hire.worker
    and worker.name == person.name
    and worker.hired == hire.date
    and has_tie_values(terms, worker, person)
}

spec fn job_named(terms: Agreement, name: Str) -> Job? {
  terms.jobs.first_where(job => job.name == name)
}

// Whatever a worker has lost, their own events account for it. A protected refusal never does.
pub spec fn has_lost_only_for_cause(terms: Agreement, events: [Event], worker: Worker) -> Bool {
  refusals = unprotected_refusals(terms, events, worker.number, worker.job)

  if worker.status is :on_temporary_recall(_) and not took_temporary_work(events, worker.number) {
    return false
  }

  worker.refusals <= refusals and match worker.status {
    :ended(_, :declined_recall) => refusals > terms.refusals.others_allowed
    :ended(end, :left) => any event in events {
      event.worker == worker.number and event.action is :leave and event.date == end
    }
    :ended(end, :recall_rights_lapsed) =>
      end <= worker.as_of and was_laid_off_until(terms, events, worker.number, end)
    else => if worker.plant.ends_on is some(end) {
      was_laid_off_until(terms, events, worker.number, end)
    } else {
      true
    }
  }
}

spec fn unprotected_refusals(
  terms: Agreement,
  events: [Event],
  number: ClockNumber,
  regular_job: Job,
) -> Int {
  events.count(event => {
    event.worker == number
      and event.action is :decline(name, days)
      and job_named(terms, name) is some(job)
      and not rules.is_protected(terms, regular_job, Offer { job, days })
  })
}

// The day is the end of a layoff's recall period. It's later only for someone who took temporary
// work, and never sooner.
spec fn was_laid_off_until(
  terms: Agreement,
  events: [Event],
  number: ClockNumber,
  end: Date,
) -> Bool {
  any event in events {
    event.worker == number
      and event.action is :layoff(_)
      and deadline(event.date, terms.layoff.recall_months) is some(due)
      and (due == end or (due < end and took_temporary_work(events, number)))
  }
}

spec fn took_temporary_work(events: [Event], number: ClockNumber) -> Bool {
  any event in events {
    event.worker == number and event.action is :accept(_, some(_))
  }
}
