// What time and each event do to seniority and to the right to return. Worker's methods are proved
// against these rules, so the rules call none of them. Each compares a record before and after.
import time { Date }
import ./agreement { Agreement, Job }
import ./seniority { Seniority, deadline, has_passed, is_later_by }
import ./worker { EndReason, Offer, Status, Worker }

// A worker starts from nothing, in the plant and in one department, and qualified for one job.
pub spec fn is_new_hire(worker: Worker, job: Job, date: Date) -> Bool {
  worker.status is :working
    and worker.job == job
    and worker.hired == date
    and worker.as_of == date
    and worker.refusals == 0
    and worker.return_right is none
    and worker.plant == Seniority {}
    and (every name: Text { worker.qualifications.has(name) == (name == job.name) })
    and every name: Text {
      worker.departments.get(name) == if name == job.department { some(Seniority {}) } else { none }
    }
}

// The days of temporary work from the record's date up to this one.
pub spec fn days_worked(worker: Worker, date: Date) -> Int {
  :on_temporary_recall(work) = worker.status else return 0
  min(time.days_between(worker.as_of, date), time.days_between(worker.as_of, work.until else date))
}

spec fn status_on(worker: Worker, date: Date) -> Status {
  match worker.status {
    :on_temporary_recall(work) if has_passed(work.until, date) => :laid_off(work)
    else => worker.status
  }
}

// Each count grows until it freezes. Time ends one only when its period, or the plant's, is over.
// Temporary work counts in the plant and in the regular job's department, and pauses their periods.
pub spec fn is_time_passing(before: Worker, date: Date, after: Worker) -> Bool {
  if after.as_of != date or after.job != before.job or after.refusals != before.refusals {
    return false
  }

  if date < before.as_of or not is_same_person(before, after) { return false }
  if not identical(after.qualifications, before.qualifications) { return false }

  if before.status is :ended(_, _) { return after.status == before.status }

  worked = days_worked(before, date)
  if before.plant.ends_on is some(end) and time.days_between(end, date) >= worked {
    return after.status is :ended(lapsed, _)
      and time.days_between(end, lapsed) == worked
      and has_ended(after, lapsed, :recall_rights_lapsed)
  }

  after.status == status_on(before, date)
    and holds_right_just_if(not has_passed(before.return_right?.until, date), before, after)
    and after.plant.grew_from(before.plant, before.as_of, date, worked)
    and every name: Text {
      worked_here = if name == before.job.department { worked } else { 0 }
      if before.departments.get(name) is some(count) and not has_passed(count.ends_on, date) {
        after.departments.get(name) is some(grown)
          and grown.grew_from(count, before.as_of, date, worked_here)
      } else {
        not after.departments.has(name)
      }
    }
}

// A transfer, a bump or a recall to a regular job. Plant seniority goes with the worker. The new
// department's count carries on from any days that were kept there, and the old one's freezes.
spec fn is_move(terms: Agreement, before: Worker, job: Job, after: Worker) -> Bool {
  today = before.as_of
  kept_until = deadline(today, terms.transfer.kept_months)

  after.status is :working
    and after.job == job
    and after.as_of == today
    and after.refusals == 0
    and after.plant == before.plant.running()
    and every name: Text {
      days = before.departments.get(name)?.days else 0
      count = after.departments.get(name)
      if name == job.department {
        count == Seniority { days }
      } else if name != before.job.department {
        count == before.departments.get(name)
      } else if has_passed(kept_until, today) {
        count is none
      } else {
        count == Seniority { days, freezes_on: today, ends_on: kept_until }
      }
    }
}

pub spec fn is_transfer(terms: Agreement, before: Worker, job: Job, after: Worker) -> Bool {
  is_move(terms, before, job, after) and after.return_right is none
}

// A bump to a job that pays no more gives a right to return. One that's already held ends with a
// bump into the home job or a better-paid one.
pub spec fn is_bump(terms: Agreement, before: Worker, job: Job, after: Worker) -> Bool {
  if job.name == before.job.name or not is_move(terms, before, job, after) { return false }

  right = before.return_right
    else return gains_right_just_if(job.rate <= before.job.rate, terms, before, after)
  holds_right_just_if(
    not (job.name == right.home.name or job.rate > right.home.rate),
    before,
    after,
  )
}

// Accepting a job that pays less gives a right to return. One that's already held ends with a job
// that pays at least as much as the home job.
spec fn is_regular_recall(terms: Agreement, before: Worker, job: Job, after: Worker) -> Bool {
  if not is_move(terms, before, job, after) { return false }

  right = before.return_right
    else return gains_right_just_if(job.rate < before.job.rate, terms, before, after)
  holds_right_just_if(not (job.rate >= right.home.rate), before, after)
}

// A new right is to the regular job that's left, and lasts for the recall period from today.
spec fn gains_right_just_if(is_due: Bool, terms: Agreement, before: Worker, after: Worker) -> Bool {
  until = deadline(before.as_of, terms.layoff.recall_months)
  if not is_due or has_passed(until, before.as_of) { return after.return_right is none }

  after.return_right is some(right) and right.home == before.job and right.until == until
}

spec fn holds_right_just_if(is_kept: Bool, before: Worker, after: Worker) -> Bool {
  if is_kept { after.return_right == before.return_right } else { after.return_right is none }
}

// A layoff ends the job that a worker is in, or records temporary work that ran out that day. If it
// names a job, it's that one.
pub spec fn may_be_laid_off(worker: Worker, from: Str?) -> Bool {
  match worker.status {
    :working => from is none or from == worker.job.name
    :on_temporary_recall(work) => from is none or from == work.job.name
    :laid_off(some(work)) => work.until == worker.as_of and (from is none or from == work.job.name)
    :laid_off(none) | :ended(_, _) => false
  }
}

// A layoff takes no days away, unless the agreement gives no recall rights. It starts the periods
// after which each count freezes, and all of them end, but only if it's from a regular job.
pub spec fn is_layoff(terms: Agreement, before: Worker, after: Worker) -> Bool {
  if before.status is :laid_off(_) { return identical(after, before) }
  if before.status is not :working { return changes_only_status(before, :laid_off(none), after) }

  today = before.as_of
  if after.as_of != today or after.job != before.job or after.refusals != before.refusals {
    return false
  }

  lapses_on = deadline(today, terms.layoff.recall_months)
  if has_passed(lapses_on, today) { return has_ended(after, today, :recall_rights_lapsed) }

  own = before.departments.get(before.job.department) else return false
  after.status is :laid_off(none)
    and after.return_right == before.return_right
    and after.plant == Seniority {
      days: before.plant.days,
      freezes_on: deadline(today, terms.layoff.plant_grows_months),
      ends_on: lapses_on,
    }
    and sets_own_department(before, after, Seniority {
      days: own.days,
      freezes_on: deadline(today, terms.layoff.department_grows_months),
    })
}

// Someone in a regular job can answer only an offer of regular work in their home job.
pub spec fn may_answer(worker: Worker, offer: Offer) -> Bool {
  match worker.status {
    :laid_off(_) | :on_temporary_recall(_) => true
    :working => worker.return_right is some(right)
      and right.home.name == offer.job.name
      and offer.days is none
    :ended(_, _) => false
  }
}

// Temporary work lasts its days from this date, and earns nothing until they pass.
pub spec fn is_recall(terms: Agreement, before: Worker, offer: Offer, after: Worker) -> Bool {
  if not may_answer(before, offer) { return false }

  days = offer.days else return is_regular_recall(terms, before, offer.job, after)

  after.status is :on_temporary_recall(work)
    and work.job == offer.job
    and is_later_by(before.as_of, days, work.until)
    and changes_only_status(before, after.status, after)
}

// An offer is lower-paid if it pays less than the worker's own job.
pub spec fn own_job(worker: Worker) -> Job {
  if worker.return_right is some(right) { right.home } else { worker.job }
}

// Whether the agreement lets someone who may hold out for the pay of `own` decline at no cost.
pub spec fn is_protected(terms: Agreement, own: Job, offer: Offer) -> Bool {
  rules = terms.refusals
  is_short = offer.days is some(days) and days <= (rules.temporary_up_to_days else days)

  (is_short and rules.may_decline_temporary)
    or (offer.job.rate < own.rate and rules.may_decline_lower_paid)
}

// An unprotected refusal costs one of those allowed, or all seniority if there are none left.
// In a regular job, it costs just the right to return.
pub spec fn is_refusal(terms: Agreement, before: Worker, offer: Offer, after: Worker) -> Bool {
  if not may_answer(before, offer) { return false }

  if is_protected(terms, own_job(before), offer) or not before.qualifications.has(offer.job.name) {
    identical(after, before)
  } else if before.status is :working {
    after.status is :working
      and after.refusals == before.refusals
      and after.return_right is none
      and keeps_seniority(before, after)
  } else if before.refusals < terms.refusals.others_allowed {
    after.status == before.status
      and after.refusals == before.refusals + 1
      and after.return_right == before.return_right
      and keeps_seniority(before, after)
  } else {
    after.refusals == before.refusals
      and after.job == before.job
      and has_ended(after, before.as_of, :declined_recall)
  }
}

pub spec fn is_leaving(before: Worker, after: Worker) -> Bool {
  if before.status is :ended(_, _) { return identical(after, before) }

  after.refusals == before.refusals
    and after.job == before.job
    and has_ended(after, before.as_of, :left)
}

// Gaining or losing a qualification changes nothing else.
pub spec fn sets_qualification(before: Worker, job: Job, is_held: Bool, after: Worker) -> Bool {
  changes_only_status(before, before.status, after) and every name: Text {
    after.qualifications.has(name)
      == if name == job.name { is_held } else { before.qualifications.has(name) }
  }
}

spec fn changes_only_status(before: Worker, status: Status, after: Worker) -> Bool {
  after.status == status
    and after.refusals == before.refusals
    and after.return_right == before.return_right
    and keeps_seniority(before, after)
}

spec fn keeps_seniority(before: Worker, after: Worker) -> Bool {
  after.job == before.job
    and after.as_of == before.as_of
    and after.plant == before.plant
    and identical(after.departments, before.departments)
}

// Whatever happens, a worker who still has seniority has lost no days in the plant or in their own
// department, and hasn't gained more in the plant than the days that have passed.
pub spec fn loses_no_days(before: Worker, after: Worker) -> Bool {
  if after.status is :ended(_, _) { return true }

  own = after.departments.get(after.job.department) else return false
  own.days >= (before.departments.get(after.job.department)?.days else 0)
    and 0 <= after.plant.days - before.plant.days <= time.days_between(before.as_of, after.as_of)
}

// For as long as a worker awaits recall, the most that each count can reach, and the day that their
// rights end, move on by just the days of temporary work that they do.
pub spec fn gains_just_days_worked(before: Worker, after: Worker) -> Bool {
  if before.status is :working | :ended(_, _) or after.status is :working | :ended(_, _) {
    return true
  }

  worked = days_worked(before, after.as_of)
  own = before.departments.get(before.job.department) else return false
  own_after = after.departments.get(before.job.department) else return false
  is_later_by(before.plant.ends_on, worked, after.plant.ends_on)
    and ceiling_rises_by(before.plant, before.as_of, worked, after.plant, after.as_of)
    and ceiling_rises_by(own, before.as_of, worked, own_after, after.as_of)
}

// A count's ceiling is the days that it has, and those that it will gain before it freezes.
spec fn ceiling_rises_by(
  before: Seniority,
  from: Date,
  days: Int,
  after: Seniority,
  to: Date,
) -> Bool {
  freeze = after.freezes_on else return is_later_by(before.freezes_on, days, none)
  before.freezes_on is some(earlier)
    and after.days + max(0, time.days_between(to, freeze))
      == before.days + max(0, time.days_between(from, earlier)) + days
}

pub spec fn is_same_person(before: Worker, after: Worker) -> Bool {
  after.number == before.number
    and after.name == before.name
    and after.hired == before.hired
    and after.tie_key == before.tie_key
}

spec fn has_ended(worker: Worker, date: Date, reason: EndReason) -> Bool {
  worker.status == :ended(date, reason)
    and worker.plant.days == 0
    and worker.departments.size == 0
    and worker.return_right is none
}

spec fn sets_own_department(before: Worker, after: Worker, count: Seniority) -> Bool {
  every name: Text {
    after.departments.get(name)
      == if name == before.job.department { some(count) } else { before.departments.get(name) }
  }
}
