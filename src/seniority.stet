// One count of seniority, in calendar days, with the dates on which it freezes and ends.
pub module

import time { Date }
import ./agreement { Count }

// The first day after a period, or none for a period with no end.
pub type Deadline = Date?

pub fn deadline(start: Date, months: Count?) -> Deadline {
  // A period that runs past the calendar's last year has no end that a date could reach.
  start.plus_months(try months)
}

pub fn has_passed(end: Deadline, date: Date) -> Bool { end is some(day) and day <= date }

pub fn postponed(end: Deadline, days: Int) -> Deadline {
  claim if days >= 0 { is_later_by(end, days, result) }

  (try end).plus_days(days)
}

// A deadline that moves past the calendar's last day is never reached.
pub spec fn is_later_by(before: Deadline, days: Int, after: Deadline) -> Bool {
  start = before else return after is none
  end = after else return time.days_between(start, Date { year: 9999, month: 12, day: 31 }) < days
  time.days_between(start, end) == days
}

// A period is over on its anniversary, or on the last day of a month that's too short for that.
pub proof fn periods_end_on_their_anniversary(start: Date, months: Count, date: Date) {
  spec months_begun = (date.year - start.year) * 12 + date.month - start.month
  spec anniversary = min(start.day, time.days_in_month(date.year, date.month))

  claim has_passed(deadline(start, months), date)
    == (months_begun > months or (months_begun == months and date.day >= anniversary))
  claim not has_passed(deadline(start, none), date)
}

pub data Seniority { days: Count = 0, freezes_on: Deadline = none, ends_on: Deadline = none }

// The same days, growing with no end.
pub spec fn Seniority.running(self) -> Seniority { Seniority { days: @days } }

// Whether this is `before` with a day for each one from `from` up to `to` that it wasn't frozen on.
// The first `worked` of them were temporary work, which counts anyway and pauses the periods.
pub spec fn Seniority.grew_from(
  self,
  before: Seniority,
  from: Date,
  to: Date,
  worked: Int,
) -> Bool {
  other_days = time.days_between(from, to) - worked
  days_until_frozen = time.days_between(from, before.freezes_on else to)

  @days == before.days + worked + max(0, min(other_days, days_until_frozen))
    and is_later_by(before.freezes_on, worked, @freezes_on)
    and is_later_by(before.ends_on, worked, @ends_on)
}

// Credits the days from `from` up to `to`, apart from those on which the count is frozen.
pub fn Seniority.grow(edit self, from: Date, to: Date) {
  claim @grew_from(old self, from, to, 0)
  claim if has_passed(@freezes_on, from) { self == old self }
  claim if @freezes_on is none and from <= to { @days == old @days + time.days_between(from, to) }

  end = if @freezes_on is some(day) and day < to { day } else { to }
  if from < end { @days += time.days_between(from, end) }
}

// Both deadlines stay as far off as they were, so a count that had frozen is frozen afterward.
pub fn Seniority.add_temporary_work(edit self, days: Count) {
  @days += days
  @freezes_on = postponed(@freezes_on, days)
  @ends_on = postponed(@ends_on, days)
}

pub fn Seniority.resume(edit self) { self = Seniority { days: @days } }
