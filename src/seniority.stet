// One count of seniority, in calendar days, with the dates on which it freezes and ends.
import time { Date }
import ./agreement { Count }

// The first day after a period, or none for a period with no end.
pub type Deadline = Date?

pub fn deadline(start: Date, months: Count?) -> Deadline {
  // A period that runs past the calendar's last year has no end that a date could reach.
  start.plus_months(try months)
}

pub fn has_passed(end: Deadline, date: Date) -> Bool { end is some(day) and day <= date }

pub data Seniority { days: Count = 0, freezes_on: Deadline = none, ends_on: Deadline = none }

// Credits the days from `from` up to `to`, apart from those on which the count is frozen.
pub fn Seniority.grow(edit self, from: Date, to: Date) {
  claim if has_passed(@freezes_on, from) { self == old self }
  claim if @freezes_on is none and from <= to { @days == old @days + time.days_between(from, to) }

  end = if @freezes_on is some(day) and day < to { day } else { to }
  if from < end { @days += time.days_between(from, end) }
}

pub fn Seniority.resume(edit self) { self = Seniority { days: @days } }
