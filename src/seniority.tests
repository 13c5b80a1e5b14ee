import ./fixtures { day }

test "a count grows, freezes, and resumes without the frozen days" {
  var count = Seniority { freezes_on: day("2025-02-01") }
  count.grow(day("2024-01-01"), day("2025-01-01"))
  expect count.days == 366

  count.grow(day("2025-01-01"), day("2025-06-01"))
  count.grow(day("2025-06-01"), day("2025-12-01"))
  expect count.days == 366 + 31

  count.resume()
  count.grow(day("2025-12-01"), day("2025-12-11"))
  expect count.days == 366 + 31 + 10
}

test "a period ends on the last day of a month that's too short" {
  expect deadline(day("2024-01-31"), 1) == day("2024-02-29")
  expect deadline(day("2024-02-29"), 12) == day("2025-02-28")
}

test "a period may be empty or endless, or outlast the calendar" {
  start = day("9999-06-01")
  expect has_passed(deadline(start, 0), start)
  expect deadline(start, none) is none
  expect deadline(start, each(7, Int.max_value())) is none
}
