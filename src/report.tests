import random
import time { Date }
import ./agreement
import ./cuts { Cut }
import ./fixtures { day, example_terms, roster_of }
import ./model
import ./random_histories { History, random_careers }

test "a department's list gives the earlier of its own end and the plant's" {
  // Bread seniority is kept for 36 months from the transfer, and recall rights last for 24.
  roster = roster_of(example_terms(), """
    2023-01-01,1,hire,bread-oven,,Al,1,
    2023-02-01,1,qualify,packer,,,,
    2023-02-01,1,transfer,packer,,,,
    2025-01-01,2,hire,bread-oven,,Bo,1,
    2025-01-11,2,qualify,packer,,,,
    2025-01-11,2,transfer,packer,,,,
    2025-12-01,1,layoff,,,,,
    2025-12-01,2,layoff,,,,,
    """)
  expect list_section(roster, Ranking.of_department(roster.terms, "bread")).lines() == [
    "By seniority in bread on 2026-01-01",
    "#  Worker  Days  Job     Notes",
    "1  Al (1)    31  packer  laid off, frozen, ends 2026-02-01",
    "2  Bo (2)    10  packer  laid off, frozen, ends 2027-12-01",
  ]
}

test "a department's printed list breaks a tie as the agreement says" (plant_first: Bool) {
  var terms = example_terms()
  terms.ties = agreement.TieTerms { plant_seniority_first: plant_first, by: [:lot] }
  roster = roster_of(terms, """
    2010-01-01,2,hire,packer,,Bo,2,
    2020-01-01,1,hire,bun-oven,,Al,1,
    2020-01-01,2,qualify,bun-oven,,,,
    2020-01-01,2,transfer,bun-oven,,,,
    """)
  first = if plant_first { "Bo (2)" } else { "Al (1)" }
  expect lists(roster)
    .contains("in buns on 2026-01-01\n#  Worker   Days  Job       Notes\n1  {first}")
}

test "a name from a file can't add a line to a notice, or control the terminal" {
  var terms = example_terms()
  terms.jobs[4].department = "ship\nping"
  notice = lists(roster_of(terms, "2025-01-01,1,hire,packer,,\"A\rl\",1,"))
  expect notice.contains("in ship\u{FFFD}ping on") and notice.contains("A\u{FFFD}l (1)")
}

test "a list says who is laid off or recalled for now, and whose count has frozen" {
  roster = roster_of(example_terms(), """
    2025-01-01,1,hire,packer,,Al,1,
    2025-01-02,2,hire,packer,,Bo,1,
    2025-01-03,3,hire,bun-oven,,Cy,1,
    2025-01-03,3,qualify,packer,,,,
    2025-07-01,1,layoff,,,,,
    2025-07-02,2,layoff,,,,,
    2025-07-02,3,layoff,,,,,
    2025-12-30,3,accept,packer,5,,,
    """)
  expect list_section(roster, :plant).lines() == [
    "By plant seniority on 2026-01-01",
    "#  Worker  Days  Job       Notes",
    "1  Al (1)   365  packer    laid off, frozen, ends 2027-07-01",
    "2  Bo (2)   364  packer    laid off, ends 2027-07-02",
    "3  Cy (3)   363  bun-oven  on temporary recall as packer until 2026-01-04, ends 2027-07-07",
  ]
}

test "during temporary work, only a former department's count is shown as frozen" {
  roster = roster_of(example_terms(), """
    2023-01-01,1,hire,bread-oven,,Al,1,
    2023-02-01,1,qualify,packer,,,,
    2023-02-01,1,transfer,packer,,,,
    2024-01-02,1,layoff,,,,,
    2025-12-01,1,accept,bread-oven,40,,,
    """)
  worker = roster.workers[0]
  bread = Ranking.of_department(roster.terms, "bread")
  work = "on temporary recall as bread-oven until 2026-01-10"
  expect list_notes(worker, each(Ranking.plant, Ranking.of_department(roster.terms, "shipping")))
    == "{work}, ends 2026-02-11"
  expect list_notes(worker, bread) == "{work}, frozen, ends 2026-02-01"
  expect recall_notes(worker, bread)
    == "{work}, frozen, ends 2026-02-11, seniority in bread lapses 2026-02-01"
}

test "temporary work that would outlast the calendar has no end, until a row gives it one" {
  rows = """
    2025-01-01,1,hire,packer,,Al,1,
    2025-06-01,1,layoff,,,,,
    2025-12-01,1,accept,packer,{each(3_000_000, Int.max_value())},,,
    """
  expect list_notes(roster_of(example_terms(), rows).workers[0], :plant)
    == "on temporary recall as packer"

  ended_early = roster_of(example_terms(), "{rows}\n2025-12-11,1,layoff,,,,,")
  expect list_notes(ended_early.workers[0], :plant) == "laid off, frozen, ends 2027-06-11"
}

test "a worker whose seniority has ended is told when and why" {
  roster = roster_of(example_terms(), """
    2020-01-01,3,hire,packer,,Cy,1,
    2020-01-01,2,hire,packer,,Bo,1,
    2020-01-01,1,hire,packer,,Al,1,
    2020-01-01,4,hire,packer,,Di,1,
    2021-01-01,1,leave,,,,,
    2021-02-01,2,layoff,,,,,
    2021-02-01,3,layoff,,,,,
    2021-03-01,3,decline,packer,,,,
    """)
  expect ended_section(roster).lines() == [
    "Seniority ended",
    "Worker  Notes",
    "Al (1)  left on 2021-01-01",
    "Bo (2)  recall rights lapsed on 2023-02-01",
    "Cy (3)  declined recall on 2021-03-01",
  ]
}

test "an order of recall says what declining would cost each worker" {
  var terms = example_terms()
  terms.refusals.others_allowed = 1
  terms.layoff.recall_months = none
  roster = roster_of(terms, """
    2025-01-01,1,hire,bun-oven,,Al,1,
    2025-01-01,1,qualify,packer,,,,
    2025-01-02,2,hire,packer,,Bo,1,
    2025-01-03,3,hire,packer,,Cy,1,
    2025-12-01,1,layoff,,,,,
    2025-12-01,2,layoff,,,,,
    2025-12-01,3,layoff,,,,,
    2025-12-15,3,decline,packer,,,,
    """)
  expect recall_order(roster, Offer { job: terms.job("packer"), days: 31 }).lines() == [
    "Recall to packer for 31 days, by plant seniority on 2026-01-01",
    "#  Worker  Days  If declined                Notes",
    "1  Al (1)   365  keeps rights (lower-paid)  laid off",
    "2  Bo (2)   364  uses an allowed refusal    laid off",
    "3  Cy (3)   363  loses seniority            laid off",
  ]
  expect recall_order(roster, Offer { job: terms.job("packer"), days: 1 }).lines() == [
    "Recall to packer for 1 day, by plant seniority on 2026-01-01",
    "#  Worker  Days  If declined               Notes",
    "1  Al (1)   365  keeps rights (temporary)  laid off",
    "2  Bo (2)   364  keeps rights (temporary)  laid off",
    "3  Cy (3)   363  keeps rights (temporary)  laid off",
  ]
}

test "an order of recall says when the right to be recalled ends, even if a count ends sooner" {
  // Al's bread seniority is kept until February. After that he's still called, as an outsider.
  // Cy's would outlast her recall rights.
  roster = roster_of(example_terms(), """
    2023-01-01,1,hire,bread-oven,,Al,1,
    2023-02-01,1,qualify,packer,,,,
    2023-02-01,1,transfer,packer,,,,
    2023-03-01,2,hire,packer,,Bo,1,
    2023-03-01,2,qualify,bread-oven,,,,
    2025-01-01,3,hire,bread-oven,,Cy,1,
    2025-01-11,3,qualify,packer,,,,
    2025-01-11,3,transfer,packer,,,,
    2025-12-01,3,layoff,,,,,
    2025-12-01,1,layoff,,,,,
    2025-12-01,2,layoff,,,,,
    """)
  expect recall_order(roster, Offer { job: roster.terms.job("bread-oven") }).lines() == [
    "Recall to bread-oven, by seniority in bread on 2026-01-01",
    "#  Worker  Days  If declined      Notes",
    "1  Al (1)    31  loses seniority  laid off, frozen, ends 2027-12-01, "
      + "seniority in bread lapses 2026-02-01",
    "2  Cy (3)    10  loses seniority  laid off, frozen, ends 2027-12-01",
    "3  Bo (2)     -  loses seniority  laid off, ends 2027-12-01",
  ]
}

test "a displacement on equal days is shown as a tie that was won" {
  roster = roster_of(example_terms(), """
    2025-01-01,1,hire,packer,,Al,2,
    2025-01-01,2,hire,bun-oven,,Bo,1,
    2025-01-01,2,qualify,packer,,,,
    """)
  expect displacements(roster, cuts.plan(roster, [Cut { job: "bun-oven" }])).lines() == [
    "Displacements on 2026-01-01",
    "#  Worker  Loses            Outcome",
    "1  Bo (2)  bun-oven (cut)   displaces Al (1) as packer (plant seniority: wins a tie)",
    "2  Al (1)  packer (step 1)  laid off",
    "",
    "Laid off",
    "Worker  Job",
    "Al (1)  packer",
  ]
}

test "a tie in a department is shown as one, whatever the plant's days" {
  roster = roster_of(example_terms(), """
    2020-01-01,1,hire,packer,,Al,1,
    2025-01-01,2,hire,bun-oven,,Bo,1,
    2025-01-01,1,qualify,bun-oven,,,,
    2025-01-01,1,qualify,bun-mixer,,,,
    2025-01-01,1,transfer,bun-mixer,,,,
    """)
  expect displacements(roster, cuts.plan(roster, [Cut { job: "bun-mixer" }]))
    .contains("displaces Bo (2) as bun-oven (seniority in buns: wins a tie)")
}

test "a plan names everyone whose temporary recall ends" {
  roster = roster_of(example_terms(), """
    2025-01-01,1,hire,packer,,Al,1,
    2025-01-01,2,hire,packer,,Bo,2,
    2025-06-01,1,layoff,,,,,
    2025-06-01,2,layoff,,,,,
    2025-12-30,1,accept,packer,5,,,
    2025-12-30,2,accept,packer,5,,,
    """)
  expect displacements(roster, cuts.plan(roster, [Cut { job: "packer" }]))
    .ends_with("\nTemporary recall ends for Al (1), Bo (2)\n")
}

test "a worker who is displaced twice is laid off from the job that they had before the cut" {
  roster = roster_of(example_terms(), """
    2025-01-01,1,hire,bread-oven,,Al,1,
    2025-01-02,2,hire,bread-oven,,Bo,1,
    2025-01-11,1,qualify,bun-oven,,,,
    2025-01-11,1,transfer,bun-oven,,,,
    2025-01-22,2,qualify,bun-oven,,,,
    2025-01-22,2,transfer,bun-oven,,,,
    2025-12-31,3,hire,bread-oven,,Cy,1,
    """)
  expect displacements(roster, cuts.plan(roster, [Cut { job: "bun-oven" }])).lines() == [
    "Displacements on 2026-01-01",
    "#  Worker  Loses                Outcome",
    "1  Al (1)  bun-oven (cut)       displaces Cy (3) as bread-oven (seniority in bread: 10 to 1)",
    "2  Bo (2)  bun-oven (cut)       displaces Al (1) as bread-oven (seniority in bread: 20 to 10)",
    "3  Al (1)  bread-oven (step 2)  laid off",
    "4  Cy (3)  bread-oven (step 1)  laid off",
    "",
    "Laid off",
    "Worker  Job",
    "Al (1)  bun-oven",
    "Cy (3)  bread-oven",
  ]
}

test "only the plant's list gives a right to return, with its end if it has one" {
  var terms = example_terms()
  (months, note) = each(
    (some(24), "may return to bread-oven until 2027-12-01"),
    (none, "may return to bread-oven"),
    (some(0), ""),
  )
  terms.layoff.recall_months = months.map(n => agreement.Count(n))
  roster = roster_of(terms, """
    2025-01-01,1,hire,bread-oven,,Al,1,
    2025-01-01,1,qualify,packer,,,,
    2025-12-01,1,bump,packer,,,,
    """)
  expect list_notes(roster.workers[0], :plant) == note
  expect list_notes(roster.workers[0], Ranking.of_department(terms, "shipping")) == ""
}

test "lower-paid has a date only if it rests on a right to return that has an end" {
  var terms = example_terms()
  (months, until) = each((some(24), " until 2027-12-01"), (none, ""))
  terms.layoff.recall_months = months.map(n => agreement.Count(n))
  worker = roster_of(terms, """
    2025-01-01,1,hire,bread-mixer,,Al,1,
    2025-01-01,1,qualify,bread-oven,,,,
    2025-01-01,1,qualify,packer,,,,
    2025-12-01,1,bump,bread-oven,,,,
    2025-12-15,1,layoff,,,,,
    """).workers[0]
  (job, days, expected) = each(
    ("bread-oven", none, "keeps rights (lower-paid){until}"),
    ("bread-oven", some(31), "keeps rights (lower-paid){until}"),
    ("bread-oven", some(30), "keeps rights (temporary)"),
    ("packer", none, "keeps rights (lower-paid)"),
  )
  offer = Offer { job: terms.job(job), days: days.map(n => agreement.Days(n)) }
  expect describe_refusal(worker.effect_of_declining(terms, offer)) == expected
}

test "a worker who may return is told if their count in the home department lapses first" {
  var terms = example_terms()
  terms.transfer.kept_months = 12
  roster = roster_of(terms, """
    2025-01-01,1,hire,bread-oven,,Al,1,
    2025-01-01,1,qualify,packer,,,,
    2025-12-01,1,bump,packer,,,,
    """)
  expect recall_notes(roster.workers[0], Ranking.of_department(terms, "bread"))
    == "working as packer, frozen, ends 2027-12-01, seniority in bread lapses 2026-12-01"
  expect recall_notes(roster.workers[0], :plant) == "working as packer, ends 2027-12-01"
}

// The rest of these tests check, on random careers, that what a notice says comes true.

// The date that follows these words, if the notice has them.
fn date_after(words: Str, notice: Str) -> Date? {
  rest = try notice.cut_text(words).1
  day(rest.first_bytes("YYYY-MM-DD".size))
}

// With no end, this is the last day of the calendar.
fn last_day_before(end: Deadline) -> Date {
  date = end else return day("9999-12-31")
  date.plus_days(-1) else panic("an end is after the roster's date")
}

// The career's worker as they would be on that date, if nothing more is recorded.
fn worker_on(career: History, date: Date) -> Worker { career.roster_on(date).workers[0] }

// The same, if they declined the offer on that date.
fn after_declining(career: History, offer: Offer, date: Date) -> Worker {
  var declined = History { ..career, today: date }
  declined.record(career.events[0].worker, :decline(offer.job.name, offer.days))
  worker_on(declined, date)
}

test "what a worker is told that declining would cost is what it then costs" (seed: u64) {
  var rng = random.new(seed)
  for career in random_careers(edit rng, 10, day("2024-06-01")) {
    roster = career.roster()
    for job in career.terms.jobs {
      offer = Offer { job, days: model.some_days(edit rng) }
      [before] = recall.order(roster, job, offer.days) else continue
      after = after_declining(career, offer, career.today)

      notice = recall_order(roster, offer)
      expect notice.contains("keeps rights") == (after == before)
      expect notice.contains("uses an allowed refusal") == (after.refusals > before.refusals)
      expect notice.contains("loses seniority") == not after.has_seniority()
      expect notice.contains("loses right to return")
        == (after.has_seniority() and after.return_right != before.return_right)
    }
  }
}

test "a refusal that's shown as free stays so until its date, or for good" (seed: u64) {
  var rng = random.new(seed)
  for career in random_careers(edit rng, 30, day("2024-09-01")) {
    roster = career.roster()
    for job in career.terms.jobs {
      offer = Offer { job, days: model.some_days(edit rng) }
      notice = if offer.days is none and rng.below(2) == 0 {
        recalls(roster, openings.plan(roster, [openings.Request { job: job.name }]))
      } else {
        recall_order(roster, offer)
      }

      if not notice.contains("keeps rights (") { continue }

      told = date_after("keeps rights (lower-paid) until ", notice)
      if told is some(end) {
        on_end = worker_on(career, end)
        expect not on_end.has_seniority()
          or on_end.effect_of_declining(career.terms, offer) is not :protected(_)
      }

      last_day = min(last_day_before(told), last_day_before(roster.workers[0].rights_end_on()))
      expect after_declining(career, offer, last_day) == worker_on(career, last_day)
    }
  }
}

test "a worker drops off a list on the day that it gave, and never if it gave none" (seed: u64) {
  var rng = random.new(seed)
  for career in random_careers(edit rng, 10, day("2024-09-01")) {
    departments = career.terms.departments().map(name => Ranking.of_department(career.terms, name))
    for ranking in [Ranking.plant] + departments {
      [worker] = seniority_list(career.roster(), ranking) else continue
      told = date_after("ends ", list_notes(worker, ranking))
      expect seniority_list(career.roster_on(last_day_before(told)), ranking).size == 1
      if told is some(end) {
        expect seniority_list(career.roster_on(end), ranking).is_empty()
      }
    }
  }
}

test "a worker drops off an order of recall on the day that it gave, or never" (seed: u64) {
  var rng = random.new(seed)
  for career in random_careers(edit rng, 10, day("2024-09-01")) {
    roster = career.roster()
    for job in career.terms.jobs {
      if recall.order(roster, job).is_empty() { continue }

      told = date_after("ends ", recall_order(roster, Offer { job }))
      expect recall.order(career.roster_on(last_day_before(told)), job).size == 1
      if told is some(end) { expect recall.order(career.roster_on(end), job).is_empty() }
    }
  }
}

test "temporary work ends on the day that each notice gave" (seed: u64, on_list: Bool) {
  var rng = random.new(seed)
  for career in random_careers(edit rng, 10, day("2024-09-01")) {
    roster = career.roster()
    job = career.terms.jobs.first_where(each => roster.workers[0].is_temporary_in(each))
      else continue

    notice = if on_list { lists(roster) } else { recall_order(roster, Offer { job }) }
    told = date_after("on temporary recall as {job.name} until ", notice)
    expect told is some(end) and lists(career.roster_on(end)).contains("laid off")
    expect worker_on(career, last_day_before(told)).is_temporary_in(job)
  }
}
