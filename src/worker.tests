import ./fixtures { day, example_terms }

// Ana is hired as a bread mixer on the first day of 2020, and it's now a year later.
fn ana(terms: Agreement) -> Worker {
  person = Person { name: "Ana", lot: 1 }
  var worker = Worker.hire(terms, 1, person, terms.job("bread-mixer"), day("2020-01-01"))
  worker.qualify(terms.job("packer"))
  worker.advance_to(day("2021-01-01"))
  worker
}

test "a transfer freezes the old department's seniority, and a return resumes it" {
  terms = example_terms()
  var worker = ana(terms)
  worker.transfer(terms, terms.job("packer"))
  worker.advance_to(day("2022-01-01"))
  worker.transfer(terms, terms.job("bread-mixer"))
  worker.advance_to(day("2024-01-11"))
  expect worker.plant.days == 366 + 365 + 740
  expect worker.departments["bread"].days == 366 + 740
  expect worker.departments["shipping"].days == 365
}

test "frozen department seniority ends when the agreement stops keeping it" {
  terms = example_terms()
  var worker = ana(terms)
  worker.transfer(terms, terms.job("packer"))
  worker.advance_to(day("2023-12-31"))
  expect worker.departments["bread"].days == 366
  worker.advance_to(day("2024-01-01"))
  worker.transfer(terms, terms.job("bread-mixer"))
  expect worker.departments["bread"].days == 0
}

test "a layoff freezes each count at its own time, and ends both when recall rights lapse" {
  terms = example_terms()
  var worker = ana(terms)
  worker.lay_off(terms)
  worker.advance_to(day("2022-12-31"))
  expect worker.status is :laid_off(_)
  expect worker.plant.days == 366 + 181
  expect worker.departments["bread"].days == 366

  worker.advance_to(day(each("2023-01-01", "9999-12-31")))
  worker.leave()
  expect worker.status == :ended(day("2023-01-01"), :recall_rights_lapsed)
  expect worker.plant.days == 0 and worker.departments.is_empty()
}

test "temporary work puts off a freeze that's still to come, but not a former department's end" {
  terms = example_terms()
  var worker = ana(terms)
  worker.transfer(terms, terms.job("packer"))
  worker.lay_off(terms)
  worker.advance_to(day("2021-02-01"))
  worker.accept(terms, Offer { job: terms.job("bread-mixer"), days: 30 })
  worker.advance_to(day("2021-02-11"))
  worker.lay_off(terms)
  worker.advance_to(day("2022-01-01"))

  expect worker.plant
    == Seniority { days: 366 + 181 + 10, freezes_on: day("2021-07-11"), ends_on: day("2023-01-11") }
  expect worker.departments["shipping"].days == 10
  expect worker.departments["bread"].days == 366
  expect worker.departments["bread"].ends_on == day("2024-01-01")
}

test "events that can't have happened are refused" {
  terms = example_terms()
  var worker = ana(terms)
  expect worker.transfer(terms, terms.job("bun-oven")) fails :not_qualified("bun-oven")
  expect worker.disqualify(terms.job("bread-mixer")) fails :holds_job("bread-mixer")
  worker.disqualify(terms.job("packer"))
  expect worker.transfer(terms, terms.job("packer")) fails :not_qualified("packer")

  worker.lay_off(terms)
  expect worker.lay_off(terms) fails :not_at_work
  expect worker.transfer(terms, terms.job("bread-mixer")) fails :not_at_work
  worker.leave()
  expect worker.qualify(terms.job("packer")) fails :seniority_ended(_)

  expect Worker.hire(
    terms,
    2,
    Person { name: "Bo" },
    worker.job,
    worker.as_of,
  ) fails :missing_tie_breaker(:lot)
}

fn laid_off_ana(terms: Agreement) -> Worker {
  var worker = ana(terms)
  worker.lay_off(terms)
  worker.advance_to(day("2022-01-01"))
  worker
}

test "which refusals the agreement protects" {
  var terms = example_terms()
  worker = laid_off_ana(terms)
  short = Offer { job: worker.job, days: 30 }
  lower_paid = Offer { job: terms.job("packer") }
  expect worker.effect_of_declining(terms, short) == :protected(:temporary)
  expect worker.effect_of_declining(terms, lower_paid) == :protected(:lower_paid(none))
  expect worker.effect_of_declining(terms, Offer { ..short, days: 31 }) == :ends_seniority
  expect worker.effect_of_declining(terms, Offer { job: worker.job }) == :ends_seniority
  expect worker.effect_of_declining(terms, Offer { job: terms.job("bun-mixer") })
    == :protected(:not_qualified)

  terms.refusals.may_decline_temporary = false
  terms.refusals.may_decline_lower_paid = false
  expect worker.effect_of_declining(terms, short) == :ends_seniority
  expect worker.effect_of_declining(terms, lower_paid) == :ends_seniority
}

test "only unprotected refusals use up the allowance, and a regular job restores it" {
  var terms = example_terms()
  terms.refusals.others_allowed = 1
  var worker = laid_off_ana(terms)
  own_job = Offer { job: worker.job }
  worker.decline(terms, own_job)
  worker.accept(terms, own_job)
  expect worker.decline(terms, own_job) fails :not_laid_off

  worker.lay_off(terms)
  for _ in 0..3 { worker.decline(terms, Offer { job: terms.job("packer") }) }
  worker.decline(terms, own_job)
  expect worker.status is :laid_off(_)
  worker.decline(terms, own_job)
  expect worker.status == :ended(day("2022-01-01"), :declined_recall)
}

test "a layoff is refused on the day that temporary work would have run out, had it not ended" {
  terms = example_terms()
  var worker = laid_off_ana(terms)
  worker.accept(terms, Offer { job: worker.job, days: 10 })
  worker.advance_to(day("2022-01-05"))
  if each(true, false) {
    worker.lay_off(terms)
  } else {
    worker.accept(terms, Offer { job: worker.job, days: 1 })
  }

  worker.advance_to(day("2022-01-11"))
  expect worker.lay_off(terms) fails :not_at_work
}

test "taking temporary low-paid work doesn't lower the pay that a worker may hold out for" {
  terms = example_terms()
  var worker = laid_off_ana(terms)
  packer = terms.job("packer")
  worker.accept(terms, Offer { job: packer, days: 10 })
  expect worker.disqualify(packer) fails :holds_job("packer")
  worker.advance_to(day("2022-01-11"))
  worker.lay_off(terms)
  worker.decline(terms, Offer { job: packer })

  expect worker.status is :laid_off(_)
  expect worker.plant.ends_on == day("2023-01-11")
  expect worker.departments.keys() == ["bread"]
  expect worker.departments["bread"].days == 366 + 10
}

// Ana is qualified for every job, and has just been bumped from the bread oven to packing.
fn bumped_ana(terms: Agreement) -> Worker {
  var worker = ana(terms)
  for job in terms.jobs { worker.qualify(job) }
  worker.transfer(terms, terms.job("bread-oven"))
  worker.bump(terms, terms.job("packer"))
  worker
}

fn home_of(worker: Worker) -> Str { worker.return_right?.home.name else "none" }

test "a bump gives a right to return at equal pay, but a recall only at less" {
  terms = example_terms()
  (job, after_bump, after_recall) = each(
    ("packer", "bread-oven", "bread-oven"),
    ("bun-oven", "bread-oven", "none"),
    ("bun-mixer", "none", "none"),
  )
  var bumped = bumped_ana(terms)
  bumped.transfer(terms, terms.job("bread-oven"))
  var recalled = copy bumped

  bumped.bump(terms, terms.job(job))
  expect home_of(bumped) == after_bump
  recalled.lay_off(terms)
  recalled.accept(terms, Offer { job: terms.job(job) })
  expect home_of(recalled) == after_recall
}

test "which moves end a right to return" {
  terms = example_terms()
  (job, after_bump) =
    each(("bread-oven", "none"), ("bun-oven", "bread-oven"), ("bun-mixer", "none"))
  var bumped = bumped_ana(terms), recalled = bumped_ana(terms), moved = bumped_ana(terms)

  bumped.bump(terms, terms.job(job))
  expect home_of(bumped) == after_bump
  recalled.lay_off(terms)
  recalled.accept(terms, Offer { job: terms.job(job) })
  expect home_of(recalled) == "none"
  moved.transfer(terms, terms.job(each(job, "packer")))
  expect home_of(moved) == "none"
}

test "a bump home from a job of equal pay starts no right to go back again" {
  terms = example_terms()
  var worker = bumped_ana(terms)
  worker.bump(terms, terms.job("bun-oven"))
  worker.bump(terms, terms.job("bread-oven"))
  expect home_of(worker) == "none"
}

test "later bumps, layoffs and temporary work don't put off the end of a right to return" {
  terms = example_terms()
  packer = terms.job("packer")
  var worker = bumped_ana(terms)
  worker.advance_to(day("2021-06-01"))
  worker.bump(terms, terms.job("bun-oven"))
  worker.lay_off(terms)
  worker.accept(terms, Offer { job: packer })
  worker.lay_off(terms)
  worker.accept(terms, Offer { job: terms.job("bread-oven"), days: each(30, 900) })

  worker.advance_to(day("2022-12-31"))
  expect worker.return_right
    == Frozen.of(ReturnRight { home: terms.job("bread-oven"), until: day("2023-01-01") })
  expect worker.effect_of_declining(terms, Offer { job: packer })
    == :protected(:lower_paid(day("2023-01-01")))
  worker.advance_to(day("2023-01-01"))
  expect home_of(worker) == "none"
  expect worker.effect_of_declining(terms, Offer { job: packer }) == :ends_seniority
}

test "declining to return ends that right, and changes nothing else" {
  terms = example_terms()
  before = bumped_ana(terms)
  var worker = copy before
  worker.decline(terms, Offer { job: terms.job("bread-oven") })
  expect worker == Worker { ..before, return_right: none }
  expect worker.accept(terms, Offer { job: terms.job("bread-oven") }) fails :not_laid_off
}

test "someone in a regular job can answer only a regular offer of their home job" {
  terms = example_terms()
  var worker = bumped_ana(terms)
  offer = each(
    Offer { job: terms.job("bread-oven"), days: 10 },
    Offer { job: terms.job("bun-oven") },
    Offer { job: terms.job("packer") },
  )
  expect worker.accept(terms, offer) fails :not_laid_off
  expect worker.decline(terms, offer) fails :not_laid_off
}

test "a worker who isn't qualified for their home job can't take it, and keeps their right" {
  terms = example_terms()
  home = Offer { job: terms.job("bread-oven") }
  var worker = bumped_ana(terms)
  worker.disqualify(home.job)
  expect not worker.has_right_to(home)
  expect worker.accept(terms, home) fails :not_qualified("bread-oven")

  worker.decline(terms, home)
  worker.qualify(home.job)
  expect worker.has_right_to(home)
}

test "declining the home job while laid off costs what any refusal does" {
  var terms = example_terms()
  terms.refusals.others_allowed = 1
  home = Offer { job: terms.job("bread-oven") }
  var worker = bumped_ana(terms)
  worker.lay_off(terms)
  worker.decline(terms, home)
  expect worker.refusals == 1 and home_of(worker) == "bread-oven"
  worker.decline(terms, home)
  expect not worker.has_seniority() and home_of(worker) == "none"
}
