import ./fixtures { day, example_terms }

// Ana is hired as a bread mixer on the first day of 2020, and it's now a year later.
fn ana(terms: Agreement) -> Worker {
  person = Person { name: "Ana", lot: 1 }
  var worker = Worker.hire(terms, 1, person, terms.job("bread-mixer"), day("2020-01-01"))
  worker.qualify(terms.job("packer"))
  worker.advance_to(day("2021-01-01"))
  worker
}

test "a transfer freezes the old department's seniority, and a return resumes it" {
  terms = example_terms()
  var worker = ana(terms)
  worker.transfer(terms, terms.job("packer"))
  worker.advance_to(day("2022-01-01"))
  worker.transfer(terms, terms.job("bread-mixer"))
  worker.advance_to(day("2024-01-11"))
  expect worker.plant.days == 366 + 365 + 740
  expect worker.departments["bread"].days == 366 + 740
  expect worker.departments["shipping"].days == 365
}

test "frozen department seniority ends when the agreement stops keeping it" {
  terms = example_terms()
  var worker = ana(terms)
  worker.transfer(terms, terms.job("packer"))
  worker.advance_to(day("2023-12-31"))
  expect worker.departments["bread"].days == 366
  worker.advance_to(day("2024-01-01"))
  worker.transfer(terms, terms.job("bread-mixer"))
  expect worker.departments["bread"].days == 0
}

test "a layoff freezes each count at its own time, and ends both when recall rights lapse" {
  terms = example_terms()
  var worker = ana(terms)
  worker.lay_off(terms)
  worker.advance_to(day("2022-12-31"))
  expect worker.status is :laid_off(_)
  expect worker.plant.days == 366 + 181
  expect worker.departments["bread"].days == 366

  worker.advance_to(day(each("2023-01-01", "9999-12-31")))
  worker.leave()
  expect worker.status == :ended(day("2023-01-01"), :recall_rights_lapsed)
  expect worker.plant.days == 0 and worker.departments.is_empty()
}

test "temporary work puts off a freeze that's still to come, but not a former department's end" {
  terms = example_terms()
  var worker = ana(terms)
  worker.transfer(terms, terms.job("packer"))
  worker.lay_off(terms)
  worker.advance_to(day("2021-02-01"))
  worker.accept(terms, Offer { job: terms.job("bread-mixer"), days: 30 })
  worker.advance_to(day("2021-02-11"))
  worker.lay_off(terms)
  worker.advance_to(day("2022-01-01"))

  expect worker.plant
    == Seniority { days: 366 + 181 + 10, freezes_on: day("2021-07-11"), ends_on: day("2023-01-11") }
  expect worker.departments["shipping"].days == 10
  expect worker.departments["bread"].days == 366
  expect worker.departments["bread"].ends_on == day("2024-01-01")
}

test "events that can't have happened are refused" {
  terms = example_terms()
  var worker = ana(terms)
  expect worker.transfer(terms, terms.job("bun-oven")) fails :not_qualified("bun-oven")
  expect worker.disqualify(terms.job("bread-mixer")) fails :holds_job("bread-mixer")
  worker.disqualify(terms.job("packer"))
  expect worker.transfer(terms, terms.job("packer")) fails :not_qualified("packer")

  worker.lay_off(terms)
  expect worker.lay_off(terms) fails :not_at_work
  expect worker.transfer(terms, terms.job("bread-mixer")) fails :not_at_work
  worker.leave()
  expect worker.qualify(terms.job("packer")) fails :seniority_ended(_)

  expect Worker.hire(
    terms,
    2,
    Person { name: "Bo" },
    worker.job,
    worker.as_of,
  ) fails :missing_tie_breaker(:lot)
}

fn laid_off_ana(terms: Agreement) -> Worker {
  var worker = ana(terms)
  worker.lay_off(terms)
  worker.advance_to(day("2022-01-01"))
  worker
}

test "which refusals the agreement protects" {
  var terms = example_terms()
  worker = laid_off_ana(terms)
  short = Offer { job: worker.job, days: 30 }
  lower_paid = Offer { job: terms.job("packer") }
  expect worker.effect_of_declining(terms, short) == :protected(:temporary)
  expect worker.effect_of_declining(terms, lower_paid) == :protected(:lower_paid)
  expect worker.effect_of_declining(terms, Offer { ..short, days: 31 }) == :ends_seniority
  expect worker.effect_of_declining(terms, Offer { job: worker.job }) == :ends_seniority
  expect worker.effect_of_declining(terms, Offer { job: terms.job("bun-mixer") })
    == :protected(:not_qualified)

  terms.refusals.may_decline_temporary = false
  terms.refusals.may_decline_lower_paid = false
  expect worker.effect_of_declining(terms, short) == :ends_seniority
  expect worker.effect_of_declining(terms, lower_paid) == :ends_seniority
}

test "only unprotected refusals use up the allowance, and a regular job restores it" {
  var terms = example_terms()
  terms.refusals.others_allowed = 1
  var worker = laid_off_ana(terms)
  own_job = Offer { job: worker.job }
  worker.decline(terms, own_job)
  worker.accept(terms, own_job)
  expect worker.decline(terms, own_job) fails :not_laid_off

  worker.lay_off(terms)
  for _ in 0..3 { worker.decline(terms, Offer { job: terms.job("packer") }) }
  worker.decline(terms, own_job)
  expect worker.status is :laid_off(_)
  worker.decline(terms, own_job)
  expect worker.status == :ended(day("2022-01-01"), :declined_recall)
}

test "a layoff is refused on the day that temporary work would have run out, had it not ended" {
  terms = example_terms()
  var worker = laid_off_ana(terms)
  worker.accept(terms, Offer { job: worker.job, days: 10 })
  worker.advance_to(day("2022-01-05"))
  if each(true, false) {
    worker.lay_off(terms)
  } else {
    worker.accept(terms, Offer { job: worker.job, days: 1 })
  }

  worker.advance_to(day("2022-01-11"))
  expect worker.lay_off(terms) fails :not_at_work
}

test "taking temporary low-paid work doesn't lower the pay that a worker may hold out for" {
  terms = example_terms()
  var worker = laid_off_ana(terms)
  packer = terms.job("packer")
  worker.accept(terms, Offer { job: packer, days: 10 })
  expect worker.disqualify(packer) fails :holds_job("packer")
  worker.advance_to(day("2022-01-11"))
  worker.lay_off(terms)
  worker.decline(terms, Offer { job: packer })

  expect worker.status is :laid_off(_)
  expect worker.plant.ends_on == day("2023-01-11")
  expect worker.departments.keys() == ["bread"]
  expect worker.departments["bread"].days == 366 + 10
}
