import random
import ./fixtures { example_terms, names, roster_of }
import ./random_histories { random_workforce }
import ./recall
import ./roster { Action }
import ./worker { ClockNumber }

const bakery = """
  2001-01-01,1,hire,bun-mixer,,Al,1,
  2002-01-01,2,hire,bun-oven,,Bo,1,
  2003-01-01,3,hire,bread-mixer,,Cy,1,
  2004-01-01,4,hire,packer,,Di,2,
  2004-01-01,5,hire,packer,,Ed,1,
  2010-01-01,1,qualify,bun-oven,,,,
  2010-01-01,1,qualify,bread-mixer,,,,
  2010-01-01,2,qualify,bread-mixer,,,,
  2010-01-01,2,qualify,packer,,,,
  """

fn chain(
  terms: Agreement,
  rows: Str,
  cuts: [Cut],
  vacancies: [Vacancy] = [],
  without: [ClockNumber] = [],
) -> Text {
  plan(roster_of(terms, rows), cuts, vacancies, without).steps
    .map(step => match step.outcome {
      :displaces(junior, _) => "{step.loss.worker.name} > {junior.name}"
      :takes_vacancy(job) => "{step.loss.worker.name} to {job.name}"
      :laid_off => "{step.loss.worker.name} out"
    })
    .join(", ")
}

test "a chain runs down to the most junior worker, and a tie is broken by lot" {
  // Al has more plant seniority than Cy, but none in bread, whose list governs Cy's job.
  expect chain(example_terms(), bakery, [Cut { job: "bun-mixer" }]) == "Al > Bo, Bo > Di, Di out"
}

test "seniority doesn't win a job that a worker isn't qualified for" {
  expect chain(example_terms(), bakery, [Cut { job: "bread-mixer" }]) == "Cy out"
}

test "the agreement says how far a worker may reach" {
  var terms = example_terms()
  for edit job in terms.jobs { job.seniority = :plant }
  cuts = [Cut { job: "bun-mixer" }]
  expect chain(terms, bakery, cuts) == "Al > Bo, Bo > Di, Di out"
  terms.displacement.upward = true
  expect chain(terms, bakery, cuts) == "Al > Bo, Bo > Cy, Cy out"
  terms.displacement.reach = :plant_wide
  expect chain(terms, bakery, cuts) == "Al > Cy, Cy out"
  terms.displacement.reach = :department_only
  expect chain(terms, bakery, cuts) == "Al > Bo, Bo out"
}

test "at equal pay, a worker stays in their department, or else takes the job listed first" {
  var terms = example_terms()
  terms.displacement.reach = :plant_wide
  for edit job in terms.jobs { job = Job { ..job, rate: 25, seniority: :plant } }
  expect chain(terms, bakery, [Cut { job: "bun-mixer" }]) == "Al > Bo, Bo > Cy, Cy out"
}

test "a worker who has moved can be displaced again, by longer frozen seniority" {
  rows = """
    2001-01-01,1,hire,bun-oven,,Al,1,
    2002-01-01,2,hire,bread-oven,,Bo,1,
    2020-01-01,1,qualify,bread-oven,,,,
    2020-01-01,1,transfer,bread-oven,,,,
    2025-01-01,1,transfer,bun-oven,,,,
    2025-01-01,2,qualify,bun-oven,,,,
    2025-01-01,2,transfer,bun-oven,,,,
    2025-01-01,3,hire,bread-oven,,Cy,1,
    """
  expect chain(example_terms(), rows, [Cut { job: "bun-oven" }])
    == "Al > Cy, Bo > Al, Al out, Cy out"
}

test "a temporary recall ends before a regular worker is cut" {
  rows = "{bakery}\n2025-01-01,5,layoff,,,,,\n2025-12-30,5,accept,packer,5,,,"
  roster = roster_of(example_terms(), rows)
  result = plan(roster, [Cut { job: "packer", positions: 1 }])
  expect names(result.released) == "Ed"
  expect names(result.steps.map(step => step.loss.worker)) == "Di"
  expect plan(roster, [Cut { job: "packer", positions: 0 }]).released.is_empty()
}

test "cutting a whole job ends a temporary recall even if no regular worker is left in it" {
  roster = roster_of(
    example_terms(),
    "{bakery}\n2025-01-01,2,layoff,,,,,\n2025-12-30,2,accept,bun-oven,5,,,",
  )
  expect names(plan(roster, [Cut { job: "bun-oven" }]).released) == "Bo"
}

test "a laid-off senior ends a junior's temporary recall, even in a job that's out of reach" {
  var terms = example_terms()
  terms.displacement.reach = :department_only
  roster = roster_of(terms, """
    2001-01-01,1,hire,bread-mixer,,Al,1,
    2002-01-01,2,hire,packer,,Bo,1,
    2002-01-01,2,qualify,bun-mixer,,,,
    2003-01-01,3,hire,bread-oven,,Cy,1,
    2003-01-01,3,qualify,bun-mixer,,,,
    2004-01-01,4,hire,bun-mixer,,Di,1,
    2025-06-01,3,layoff,,,,,
    2025-06-01,4,layoff,,,,,
    2025-12-30,3,accept,bun-mixer,5,,,
    2025-12-30,4,accept,bun-mixer,5,,,
    """)

  // Di has less plant seniority than Bo, but is ahead of him on the list for buns.
  expect names(plan(roster, [Cut { job: "packer" }]).released) == "Cy"
  expect plan(roster, [Cut { job: "bread-mixer" }]).released.is_empty()
}

test "a cut may be empty, but can't take positions that aren't there" {
  terms = example_terms()
  expect chain(terms, "", [Cut { job: "packer" }]) == ""
  expect chain(terms, bakery, []) == ""
  expect chain(terms, bakery, [Cut { job: "taster" }]) fails agreement.UnknownJob { .. }
  expect chain(terms, bakery, [
    Cut { job: "packer", positions: 1 },
    Cut { job: "packer", positions: 2 },
  ]) fails TooFewPositions { wanted: 2, available: 1, .. }
}

test "a vacancy ends a chain, but only in the job that the worker would choose" {
  (job, expected) = each(
    ("bun-oven", "Al to bun-oven"),
    ("packer", "Al > Bo, Bo to packer"),
    ("bread-mixer", "Al > Bo, Bo > Di, Di out"),  // Al stays in buns, and it's upward for Bo.
    ("bread-oven", "Al > Bo, Bo > Di, Di out"),   // Nobody is qualified.
  )
  expect chain(example_terms(), bakery, [Cut { job: "bun-mixer" }], [Vacancy { job }]) == expected
}

test "a vacancy needs no junior holder, but has to be within reach" {
  var terms = example_terms()
  (cuts, vacancies) = ([Cut { job: "bun-mixer" }], [Vacancy { job: "bread-mixer" }])
  terms.displacement.reach = :plant_wide
  expect chain(terms, bakery, cuts, vacancies) == "Al to bread-mixer"
  terms.displacement.reach = :department_only
  expect chain(terms, bakery, cuts, vacancies) == "Al > Bo, Bo out"
}

test "a worker who took a vacancy can be displaced by someone ahead on that job's list" {
  rows = """
    2001-01-01,1,hire,bun-oven,,Al,1,
    2001-01-01,1,qualify,bread-oven,,,,
    2002-01-01,2,hire,bread-oven,,Bo,1,
    2025-01-01,2,qualify,bun-oven,,,,
    2025-01-01,2,transfer,bun-oven,,,,
    """
  expect chain(example_terms(), rows, [Cut { job: "bun-oven" }], [Vacancy { job: "bread-oven" }])
    == "Al to bread-oven, Bo > Al, Al out"
}

test "a vacancy is kept for each senior who awaits recall, and for no junior" {
  temporary = each("", "2025-12-30,6,accept,packer,5,,,")
  rows = """
    {bakery}
    2000-01-01,6,hire,packer,,Flo,1,
    2020-01-01,7,hire,packer,,Gus,1,
    2025-12-01,6,layoff,,,,,
    2025-12-01,7,layoff,,,,,
    {temporary}
    """
  (positions, expected) = each((1, "Bo > Di, Di out"), (2, "Bo to packer"))
  vacancy = Vacancy { job: "packer", positions }
  expect chain(example_terms(), rows, [Cut { job: "bun-oven" }], [vacancy]) == expected
}

// Al was bumped from the bread oven to the bun oven. Bo, who mixes, is his junior for that place.
const al_may_return = """
  2001-01-01,1,hire,bread-oven,,Al,1,
  2002-01-01,2,hire,bread-mixer,,Bo,1,
  2002-01-01,2,qualify,bread-oven,,,,
  2025-12-01,1,qualify,bun-oven,,,,
  2025-12-01,1,bump,bun-oven,,,,
  """

const al_cut = Cut { job: "bun-oven" }
const bo_cut = Cut { job: "bread-mixer" }

test "a vacancy is kept for a senior who may return to it, and they can take it themselves" {
  var terms = example_terms()
  one = Vacancy { job: "bread-oven" }
  expect chain(terms, al_may_return, [bo_cut], [one]) == "Bo out"
  expect chain(terms, al_may_return, [al_cut, bo_cut], [one]) == "Al to bread-oven, Bo out"
  expect chain(terms, al_may_return, [al_cut, bo_cut], [one, one])
    == "Al to bread-oven, Bo to bread-oven"

  // He's still first in the order of recall if the cut puts the job out of his reach.
  terms.displacement.reach = :department_only
  expect chain(terms, al_may_return, [al_cut, bo_cut], [one]) == "Al out, Bo out"
}

test "a worker who is left out has no vacancy kept, but takes one as anyone does" {
  one = Vacancy { job: "bread-oven" }
  expect chain(example_terms(), al_may_return, [bo_cut], [one], [1]) == "Bo to bread-oven"
  expect chain(example_terms(), al_may_return, [al_cut, bo_cut], [one], [1])
    == "Al to bread-oven, Bo out"
}

test "the vacancy of a worker who is left out is kept for the next senior" {
  rows = """
    {bakery}
    2000-01-01,6,hire,packer,,Flo,1,
    2000-01-02,7,hire,packer,,Gus,1,
    2025-12-01,6,layoff,,,,,
    2025-12-01,7,layoff,,,,,
    """
  (cuts, vacancies) = ([Cut { job: "bun-oven" }], [Vacancy { job: "packer" }])
  expect chain(example_terms(), rows, cuts, vacancies, [6]) == "Bo > Di, Di out"
  expect chain(example_terms(), rows, cuts, vacancies, [6, 7]) == "Bo to packer"
}

test "nobody takes the last vacancy while a junior to the worker that it's kept for has another" {
  // Al moves first, but the list for bread is Bo, Cy, Di and then Al. Di awaits recall.
  rows = """
    2001-01-01,1,hire,bun-oven,,Al,1,
    2001-01-01,1,qualify,bread-oven,,,,
    2002-01-01,2,hire,bread-oven,,Bo,1,
    2003-01-01,3,hire,bread-oven,,Cy,1,
    2004-01-01,4,hire,bread-oven,,Di,1,
    2025-01-01,2,qualify,bun-mixer,,,,
    2025-01-01,2,transfer,bun-mixer,,,,
    2025-01-01,3,qualify,bread-mixer,,,,
    2025-01-01,3,transfer,bread-mixer,,,,
    2025-01-01,4,layoff,,,,,
    """
  cuts = [Cut { job: "bun-oven" }, Cut { job: "bun-mixer" }]
  vacancies = [Vacancy { job: "bread-oven", positions: 2 }]
  expect chain(example_terms(), rows, cuts, vacancies) == "Al to bread-oven, Bo > Al, Al out"

  // Once Al is gone, both can go to her seniors.
  with_cy = cuts[..] + [Cut { job: "bread-mixer" }]
  expect chain(example_terms(), rows, with_cy, vacancies)
    == "Al to bread-oven, Bo > Al, Al out, Cy to bread-oven"

  // But not if Bo, who has taken over Al's, is her junior too.
  bo_behind = rows.replace("2,hire,bread-oven", "2,hire,packer")
    + "\n2024-01-01,2,qualify,bread-oven,,,,\n2024-01-01,2,transfer,bread-oven,,,,"
  expect chain(example_terms(), bo_behind, with_cy, vacancies)
    == "Al to bread-oven, Bo > Al, Al out, Cy > Bo, Bo out"
}

test "a vacancy has to be in one of the agreement's jobs, and not in one that's cut" {
  terms = example_terms()
  cuts = [Cut { job: "packer", positions: each(0, 1) }]
  positions = each(0, 1)
  expect chain(terms, bakery, cuts, [
    Vacancy { job: "taster", positions },
  ]) fails agreement.UnknownJob { name: "taster" }
  expect chain(terms, bakery, cuts, [Vacancy { job: "packer", positions }]) fails CutAndVacant {
    job: "packer",
  }
}

test "vacancies add up, however many there are" {
  most = Vacancy { job: "packer", positions: Int.max_value() }
  result = plan(roster_of(example_terms(), bakery), [Cut { job: "bun-oven" }], [most, most])
  expect result.still_vacant.map(each => each.positions) == [2 * i128(most.positions) - 1]
}

test "a plan comes true once each worker's last step is added to the history" (seed: u64) {
  has_vacancies = each(false, true)
  var rng = random.new(seed)
  var history = random_workforce(edit rng)
  before = history.roster()
  terms = before.terms
  shut = terms.jobs[rng.below(terms.jobs.size)]
  others = terms.jobs.filter(job => job != shut)
  vacancies = others.map(job => Vacancy { job: job.name, positions: rng.below(8) })
  result = plan(before, [Cut { job: shut.name }], if has_vacancies { vacancies } else { [] })

  var last_steps = Map<ClockNumber, Action>()
  for worker in result.released { last_steps[worker.number] = :layoff(none) }
  for step in result.steps {
    last_steps[step.loss.worker.number] = match step.outcome {
      :displaces(_, job) | :takes_vacancy(job) => :bump(job.name)
      :laid_off => :layoff(step.loss.worker.job.name)
    }
  }

  for number, action in last_steps { history.record(number, action) }
  after = history.roster()
  for crew in result.crews {
    expect Set.of(Crew(after, crew.job).workers.map(worker => worker.number))
      == Set.of(crew.workers.map(worker => worker.number))
  }

  // Nobody has a vacancy while there's none left for a senior who had a right to it, and still has.
  for crew in result.crews {
    had_right = recall.order(before, crew.job).map(worker => worker.number)
    waiting = recall.order(after, crew.job).filter(worker => had_right.has(worker.number))
    left = result.still_vacant.first_where(each => each.job == crew.job)?.positions else 0
    for step in result.steps {
      worker = step.loss.worker
      if step.outcome == :takes_vacancy(crew.job) and crew.workers.has(worker) {
        expect waiting.count(other => crew.ranking.is_senior(other, worker)) <= left
      }
    }
  }

  // Those who are laid off keep the pay that they may hold out for.
  for at, worker in after.workers {
    if worker.awaits_recall() { expect worker.job == before.workers[at].job }
  }
}
