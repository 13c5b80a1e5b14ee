import random
import ./agreement { Agreement }
import ./fixtures { example_terms, roster_of }
import ./random_histories { random_workforce }

// Al and Bo were bumped from the two ovens to packing. Cy and Di were laid off from it, and Di is
// back there for now. Ed has left.
const bakery = """
  2001-01-01,1,hire,bun-oven,,Al,1,
  2002-01-01,2,hire,bread-oven,,Bo,1,
  2003-01-01,3,hire,packer,,Cy,1,
  2004-01-01,4,hire,packer,,Di,1,
  2005-01-01,5,hire,packer,,Ed,1,
  2010-01-01,1,qualify,packer,,,,
  2010-01-01,2,qualify,packer,,,,
  2010-01-01,5,leave,,,,,
  2025-06-01,1,bump,packer,,,,
  2025-06-01,2,bump,packer,,,,
  2025-06-01,3,layoff,,,,,
  2025-06-01,4,layoff,,,,,
  2025-12-30,4,accept,packer,5,,,
  """

fn chain(rows: Str, requests: [Request], without: [ClockNumber] = []) -> Text {
  result = plan(roster_of(example_terms(), rows), requests, without)
  steps = result.steps.map(step => {
    after = if step.vacated_in is some(at) { " after {result.steps[at].worker.name}" } else { "" }
    "{step.worker.name} {step.job.name}{after}"
  })

  (steps + result.still_open.map(open => "{open.positions} {open.job.name} open")).join(", ")
}

const both_ovens: List<Request> = [Request { job: "bun-oven" }, Request { job: "bread-oven" }]

test "equal pay goes by the agreement's order, and a job's oldest opening is filled first" {
  expect chain(bakery, both_ovens)
    == "Bo bread-oven, Al bun-oven, Cy packer after Bo, Di packer after Al"
  expect chain(bakery, [Request { job: "packer" }] + both_ovens)
    == "Bo bread-oven, Al bun-oven, Cy packer, Di packer after Bo, 1 packer open"
}

test "someone who is qualified for two openings gets the better-paid one" {
  rows = "{bakery}\n2010-01-01,3,qualify,bun-mixer,,,,"
  expect chain(rows, [Request { job: "packer" }, Request { job: "bun-mixer" }])
    == "Cy bun-mixer, Di packer"
}

// Al is laid off from the bun oven, and can also work the bread oven, which pays the same.
const al_laid_off = """
  2001-01-01,1,hire,bun-oven,,Al,1,
  2001-01-01,1,qualify,bread-oven,,,,
  2025-06-01,1,layoff,,,,,
  """

test "a worker's own job is their home job while they may return, or else their last one" {
  (move, expected) = each(
    ("", "Al bun-oven, 1 bread-oven open"),
    ("2024-01-02,1,bump,bread-oven,,,,", "Al bun-oven, 1 bread-oven open"),
    ("2024-01-01,1,bump,bread-oven,,,,", "Al bread-oven, 1 bun-oven open"),  // The right has ended.
    ("2024-01-02,1,transfer,bread-oven,,,,", "Al bread-oven, 1 bun-oven open"),
  )
  expect chain("{al_laid_off}\n{move}", both_ovens) == expected
}

test "better pay comes before a worker's own job" {
  rows = "{al_laid_off}\n2010-01-01,1,qualify,bread-mixer,,,,"
  expect chain(rows, [Request { job: "bun-oven" }, Request { job: "bread-mixer" }])
    == "Al bread-mixer, 1 bun-oven open"
}

test "a worker's own job comes first even if that places fewer workers" {
  rows = """
    {al_laid_off}
    2002-01-01,2,hire,bun-oven,,Bo,1,
    2025-06-01,2,layoff,,,,,
    """
  expect chain(rows, both_ovens) == "Al bun-oven, 1 bread-oven open"
}

test "an opening comes first only if the worker whose own job it is would be the one to get it" {
  // Bo is ahead of Al in buns, but his own job is packing.
  rows = """
    {al_laid_off}
    1990-01-01,2,hire,bun-oven,,Bo,1,
    2025-01-01,2,qualify,packer,,,,
    2025-01-01,2,transfer,packer,,,,
    2025-06-01,2,layoff,,,,,
    """
  expect chain(rows, both_ovens) == "Al bread-oven, Bo bun-oven"
  expect chain(rows, both_ovens + [Request { job: "bun-oven" }])
    == "Al bread-oven, Bo bun-oven, 1 bun-oven open"
  expect chain(rows, both_ovens, [2]) == "Al bun-oven, 1 bread-oven open"
}

test "a worker who is left out keeps their job, and opens nothing" {
  expect chain(bakery, both_ovens, [2, 3, 3])
    == "Al bun-oven, Di packer after Al, 1 bread-oven open"
  expect chain(bakery, both_ovens, [5]) == chain(bakery, both_ovens)
}

test "a plan may be empty, but can't name an unknown job or someone who isn't hired yet" {
  expect chain(bakery, [Request { job: "packer", positions: 0 }]) == ""
  expect chain("", [Request { job: "packer" }]) == "1 packer open"
  expect chain(bakery, [Request { job: "taster", positions: 0 }]) fails UnknownJob { .. }
  expect chain("{bakery}\n2026-01-02,6,hire,packer,,Flo,1,", [], [6]) fails UnknownWorker {
    number: 6,
    ..,
  }
}

test "requests add up exactly, however large they are" {
  most = Request { job: "packer", positions: Int.max_value() }
  expect chain(bakery, [most, most]) == "Cy packer, Di packer, 18446744073709551612 packer open"
}

test "a plan comes true once each step is added to the history as an accept" (seed: u64) {
  var rng = random.new(seed)
  var history = random_workforce(edit rng)
  before = history.roster()
  terms = before.terms
  requests = terms.jobs.map(job => Request { job: job.name, positions: rng.below(3) })
  result = plan(before, requests)
  for step in result.steps {
    history.record(step.worker.number, :accept(step.job.name, none))
  }

  after = history.roster()
  for at, job in terms.jobs {
    open = result.still_open.first_where(each => each.job == job)?.positions else 0
    expect after.workers.count(worker => worker.is_regular_in(job)) + open
      == before.workers.count(worker => worker.is_regular_in(job)) + requests[at].positions
    expect open == 0 or recall.order(after, job).is_empty()
  }
}
