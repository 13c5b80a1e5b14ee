// Compares lists, recalls and plans with a slow model that looks at every worker for each decision.
import random { Rng }
import ./agreement { Agreement, Job }
import ./cuts { Cut, Plan }
import ./fixtures { day }
import ./model { Card }
import ./openings { Request }
import ./ranking { Ranking, seniority_list }
import ./recall
import ./roster { Event, Roster, replay }
import ./worker { ClockNumber, Worker }

// With no department, this compares plant seniority.
fn beats(terms: Agreement, department: Str?, a: Card, b: Card) -> Bool {
  var counts_plant = true
  if department is some(name) {
    a_days = a.department_days.get(name)
    b_days = b.department_days.get(name)
    if a_days != b_days {
      return (a_days else return false) > (b_days else return true)
    }

    counts_plant = a_days is none or terms.ties.plant_seniority_first
  }

  if counts_plant and a.plant_days != b.plant_days { return a.plant_days > b.plant_days }
  for rule in terms.ties.by {
    (some(a_born), some(b_born), some(a_lot), some(b_lot)) = (
      a.person.born,
      b.person.born,
      a.person.lot,
      b.person.lot,
    ) else panic("the model gives everyone both")
    match rule {
      :hire_date => if a.hired != b.hired { return a.hired < b.hired }
      :birth_date => if a_born != b_born { return a_born < b_born }
      :lot => if a_lot != b_lot { return a_lot < b_lot }
    }
  }

  a.number < b.number
}

fn list_for(job: Job) -> Str? {
  if job.seniority is :department { job.department } else { none }
}

fn in_order(terms: Agreement, department: Str?, cards: [Card]) -> List<Int> {
  cards
    .sorted_by(card => cards.count(other => beats(terms, department, other, card)))
    .map(card => card.number)
}

fn order_of_recall(terms: Agreement, job: Job, cards: [Card]) -> List<Int> {
  called = cards.filter(card => card.may_be_offered(job.name, none) and card.skills.has(job.name))
  in_order(terms, list_for(job), called)
}

data Post { card: Card, job: Job, lost_in_step: Int? = none, was_vacant: Bool = false }

fn is_better_job(terms: Agreement, card: Card, a: Job, b: Job) -> Bool {
  a_is_in_department = a.department == card.job.department
  b_is_in_department = b.department == card.job.department
  if a_is_in_department != b_is_in_department
      and (terms.displacement.reach is :department_first or a.rate == b.rate) {
    return a_is_in_department
  }

  if a.rate != b.rate { return a.rate > b.rate }
  terms.jobs.filter(job => job == a or job == b)[0] == a
}

fn is_in_reach(terms: Agreement, card: Card, job: Job) -> Bool {
  card.skills.has(job.name)
    and (job.rate <= card.job.rate or terms.displacement.upward)
    and (job.department == card.job.department or terms.displacement.reach is not :department_only)
}

fn post_to_take(terms: Agreement, posts: [Post], card: Card) -> Int? {
  var best: Int? = none
  for at, post in posts {
    job = post.job
    if not is_in_reach(terms, card, job) or not beats(terms, list_for(job), card, post.card) {
      continue
    }

    rival = posts[best else at]
    is_better = if rival.job == job {
      beats(terms, list_for(job), rival.card, post.card)
    } else {
      is_better_job(terms, card, job, rival.job)
    }

    if best is none or is_better { best = at }
  }

  best
}

// Counts those in the order of recall who would be behind a junior, if the card took a vacancy.
fn passed_over(terms: Agreement, cards: [Card], posts: [Post], card: Card, job: Job) -> Int {
  holders = posts.filter(post => post.job == job) + [Post { card, job, was_vacant: true }]
  called = order_of_recall(terms, job, cards)
  cards.count(other => {
    called.has(other.number)
      and not holders.any(post => post.card.number == other.number)
      and holders.any(post => post.was_vacant and beats(terms, list_for(job), other, post.card))
  })
}

// `empty` has the job of each position that's standing empty.
fn vacancy_to_take(
  terms: Agreement,
  cards: [Card],
  posts: [Post],
  empty: [Job],
  card: Card,
) -> Int? {
  vacant = terms.jobs.filter(job => {
    left = empty.count(each => each == job)
    left > 0
      and is_in_reach(terms, card, job)
      and passed_over(terms, cards, posts, card, job) < left
  })

  var jobs = copy vacant
  if post_to_take(terms, posts, card) is some(at) { jobs.push(posts[at].job) }
  best = try vacant.first_where(a => jobs.all(b => a == b or is_better_job(terms, card, a, b)))
  empty.find(best)
}

// Returns the steps, and then the vacancies that are left.
fn chain(
  terms: Agreement,
  cards: [Card],
  cut: Map<Text, Int>,
  take empty: List<Job>,
  without: [ClockNumber] = [],
) -> List<Text> {
  willing = cards.filter(card => not without.any(number => number == card.number))
  working = cards.filter(card => not card.is_waiting())
  var posts = List<Post>(), waiting = List<Post>(), steps = List<Text>()
  for card in working {
    juniors = working.count(
      other => other.job == card.job and beats(terms, list_for(card.job), card, other)
    )
    edit group = if juniors < (cut.get(card.job.name) else 0) { waiting } else { posts }
    group.push(Post { card, job: card.job })
  }

  while waiting.find_where(a => not waiting.any(b => beats(terms, none, b.card, a.card)))
      is some(next) {
    lost = waiting.remove(next)
    var outcome = "out"
    if vacancy_to_take(terms, willing, posts, empty, lost.card) is some(at) {
      outcome = "into {empty[at].name}"
      posts.push(Post { card: lost.card, job: empty.remove(at), was_vacant: true })
    } else if post_to_take(terms, posts, lost.card) is some(at) {
      outcome = "{posts[at].card.number} {posts[at].job.name}"
      waiting.push(Post { ..posts[at], lost_in_step: steps.size })
      posts[at].card = lost.card
    }

    steps.push("{lost.card.number} {lost.job.name} {lost.lost_in_step else -1} {outcome}")
  }

  steps + counts(terms, empty)
}

fn counts(terms: Agreement, positions: [Job]) -> List<Text> {
  terms.jobs
    .filter(job => positions.has(job))
    .map(job => "{job.name}={positions.count(each => each == job)}")
}

fn chain_in(plan: Plan) -> List<Text> {
  steps = plan.steps.map(step => {
    outcome = match step.outcome {
      :displaces(junior, job) => "{junior.number} {job.name}"
      :takes_vacancy(job) => "into {job.name}"
      :laid_off => "out"
    }

    "{step.loss.worker.number} {step.loss.job.name} {step.loss.in_step else -1} {outcome}"
  })

  steps + plan.still_vacant.map(vacant => "{vacant.job.name}={vacant.positions}")
}

fn random_plant(edit rng: Rng, all_qualified: Bool = false) -> (Roster, List<Card>) {
  terms = model.random_terms(edit rng)
  end = day("2024-01-01").plus_months(rng.below(12)) else panic("that's a date")
  var careers =
    List.filled_by(rng.below(30), number => model.random_career(edit rng, terms, number, end))
  rng.shuffle(edit careers)  // The order of the rows mustn't break any tie.
  for edit career in careers {
    if not all_qualified or career.card.has_ended { continue }

    for job in terms.jobs {
      career.card.skills.push(job.name)
      career.events.push(Event {
        date: end,
        worker: career.card.number,
        action: :qualify(job.name),
      })
    }
  }

  cards = careers.map(career => career.card).filter(card => not card.has_ended)
  (replay(terms, careers.flat_map(career => career.events), end), cards)
}

fn numbers(workers: [Worker]) -> List<Int> { workers.map(worker => Int(worker.number)) }

test "lists and orders of recall agree with the model" (seed: u64) {
  var rng = random.new(seed)
  (roster, cards) = random_plant(edit rng)
  terms = roster.terms
  expect numbers(seniority_list(roster, :plant)) == in_order(terms, none, cards)

  for job in terms.jobs {
    members = cards.filter(card => card.department_days.has(job.department))
    expect numbers(seniority_list(roster, Ranking.of_department(terms, job.department)))
      == in_order(terms, job.department, members)

    waiting = cards.filter(card => card.is_waiting() and card.skills.has(job.name))
    expect numbers(recall.order(roster, job, 10)) == in_order(terms, list_for(job), waiting)
    expect numbers(recall.order(roster, job)) == order_of_recall(terms, job, cards)
  }
}

test "a cut agrees with the model, and leaves everyone in one job or laid off" (seed: u64) {
  var rng = random.new(seed)
  (roster, cards) = random_plant(edit rng)
  working = cards.filter(card => not card.is_waiting())
  var cut = Map<Text, Int>()
  for job in roster.terms.jobs {
    cut[job.name] = rng.below(working.count(card => card.job == job) + 1)
  }

  plan = cuts.plan(roster, cut.map((job, positions) => Cut { job, positions }))
  expect chain_in(plan) == chain(roster.terms, cards, cut, [])

  laid_off = plan.steps.filter(step => step.outcome is :laid_off).map(step => step.loss.worker)
  expect laid_off.size == cut.values().sum()
  expect numbers(plan.crews.flat_map(crew => crew.workers) + laid_off).sorted()
    == working.map(card => card.number).sorted()
}

test "a cut with vacancies agrees with the model" (seed: u64, all_qualified: Bool) {
  var rng = random.new(seed)
  (roster, cards) = random_plant(edit rng, all_qualified)
  for _ in 0..10 {
    var cut = Map<Text, Int>(), empty = List<Job>()
    for job in roster.terms.jobs {
      if rng.below(2) == 0 {
        cut[job.name] =
          rng.below(cards.count(card => card.job == job and not card.is_waiting()) + 1)
      } else {
        empty.grow_by(rng.below(8), job)
      }
    }

    rng.shuffle(edit empty)
    vacancies = empty.map(job => cuts.Vacancy { job: job.name })
    proposed = cut.map((job, positions) => Cut { job, positions })
    plan = cuts.plan(roster, proposed, vacancies)
    expect chain_in(plan) == chain(roster.terms, cards, cut, empty)

    var without = List<ClockNumber>()
    for worker in roster.workers {
      if rng.below(3) == 0 { without.push(worker.number) }
    }

    expect chain_in(cuts.plan(roster, proposed, vacancies, without))
      == chain(roster.terms, cards, cut, empty, without)
  }
}

test "a temporary recall ends just if its job is cut or a senior could do the work" (seed: u64) {
  var rng = random.new(seed)
  (roster, cards) = random_plant(edit rng)
  for shut in roster.terms.jobs {
    plan = cuts.plan(roster, [Cut { job: shut.name }])
    laid_off = cards.filter(card => {
      plan.steps.any(step => step.outcome is :laid_off and step.loss.worker.number == card.number)
    })

    released = cards.filter(card => roster.terms.jobs.any(job => {
      card.temporary_job == job.name
        and (job == shut or laid_off.any(other => {
          other.skills.has(job.name) and beats(roster.terms, list_for(job), other, card)
        }))
    }))

    expect numbers(plan.released) == released.map(card => card.number).sorted()
  }
}

data Opening { job: Job, left_in_step: Int? = none }

fn goes_to_own_worker(terms: Agreement, job: Job, cards: [Card]) -> Bool {
  first = order_of_recall(terms, job, cards).first()
  cards.any(card => card.number == first and (card.home_job() else card.job) == job)
}

// Returns the steps, and then the job of each opening that nobody could take.
fn recalls(terms: Agreement, cards: [Card], jobs: [Job], without: [ClockNumber]) -> List<Text> {
  var waiting = jobs.map(job => Opening { job }), steps = List<Text>(), unfilled = List<Job>()
  var unplaced = cards.filter(card => not without.any(number => number == card.number))
  while waiting.find_min_by(
    each => (
      -each.job.rate.units,
      not goes_to_own_worker(terms, each.job, unplaced),
      terms.jobs.find(each.job) else 0,
    )
  ) is some(next) {
    opening = waiting.remove(next)
    if order_of_recall(terms, opening.job, unplaced).first() is some(number) {
      card = cards.filter(each => each.number == number)[0]
      unplaced.retain(each => each.number != number)
      if not card.is_waiting() {
        waiting.push(Opening { job: card.job, left_in_step: steps.size })
      }

      steps.push("{number} {opening.job.name} {opening.left_in_step else -1}")
    } else {
      unfilled.push(opening.job)
    }
  }

  steps + counts(terms, unfilled)
}

test "filling openings agrees with the model" (seed: u64) {
  var rng = random.new(seed)
  (roster, cards) = random_plant(edit rng)
  terms = roster.terms
  for _ in 0..5 {
    var requests = List<Request>(), jobs = List<Job>(), without = List<ClockNumber>()
    for _ in 0..rng.below(6) {
      job = terms.jobs[rng.below(terms.jobs.size)]
      positions = rng.below(4)
      requests.push(Request { job: job.name, positions })
      jobs.grow_by(positions, job)
    }

    for worker in roster.workers {
      if rng.below(8) == 0 { without.push(worker.number) }
    }

    plan = openings.plan(roster, requests, without)
    steps = plan.steps.map(step => "{step.worker.number} {step.job.name} {step.vacated_in else -1}")
    expect steps + plan.still_open.map(open => "{open.job.name}={open.positions}")
      == recalls(terms, cards, jobs, without)
  }
}
