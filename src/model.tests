// A slow model of README.md's rules for seniority. It lives through each day in turn, keeps no
// deadlines, and calls none of the library's functions.
import random { Rng }
import time { Date }
import ./agreement { Agreement, Job, Rate, Reach, TieBreaker }
import ./fixtures { day, example_terms }
import ./roster { Action, Event }
import ./worker { Person }

pub data Card {
  number: Int,
  person: Person,
  hired: Date,
  job: Job,
  skills: List<Text>,
  department_days: Map<Text, Int>,
  plant_days: Int = 0,
  left_department_on: Map<Text, Date> = Map(),
  laid_off_on: Date? = none,  // From a regular job.
  days_worked_since: Int = 0,
  temporary_job: Text? = none,
  temporary_days_left: Int = 0,
  ran_out_today: Text? = none,  // A temporary job whose end a layoff may still record.
  refusals: Int = 0,
  home: (Job, Date)? = none,  // The job that they may return to, and the day that they left it.
  has_ended: Bool = false,
}

pub fn Card.is_waiting(self) -> Bool { @laid_off_on is not none }

fn months_are_over(months: Int?, start: Date, today: Date) -> Bool {
  limit = months else return false
  is_complete = today.day >= start.day or today.day == time.days_in_month(today.year, today.month)
  begun = (today.year - start.year) * 12 + today.month - start.month
  begun > limit or (begun == limit and is_complete)
}

// A layoff's periods go by a calendar that stands still on each day of temporary work.
fn Card.layoff_has_lasted(self, months: Int?, today: Date) -> Bool {
  start = @laid_off_on else return false
  months_are_over(months, start, today.plus_days(-@days_worked_since) else panic("that's a date"))
}

fn Card.expire(edit self, terms: Agreement, today: Date) {
  if @layoff_has_lasted(terms.layoff.recall_months, today) { @has_ended = true }
  if @home is some((_, start)) and months_are_over(terms.layoff.recall_months, start, today) {
    @home = none
  }

  for name, start in @left_department_on {
    if name != @job.department and months_are_over(terms.transfer.kept_months, start, today) {
      _ = @department_days.swap_remove(name)
    }
  }
}

fn Card.earn(edit self, terms: Agreement, today: Date) {
  is_temporary = @temporary_job is not none
  if is_temporary or not @layoff_has_lasted(terms.layoff.plant_grows_months, today) {
    @plant_days += 1
  }

  if is_temporary or not @layoff_has_lasted(terms.layoff.department_grows_months, today) {
    @department_days[@job.department] += 1
  }

  @ran_out_today = none
  if is_temporary {
    @days_worked_since += 1
    @temporary_days_left -= 1
    if @temporary_days_left == 0 { @ran_out_today = @temporary_job.take() }
  }
}

fn job_named(terms: Agreement, name: Str) -> Job { terms.jobs.filter(job => job.name == name)[0] }

fn Card.move_to(edit self, job: Job, today: Date) {
  @left_department_on[@job.department] = today
  if not @department_days.has(job.department) { @department_days[job.department] = 0 }
  @job = job
  @laid_off_on = none
  @temporary_job = none
  @refusals = 0
}

pub fn Card.home_job(self) -> Job? { @home.map(home => home.0) }

fn Card.bump_to(edit self, job: Job, today: Date) {
  if @home_job() is some(home) {
    if job == home or job.rate > home.rate { @home = none }
  } else if job.rate <= @job.rate {
    @home = (@job, today)
  }

  @move_to(job, today)
}

fn Card.recall_to(edit self, job: Job, today: Date) {
  if @home_job() is some(home) {
    if job.rate >= home.rate { @home = none }
  } else if job.rate < @job.rate {
    @home = (@job, today)
  }

  @move_to(job, today)
}

fn Card.may_decline(self, terms: Agreement, job: Job, days: Int?) -> Bool {
  rules = terms.refusals
  is_short = days is some(length) and length <= (rules.temporary_up_to_days else length)
  (is_short and rules.may_decline_temporary)
    or (job.rate < (@home_job() else @job).rate and rules.may_decline_lower_paid)
    or not @skills.has(job.name)
}

// The job that they're at work in, if any.
fn Card.job_today(self) -> Text? {
  if @is_waiting() { @temporary_job } else { @job.name }
}

pub fn Card.job_that_a_layoff_ends(self) -> Text? { @job_today() else @ran_out_today }

pub fn Card.may_be_offered(self, job: Str, days: Int?) -> Bool {
  @is_waiting() or (@home_job() is some(home) and home.name == job and days is none)
}

fn Card.allows(self, action: Action) -> Bool {
  if @has_ended { return action is :hire(_, _) | :leave }
  match action {
    :hire(_, _) => false
    :qualify(_) | :leave => true
    :disqualify(job) => @skills.has(job) and @job_today() != job
    :transfer(job) => @skills.has(job) and not @is_waiting()
    :bump(job) => @skills.has(job) and not @is_waiting() and job != @job.name
    :layoff(_) => @job_that_a_layoff_ends() is not none
    :accept(job, days) => @skills.has(job) and @may_be_offered(job, days)
    :decline(job, days) => @may_be_offered(job, days)
  }
}

fn Card.new(number: Int, person: Person, job: Job, hired: Date) -> Card {
  department_days: Map<Text, Int> = Map.of_pairs([(job.department, 0)])
  Card { number, person, hired, job, skills: [job.name], department_days }
}

fn Card.record(edit self, terms: Agreement, action: Action, today: Date) {
  match action {
    :hire(job, person) => self = Card(@number, person, job_named(terms, job), today)
    :qualify(job) => @skills.push(job)
    :disqualify(job) => @skills.retain(skill => skill != job)
    :transfer(job) => {
      @home = none
      @move_to(job_named(terms, job), today)
    }
    :bump(job) => @bump_to(job_named(terms, job), today)
    :layoff(_) => {
      if not @is_waiting() {
        @laid_off_on = today
        @days_worked_since = 0
      }

      @temporary_job = none
    }
    :accept(job, days) => {
      @ran_out_today = none
      if days is some(length) {
        @temporary_job = job
        @temporary_days_left = length
      } else {
        @recall_to(job_named(terms, job), today)
      }
    }
    :decline(job, _) if not @is_waiting() => if @skills.has(job) { @home = none }
    :decline(job, days) => {
      if not @may_decline(terms, job_named(terms, job), days) { @refusals += 1 }
      @has_ended = @refusals > terms.refusals.others_allowed
    }
    :leave => @has_ended = true
  }

  @expire(terms, today)
}

fn pick<T: Copy>(edit rng: Rng, choices: [T]) -> T { choices[rng.below(choices.size)] }
fn toss(edit rng: Rng) -> Bool { rng.below(2) == 0 }

fn some_months(edit rng: Rng) -> Int? {
  if rng.below(4) == 0 { none } else { rng.below(8) }
}

// The length of an offer, or the agreement's limit on it. They often meet, or miss by a day.
pub fn some_days(edit rng: Rng) -> Int? {
  if toss(edit rng) { pick(edit rng, [1, 7, 30, 365]) + rng.below(2) } else { none }
}

pub fn random_terms(edit rng: Rng) -> Agreement {
  var terms = example_terms()
  for edit job in terms.jobs {
    job.rate = pick<Rate>(edit rng, [20, 25, 25.005])
    job.seniority = if toss(edit rng) { :plant } else { :department }
  }

  terms.ties.by = List.filled_by(rng.below(4), _ => pick(edit rng, TieBreaker.all))
  terms.ties.plant_seniority_first = toss(edit rng)
  terms.transfer.kept_months = some_months(edit rng)
  terms.layoff.plant_grows_months = rng.below(4)
  terms.layoff.department_grows_months = rng.below(4)
  terms.layoff.recall_months = some_months(edit rng)
  terms.displacement.reach = pick(edit rng, Reach.all)
  terms.displacement.upward = toss(edit rng)
  terms.refusals.may_decline_temporary = toss(edit rng)
  terms.refusals.temporary_up_to_days = some_days(edit rng)
  terms.refusals.may_decline_lower_paid = toss(edit rng)
  terms.refusals.others_allowed = rng.below(3)
  terms
}

pub const names: List<Text> = ["Al Baker", "Al baker", "Al", "Bo Miller"]

fn random_person(edit rng: Rng) -> Person {
  born = day(if toss(edit rng) { "1965-01-01" } else { "1990-01-01" })
  Person { name: pick(edit rng, names), born, lot: rng.below(3) }
}

fn random_action(edit rng: Rng, terms: Agreement) -> Action {
  job = pick(edit rng, terms.jobs).name
  days = some_days(edit rng)
  match rng.below(48) {
    0 => :leave
    1..=5 => :hire(job, random_person(edit rng))
    6..=7 => :disqualify(job)
    8..=16 => :qualify(job)
    17..=21 => :transfer(job)
    22..=24 => :layoff(none)
    25..=33 => :accept(job, days)
    34..=39 => :decline(job, days)
    else => :bump(job)
  }
}

// `impossible` has events that the model refused, each with the number of events before it.
pub data Career {
  card: Card,
  events: List<Event>,
  cards_before: List<Card> = [],  // One for each event after the first hire.
  impossible: List<(Size, Event)> = [],
}

// Things happen only around the turn of a month, so that they often tie or fall on a deadline.
pub fn random_career(edit rng: Rng, terms: Agreement, number: Int, end: Date) -> Career {
  var today = day(if toss(edit rng) { "2023-12-31" } else { "2024-01-01" })
  person = random_person(edit rng)
  job = pick(edit rng, terms.jobs)
  var career = Career {
    card: Card(number, person, job, today),
    events: [Event { date: today, worker: number, action: :hire(job.name, person) }],
  }

  while today < end {
    career.card.earn(terms, today)
    today = today.plus_days(1) else panic("the end is a date")
    career.card.expire(terms, today)
    while (today.day == 1 or today.day >= 30) and rng.below(5) < 2 {
      event = Event { date: today, worker: number, action: random_action(edit rng, terms) }
      if career.card.allows(event.action) {
        career.cards_before.push(career.card)
        career.card.record(terms, event.action, today)
        career.events.push(event)
      } else {
        career.impossible.push((career.events.size, event))
      }
    }
  }

  career
}
