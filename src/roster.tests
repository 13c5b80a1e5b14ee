import random
import ./fixtures { day, example_terms }
import ./model

fn on(date: Str, action: Action) -> Event { Event { date: day(date), worker: 7, action } }
fn hire_on(date: Str) -> Event { on(date, :hire("packer", Person { name: "Ana", lot: 1 })) }

fn workers_on(date: Str, events: [Event]) -> List<Worker> {
  replay(example_terms(), events, day(date)).workers
}

test "a roster takes in the events up to its date, in whatever order they're given" {
  events = [on("2021-01-01", :layoff(none)), hire_on("2020-01-01")]
  expect workers_on("2019-12-31", events).is_empty()
  expect workers_on("2020-12-31", events)[0].status is :working
  expect workers_on("2021-01-01", events)[0].status is :laid_off(_)
  expect not workers_on("2023-01-01", events)[0].has_seniority()
  expect workers_on("2023-01-01", []).is_empty()
}

test "a rehired worker starts from nothing" {
  events = [
    hire_on("2020-01-01"),
    on("2020-01-01", :qualify("bun-oven")),
    on("2021-01-01", each(Action.layoff(none), Action.leave)),
    hire_on("2023-01-01"),
  ]
  [worker] = workers_on("2023-01-03", events) else panic("there's one worker")
  expect worker.plant.days == 2
  expect worker.qualifications.keys() == ["packer"]
}

test "a replayed refusal of temporary work is harmless up to the agreement's 30 days" {
  days = each(1..=60)
  events = [hire_on("2020-01-01"), on("2021-01-01", :layoff(none))]
  workers = workers_on("2022-01-01", events + [on("2021-03-01", :decline("packer", days))])
  if days <= 30 {
    expect workers == workers_on("2022-01-01", events)
  } else {
    expect workers[0].status == :ended(day("2021-03-01"), :declined_recall)
  }
}

// The roster's date is before every event, and they're checked all the same.
fn problem_with(events: [Event]) -> Problem? {
  _ = workers_on("2000-01-01", events) catch e { return e.problem }
  none
}

test "a history that can't have happened is refused" {
  hired = hire_on("2020-01-01")
  laid_off = on("2021-01-01", :layoff(none))
  expect problem_with([laid_off]) == :not_hired
  expect problem_with([hired, laid_off, hire_on("2022-12-31")]) == :already_hired
  expect problem_with([hired, on("2021-01-01", :qualify("taster"))]) is some(:unknown_job(_))
  expect problem_with([hired, laid_off, on("2022-12-31", :accept("packer", none))]) is none
  expect problem_with([hired, laid_off, on("2023-01-01", :accept("packer", none))])
    == :conflict(:seniority_ended(day("2023-01-01")))
  expect problem_with([hired, laid_off, on("2022-01-01", :accept("bun-oven", 5))])
    == :conflict(:not_qualified("bun-oven"))
}

test "a replay agrees with a model that lives through each day" (seed: u64) {
  var rng = random.new(seed)
  terms = model.random_terms(edit rng)
  end = day("2024-01-01").plus_months(rng.below(30)) else panic("that's a date")
  career = model.random_career(edit rng, terms, 7, end)
  card = career.card

  worker = replay(terms, career.events, end).workers[0]
  expect worker.has_seniority() == not card.has_ended
  if not card.has_ended {
    expect worker.plant.days == card.plant_days
    expect Map.of_pairs(worker.departments.map((name, count) => (name, Int(count.days))))
      == card.department_days
    expect worker.job == card.job
    expect worker.awaits_recall() == card.is_waiting()
    expect terms.jobs.first_where(job => worker.is_temporary_in(job))?.name == card.temporary_job
    expect worker.qualifications == Set.of(card.skills)
    expect worker.refusals == card.refusals
    expect worker.return_right?.home == card.home_job()
  }

  for (before, event) in career.impossible {
    expect replay(terms, career.events[..before] + [event], end) fails InvalidEvent { .. }
  }
}

fn days_after(date: Date, days: Int) -> Date { date.plus_days(days) else panic("that's a date") }

test "temporary work gains just its days of seniority and of recall rights" (seed: u64) {
  var rng = random.new(seed)
  terms = model.random_terms(edit rng)
  idle: List<Event> = [
    on("2020-01-01", :hire("packer", Person { name: "Ana", born: day("1990-01-01"), lot: 1 })),
    on("2024-01-31", :layoff(none)),
  ]

  // She takes a few spells of work while her rights last, and some end early.
  var busy = copy idle, today = day("2024-01-31"), worked = 0
  for _ in 0..3 {
    today = days_after(today, rng.below(60))
    if not replay(terms, busy, today).workers[0].has_seniority() { break }

    offered = 1 + rng.below(40)
    lasted = min(offered, rng.below(60))
    busy.push(Event { date: today, worker: 7, action: :accept("packer", offered) })
    today = days_after(today, lasted)
    busy.push(Event { date: today, worker: 7, action: :layoff(none) })
    worked += lasted
  }

  // From then on, she's where she'd have been that many days earlier, with those days added.
  later = days_after(today, rng.below(200))
  with_work = replay(terms, busy, later).workers[0]
  without = replay(terms, idle, days_after(later, -worked)).workers[0]
  if without.status is :ended(end, reason) {
    expect with_work.status == :ended(days_after(end, worked), reason)
  } else {
    expect with_work.plant.days == without.plant.days + worked
    expect with_work.departments["shipping"].days == without.departments["shipping"].days + worked
  }
}
