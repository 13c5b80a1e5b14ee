// Who the agreement says is senior, in terms of days, dates and lots. The code compares keys made
// from those, and is proved to agree.
import ./agreement { Agreement, Job, TieBreaker }
import ./ranking { Ranking }
import ./worker { Person, Worker }

// A worker, and what the history said of them when they were hired.
pub spec data Hire { worker: Worker, person: Person }

// The worker's key has their own value for each of the agreement's tie breakers, in its order.
pub spec fn has_tie_values(terms: Agreement, worker: Worker, person: Person) -> Bool {
  worker.tie_key.size == terms.ties.by.size and every at, rule in terms.ties.by {
    match rule {
      :hire_date => worker.hired.day_number() == worker.tie_key[at]
      :birth_date => person.born is some(born) and born.day_number() == worker.tie_key[at]
      :lot => person.lot is some(lot) and lot == worker.tie_key[at]
    }
  }
}

// The first tie breaker that tells two workers apart decides, or else the clock number does.
pub spec fn wins_tie(rules: [TieBreaker], a: Hire, b: Hire) -> Bool {
  rule = rules.first() else return a.worker.number < b.worker.number
  wins_by(rule, a, b) or (not wins_by(rule, b, a) and wins_tie(rules[1..], a, b))
}

spec fn wins_by(rule: TieBreaker, a: Hire, b: Hire) -> Bool {
  match rule {
    :hire_date => a.worker.hired < b.worker.hired
    :birth_date => a.person.born is some(own) and b.person.born is some(theirs) and own < theirs
    :lot => a.person.lot is some(own) and b.person.lot is some(theirs) and own < theirs
  }
}

pub spec fn is_senior_in_plant(terms: Agreement, a: Hire, b: Hire) -> Bool {
  if a.worker.plant.days != b.worker.plant.days { return a.worker.plant.days > b.worker.plant.days }

  wins_tie(terms.ties.by, a, b)
}

pub spec fn is_senior_in(terms: Agreement, department: Str, a: Hire, b: Hire) -> Bool {
  match (a.worker.departments.get(department), b.worker.departments.get(department)) {
    (none, none) => is_senior_in_plant(terms, a, b)
    (some(_), none) => true
    (none, some(_)) => false
    (some(own), some(theirs)) if own.days != theirs.days => own.days > theirs.days
    _ if terms.ties.plant_seniority_first => is_senior_in_plant(terms, a, b)
    else => wins_tie(terms.ties.by, a, b)
  }
}

// `replay` gives every worker the tie values that this requires.
pub proof fn every_list_follows_the_agreement(terms: Agreement, job: Job, a: Hire, b: Hire) {
  require has_tie_values(terms, a.worker, a.person), has_tie_values(terms, b.worker, b.person)

  spec in_plant = is_senior_in_plant(terms, a, b)
  spec in_department = is_senior_in(terms, job.department, a, b)

  claim Ranking.plant.is_senior(a.worker, b.worker) == in_plant
  claim Ranking.of_department(terms, job.department).is_senior(a.worker, b.worker) == in_department
  claim Ranking.of_job(terms, job).is_senior(a.worker, b.worker)
    == if job.seniority is :plant { in_plant } else { in_department }

  keys_compare_as_tie_breakers(terms, a, b, 0)
}

proof fn keys_compare_as_tie_breakers(terms: Agreement, a: Hire, b: Hire, from: Int) {
  require has_tie_values(terms, a.worker, a.person), has_tie_values(terms, b.worker, b.person)
  require 0 <= from <= terms.ties.by.size
  decreases terms.ties.by.size - from

  spec own = a.worker.tie_key[from..]
  spec theirs = b.worker.tie_key[from..]

  claim wins_tie(terms.ties.by[from..], a, b)
    == (own < theirs or (own == theirs and a.worker.number < b.worker.number))

  if from < terms.ties.by.size { keys_compare_as_tie_breakers(terms, a, b, from + 1) }
}
