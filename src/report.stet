// Lays out the library's answers as text for a notice board.
pub module

import unicode { Align }
import ./agreement { Job }
import ./cuts { Plan, Step }
import ./openings
import ./positions { Unfilled }
import ./ranking { Ranking, seniority_list }
import ./recall
import ./roster { Roster }
import ./seniority { Deadline, has_passed }
import ./worker { EndReason, Offer, RefusalEffect, Worker }

// The plant's list, each department's, and those whose seniority has ended.
pub fn lists(roster: Roster) -> Text {
  var sections: List<Text> = [list_section(roster, :plant)]
  for name in roster.terms.departments() {
    sections.push(list_section(roster, Ranking.of_department(roster.terms, name)))
  }

  sections.push(ended_section(roster))
  sections.join("\n")
}

fn list_section(roster: Roster, ranking: Ranking) -> Text {
  var rows = List<List<Text>>()
  for at, worker in seniority_list(roster, ranking) {
    note = list_notes(worker, ranking)
    rows.push(["{at + 1}", label(worker), days(worker, ranking), worker.job.name, note])
  }

  section("By {list_name(ranking)} on {roster.date}", [:place, :worker, :days, :job, :notes], rows)
}

// On any notice, "ends" gives the day on which the worker drops off it.
fn list_notes(worker: Worker, ranking: Ranking) -> Text {
  var parts = status_notes(worker, ranking)

  // A department's seniority ends with the plant's, if that comes first.
  ends = [department_ends_on(worker, ranking), worker.rights_end_on()].filter_map(end => end)
  if ends.min() is some(end) { parts.push("ends {end}") }
  if ranking is :plant and worker.return_right is some(right) {
    parts.push("may return to {right.home.name}{until(right.until)}")
  }

  parts.join(", ")
}

// A worker whose seniority in the job's department lapses is still recalled to it, as an outsider.
fn recall_notes(worker: Worker, ranking: Ranking) -> Text {
  var parts = status_notes(worker, ranking), ends_on = worker.rights_end_on()
  if worker.status is :working {
    parts.insert(0, "working as {worker.job.name}")
    ends_on = worker.return_right?.until
  }

  if ends_on is some(end) { parts.push("ends {end}") }
  if department_ends_on(worker, ranking) is some(lapse) and not has_passed(ends_on, lapse) {
    parts.push("{list_name(ranking)} lapses {lapse}")
  }

  parts.join(", ")
}

fn department_ends_on(worker: Worker, ranking: Ranking) -> Deadline {
  if ranking is :plant { none } else { ranking.seniority_of(worker)?.ends_on }
}

fn status_notes(worker: Worker, ranking: Ranking) -> List<Text> {
  var parts = List<Text>()
  if worker.status is :on_temporary_recall(work) {
    parts.push("on temporary recall as {work.job.name}{until(work.until)}")
  }

  if worker.status is :laid_off(_) { parts.push("laid off") }
  if is_frozen(worker, ranking) { parts.push("frozen") }
  parts
}

fn until(end: Deadline) -> Text {
  if end is some(day) { " until {day}" } else { "" }
}

// Temporary work counts everywhere but in a former department.
fn is_frozen(worker: Worker, ranking: Ranking) -> Bool {
  is_former = ranking is :department(name, _) and name != worker.job.department
  has_passed(ranking.seniority_of(worker)?.freezes_on, worker.as_of)
    and (is_former or worker.status is not :on_temporary_recall(_))
}

fn ended_section(roster: Roster) -> Text {
  var rows = List<List<Text>>()
  for worker in roster.workers {
    :ended(date, reason) = worker.status else continue
    rows.push([label(worker), "{describe_end(reason)} on {date}"])
  }

  section("Seniority ended", [:worker, :notes], rows)
}

table describe_end(reason: EndReason) -> Str {
  :left                 => "left"
  :recall_rights_lapsed => "recall rights lapsed"
  :declined_recall      => "declined recall"
}

// The order in which to make an offer, and what declining it would cost each worker.
pub fn recall_order(roster: Roster, offer: Offer) -> Text {
  ranking = Ranking.of_job(roster.terms, offer.job)
  var rows = List<List<Text>>()
  for at, worker in recall.order(roster, offer.job, offer.days) {
    effect = describe_refusal(worker.effect_of_declining(roster.terms, offer))
    note = recall_notes(worker, ranking)
    rows.push(["{at + 1}", label(worker), days(worker, ranking), effect, note])
  }

  length = if offer.days is some(n) { " for {n.with_noun("day", "days")}" } else { "" }
  title = "Recall to {offer.job.name}{length}, by {list_name(ranking)} on {roster.date}"
  section(title, [:place, :worker, :days, :refusal, :notes], rows)
}

fn describe_refusal(effect: RefusalEffect) -> Text {
  match effect {
    :protected(:temporary) => "keeps rights (temporary)"
    :protected(:lower_paid(end)) => "keeps rights (lower-paid){until(end)}"
    :protected(:not_qualified) => "keeps rights (not qualified)"
    :counted => "uses an allowed refusal"
    :ends_return_right => "loses right to return"
    :ends_seniority => "loses seniority"
  }
}

pub fn displacements(roster: Roster, plan: Plan) -> Text {
  var rows = List<List<Text>>(), laid_off = List<List<Text>>()
  for at, step in plan.steps {
    worker = step.loss.worker
    cause = if step.loss.in_step is some(earlier) { "step {earlier + 1}" } else { "cut" }
    lost = "{step.loss.job.name} ({cause})"
    rows.push(["{at + 1}", label(worker), lost, describe_outcome(roster, step)])
    if step.outcome is :laid_off { laid_off.push([label(worker), worker.job.name]) }
  }

  var sections: List<Text> = [
    section("Displacements on {roster.date}", [:place, :worker, :loses, :outcome], rows),
    section("Laid off", [:worker, :job], laid_off),
  ]
  if not plan.released.is_empty() {
    sections.push(line("Temporary recall ends for {plan.released.map(label).join(", ")}"))
  }

  if not plan.still_vacant.is_empty() {
    sections.push(line("Still vacant: {counts(plan.still_vacant)}"))
  }

  sections.join("\n")
}

fn counts(unfilled: [Unfilled]) -> Text {
  unfilled.map(each => "{each.job.name}={each.positions}").join(", ")
}

fn describe_outcome(roster: Roster, step: Step) -> Text {
  match step.outcome {
    :displaces(junior, job) => describe_displacement(roster, step.loss.worker, junior, job)
    :takes_vacancy(job) => "takes a vacancy as {job.name}"
    :laid_off => "laid off"
  }
}

fn describe_displacement(roster: Roster, worker: Worker, junior: Worker, job: Job) -> Text {
  ranking = Ranking.of_job(roster.terms, job)
  margin = if ranking.days(worker) == ranking.days(junior) {
    "wins a tie"
  } else {
    "{days(worker, ranking)} to {days(junior, ranking)}"
  }

  "displaces {label(junior)} as {job.name} ({list_name(ranking)}: {margin})"
}

pub fn recalls(roster: Roster, plan: openings.Plan) -> Text {
  var rows = List<List<Text>>()
  for at, step in plan.steps {
    worker = step.worker
    cause = if step.vacated_in is some(earlier) { "step {earlier + 1}" } else { "new" }
    effect = describe_refusal(worker.effect_of_declining(roster.terms, Offer { job: step.job }))
    rows.push(["{at + 1}", "{step.job.name} ({cause})", label(worker), origin(worker), effect])
  }

  var sections: List<Text> = [
    section("Recalls on {roster.date}", [:place, :opening, :worker, :origin, :refusal], rows),
  ]
  if not plan.still_open.is_empty() { sections.push(line("Still open: {counts(plan.still_open)}")) }

  sections.join("\n")
}

fn origin(worker: Worker) -> Text {
  match worker.status {
    :working => worker.job.name
    :laid_off(_) => "laid off"
    :on_temporary_recall(_) => "temporary recall"
    :ended(_, _) => panic("a plan places nobody whose seniority has ended")
  }
}

fn list_name(ranking: Ranking) -> Text {
  match ranking {
    :plant => "plant seniority"
    :department(name, _) => "seniority in {name}"
  }
}

fn label(worker: Worker) -> Text { "{worker.name} ({worker.number})" }

fn days(worker: Worker, ranking: Ranking) -> Text { ranking.days(worker)?.with_commas() else "-" }

table Column | heading: Str  | align: Align {
  place      | "#"           | :right
  worker     | "Worker"      | :left
  days       | "Days"        | :right
  job        | "Job"         | :left
  refusal    | "If declined" | :left
  loses      | "Loses"       | :left
  outcome    | "Outcome"     | :left
  opening    | "Opening"     | :left
  origin     | "From"        | :left
  notes      | "Notes"       | :left
}

fn section(title: Str, columns: [Column], take rows: List<List<Text>>) -> Text {
  if rows.is_empty() { return line("{title}: nobody") }

  rows.insert(0, columns.map(column => copy column.heading))
  line(title) + unicode.format_table(rows, columns.map(column => column.align))
}

// Names come from files, so a line goes through the table's filter for control characters too.
fn line(text: Str) -> Text { unicode.format_table([[text]], []) }
