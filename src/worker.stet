// One worker's record as it stands on a date, and what each event does to it.
pub module

part proofs/worker

import time { Date }
import ./agreement { Agreement, Count, Days, Job, Name, TieBreaker }
import ./ranking_rules { has_tie_values }
import ./seniority { Deadline, Seniority, deadline, has_passed, postponed }
import ./seniority_rules {
  days_worked, gains_just_days_worked, is_bump, is_layoff, is_leaving, is_new_hire, is_protected,
  is_recall, is_refusal, is_same_person, is_time_passing, is_transfer, loses_no_days, may_answer,
  may_be_laid_off, own_job, sets_qualification,
}

pub type ClockNumber = Count

pub data Person { name: Name, born: Date? = none, lot: Count? = none }

pub type EndReason = left | recall_rights_lapsed | declined_recall

// `until` is the day on which the worker is laid off again, unless the work is ended or replaced.
pub data TemporaryWork { job: Job, until: Deadline }

// A right to go back to the regular job that a worker was forced out of.
pub data ReturnRight { home: Job, until: Deadline }

pub type Status =
  | working
  | laid_off(ran_out: TemporaryWork?)   // It has their last work, if that ended by itself.
  | on_temporary_recall(TemporaryWork)  // At work for now, and still waiting for a regular job.
  | ended(on: Date, reason: EndReason)

// An offer of recall. It's temporary if it has a length, and otherwise for a regular job.
pub data Offer { job: Job, days: Days? = none }

// `until` is the day on which an offer stops being lower-paid, since a right to return ends.
pub type Protection = temporary | lower_paid(until: Deadline) | not_qualified
pub type RefusalEffect = protected(Protection) | counted | ends_seniority | ends_return_right

// Why an event can't have happened to a worker.
pub type Conflict =
  | missing_tie_breaker(TieBreaker)
  | not_qualified(job: Text)
  | holds_job(job: Text)
  | not_at_work
  | laid_off_from_other(job: Text, named: Text)
  | not_laid_off
  | seniority_ended(on: Date)

pub Conflict is Shown {
  fn text(self) -> Text {
    match self {
      :missing_tie_breaker(rule) => "has no {rule.name}, which the agreement breaks ties by"
      :not_qualified(job) => "isn't qualified for {job}"
      :holds_job(job) => "is working as {job}"
      :not_at_work => "isn't at work in a regular job"
      :laid_off_from_other(job, named) => "is laid off from {job}, not {named}"
      :not_laid_off => "isn't laid off"
      :seniority_ended(date) => "has had no seniority since {date}"
    }
  }
}

// Each method records an event on the date `as_of`, which `advance_to` moves forward. During a
// temporary recall, the counts' deadlines are those that would hold if the work ended on that date.
pub type Worker {
  pub readonly number: ClockNumber,
  pub readonly name: Name,
  pub readonly hired: Date,
  pub readonly tie_key: List<Int>,  // One value for each of the agreement's tie breakers.
  pub readonly as_of: Date,
  pub readonly status: Status = :working,
  pub readonly job: Job,  // The regular job that they hold, or last held.
  pub readonly qualifications: Set<Text>,
  pub readonly plant: Seniority = Seniority {},  // When this ends, all seniority does.
  pub readonly departments: Map<Text, Seniority>,
  pub readonly refusals: Count = 0,  // Unprotected refusals since they last held a regular job.
  // This is kept out of line, since a large cut spends most of its time moving whole records.
  pub readonly return_right: Frozen<ReturnRight>? = none,
}
  // Nobody works in a job that they aren't qualified for.
  claim if @status is :working { @qualifications.has(@job.name) }
  claim if @status is :on_temporary_recall(work) { @qualifications.has(work.job.name) }
  // Nobody is on temporary recall past its end.
  claim if @status is :on_temporary_recall(work) { not has_passed(work.until, @as_of) }
  claim every method except [qualify, disqualify] {
    identical(@qualifications, old @qualifications)
  }
  // Nothing freezes or ends for a worker in a regular job, in the plant or in their own department.
  claim if @status is :working {
    @plant == @plant.running()
      and @departments.get(@job.department) is some(own)
      and own == own.running()
  }
  claim if @status is not :ended(_, _) { not has_passed(@plant.ends_on, @as_of) }
  // Seniority in a worker's own department lasts as long as their plant seniority does.
  claim if @status is not :ended(_, _) {
    @departments.get(@job.department) is some(own) and own.ends_on is none
  }
  // In any other department it's frozen, and it isn't kept past its end.
  claim every name, count in @departments {
    name == @job.department
      or (has_passed(count.freezes_on, @as_of) and not has_passed(count.ends_on, @as_of))
  }
  claim if @status is :working { @refusals == 0 }
  // A right to return doesn't outlast its period or seniority, and never leads to worse pay.
  claim if @return_right is some(right) {
    @status is not :ended(_, _)
      and not has_passed(right.until, @as_of)
      and @job.rate <= right.home.rate
  }
  // Nothing changes, pauses or renews it.
  claim every method {
    old @return_right is none or @return_right is none or @return_right == old @return_right
  }
  claim every method { loses_no_days(old self, self) }
  claim every method { gains_just_days_worked(old self, self) }
  // What breaks a tie is fixed when a worker is hired.
  claim every method { is_same_person(old self, self) }

// Being hired into a job qualifies a worker for it.
pub fn Worker.hire(
  terms: Agreement,
  number: ClockNumber,
  person: Person,
  job: Job,
  date: Date,
) -> Worker fails Conflict {
  claim fails
    == ((terms.ties.by.has(:birth_date) and person.born is none)
      or (terms.ties.by.has(:lot) and person.lot is none))
  claim if succeeds {
    is_new_hire(result, job, date) and has_tie_values(terms, result, person)
  }

  Worker {
    number,
    name: person.name,
    hired: date,
    tie_key: terms.ties.by.map(rule => tie_value(rule, person, date)),
    as_of: date,
    job,
    qualifications: Set.of([job.name]),
    departments: Map.of_pairs([(job.department, Seniority {})]),
  }
}

fn tie_value(rule: TieBreaker, person: Person, hired: Date) -> Int {
  value: Int? = match rule {
    :hire_date => hired.day_number()
    :birth_date => person.born?.day_number()
    :lot => person.lot
  }

  value else fail Conflict.missing_tie_breaker(rule)
}

pub fn Worker.has_seniority(self) -> Bool { @status is not :ended(_, _) }

pub fn Worker.awaits_recall(self) -> Bool { @status is :laid_off(_) | :on_temporary_recall(_) }

pub fn Worker.is_regular_in(self, job: Job) -> Bool {
  @status is :working and @job.name == job.name
}

pub fn Worker.is_temporary_in(self, job: Job) -> Bool {
  @status is :on_temporary_recall(work) and work.job.name == job.name
}

// Their own job is their home job while they may return, and otherwise their last regular job.
fn Worker.own_job(self) -> read Job {
  if @return_right is some(right) { right.home } else { @job }
}

pub fn Worker.is_own_job(self, job: Job) -> Bool { @own_job().name == job.name }

fn Worker.is_lower_paid(self, job: Job) -> Bool { job.rate < @own_job().rate }

pub fn Worker.is_qualified_for(self, job: Job) -> Bool { @qualifications.has(job.name) }

// Whether they have a right to be offered this work, in their turn.
pub fn Worker.has_right_to(self, offer: Offer) -> Bool {
  claim result == (may_answer(self, offer) and @qualifications.has(offer.job.name))

  @may_answer(offer) and @is_qualified_for(offer.job)
}

// Those who await recall may answer any offer, and those in a regular job only an offer to return.
fn Worker.may_answer(self, offer: Offer) -> Bool { @awaits_recall() or @is_offer_to_return(offer) }

fn Worker.is_offer_to_return(self, offer: Offer) -> Bool {
  @status is :working and offer.days is none and @return_right?.home.name == offer.job.name
}

// The day on which all seniority ends, if nothing more is recorded.
pub fn Worker.rights_end_on(self) -> Deadline {
  :on_temporary_recall(work) = @status else return @plant.ends_on
  postponed(@plant.ends_on, time.days_between(@as_of, try work.until))
}

// Lets time pass, so that seniority grows, freezes and ends.
pub fn Worker.advance_to(edit self, date: Date) {
  require @as_of <= date

  claim is_time_passing(old self, date, self)

  // Time alone ends a worker's rights, and their temporary work, on just the day that they're told.
  claim @has_seniority()
    == ((old self).has_seniority() and not has_passed((old self).rights_end_on(), date))
  claim if @has_seniority() { @rights_end_on() == (old self).rights_end_on() }
  claim if old @status is :on_temporary_recall(work) {
    (@status == old @status) == not has_passed(work.until, date)
  }

  if @status is :on_temporary_recall(work) { @work_up_to(work, date) }
  spec after_work = self
  @wait_until(date)
  proof time_passes_in_steps(old self, after_work, self)
  proof told_days_come_true(old self, self)
}

// Stops short of the date if the work runs out first.
fn Worker.work_up_to(edit self, work: TemporaryWork, date: Date) {
  proved require @status == :on_temporary_recall(work) and @as_of <= date

  claim @as_of == min(date, work.until else date) and is_time_passing(old self, @as_of, self)

  stop = min(date, work.until else date)
  days = time.days_between(@as_of, stop)
  @plant.add_temporary_work(days)
  @departments[@job.department].add_temporary_work(days)
  drop_ended(edit @departments, stop)
  @return_right = unexpired(@return_right, stop)
  @as_of = stop
  if stop == work.until { @status = :laid_off(work) }
}

// Passes days that have no temporary work in them.
fn Worker.wait_until(edit self, date: Date) {
  proved require @as_of == date or (@as_of < date and @status is not :on_temporary_recall(_))

  claim is_time_passing(old self, date, self)

  prove days_worked(self, date) == 0
  if @has_seniority() and @plant.ends_on is some(end) and end <= date {
    @end(end, :recall_rights_lapsed)
  }

  if @has_seniority() { @plant.grow(@as_of, date) }
  for _, edit count in @departments { count.grow(@as_of, date) }

  drop_ended(edit @departments, date)
  @return_right = unexpired(@return_right, date)
  @as_of = date
}

pub fn Worker.qualify(edit self, job: Job) fails Conflict {
  claim succeeds == (old @status is not :ended(_, _))
  claim if succeeds {
    sets_qualification(old self, job, true, self)
  } else {
    identical(self, old self)
  }

  @check_has_seniority()
  @qualifications.add(job.name)
}

pub fn Worker.disqualify(edit self, job: Job) fails Conflict {
  claim succeeds
    == ((old @qualifications).has(job.name) and match old @status {
      :working => old @job.name != job.name
      :on_temporary_recall(work) => work.job.name != job.name
      :laid_off(_) => true
      :ended(_, _) => false
    })

  claim if succeeds {
    sets_qualification(old self, job, false, self)
  } else {
    identical(self, old self)
  }

  @check_has_seniority()
  @check_qualified_for(job)
  if @is_regular_in(job) or @is_temporary_in(job) { fail Conflict.holds_job(job.name) }

  _ = @qualifications.swap_remove(job.name)
}

pub fn Worker.transfer(edit self, terms: Agreement, job: Job) fails Conflict {
  claim succeeds == (old @status is :working and (old @qualifications).has(job.name))
  claim if succeeds { is_transfer(terms, old self, job, self) } else { identical(self, old self) }
  claim @plant == old @plant

  @check_may_move_to(job)
  @take_regular_job(terms, job, none)
}

// A move that a cut forced.
pub fn Worker.bump(edit self, terms: Agreement, job: Job) fails Conflict {
  claim succeeds
    == (old @status is :working
      and (old @qualifications).has(job.name)
      and job.name != old @job.name)
  claim if succeeds { is_bump(terms, old self, job, self) } else { identical(self, old self) }
  claim @plant == old @plant

  @check_may_move_to(job)
  if @is_regular_in(job) { fail Conflict.holds_job(job.name) }

  right = @return_right else @right_from_leaving(terms)
  is_still_displaced = job.name != right.home.name and job.rate <= right.home.rate
  @take_regular_job(terms, job, if is_still_displaced { right } else { none })
}

// Also ends a temporary recall early, or records that one ran out today, which changes nothing.
// If a job is named, it has to be the one that ends.
pub fn Worker.lay_off(edit self, terms: Agreement, from: Str? = none) fails Conflict {
  claim succeeds == may_be_laid_off(old self, from)
  claim if succeeds { is_layoff(terms, old self, self) } else { identical(self, old self) }

  job = match @status {
    :working => @job
    :on_temporary_recall(work) => work.job
    :laid_off(some(work)) if work.until == @as_of => work.job
    :laid_off(_) => fail Conflict.not_at_work
    :ended(date, _) => fail Conflict.seniority_ended(date)
  }

  if from is some(named) and named != job.name {
    fail Conflict.laid_off_from_other(job.name, named)
  }

  if @status is :on_temporary_recall(_) { @status = :laid_off(none) }
  if @status is :working { @start_layoff(terms) }
}

fn Worker.start_layoff(edit self, terms: Agreement) {
  proved require @status is :working

  lapses_on = deadline(@as_of, terms.layoff.recall_months)
  if has_passed(lapses_on, @as_of) {
    @end(@as_of, :recall_rights_lapsed)
    return
  }

  @status = :laid_off(none)
  @plant.freezes_on = deadline(@as_of, terms.layoff.plant_grows_months)
  @plant.ends_on = lapses_on
  @departments[@job.department].freezes_on = deadline(@as_of, terms.layoff.department_grows_months)
}

// During a temporary recall, this replaces it.
pub fn Worker.accept(edit self, terms: Agreement, offer: Offer) fails Conflict {
  claim succeeds == (may_answer(old self, offer) and (old @qualifications).has(offer.job.name))
  claim if succeeds { is_recall(terms, old self, offer, self) } else { identical(self, old self) }

  @check_may_answer(offer)
  @check_qualified_for(offer.job)

  if offer.days is some(days) {
    @status = :on_temporary_recall(TemporaryWork { job: offer.job, until: @as_of.plus_days(days) })
  } else {
    right = @return_right else @right_from_leaving(terms)
    @take_regular_job(terms, offer.job, if @is_lower_paid(offer.job) { right } else { none })
  }
}

// Says what declining an offer would do, so that a worker can be told before they answer.
pub fn Worker.effect_of_declining(self, terms: Agreement, offer: Offer) -> RefusalEffect {
  spec is_free =
    is_protected(terms, own_job(self), offer) or not @qualifications.has(offer.job.name)
  spec is_working = @status is :working

  claim match result {
    :protected(_) => is_free
    :ends_return_right => not is_free and is_working
    :counted => not is_free and not is_working and @refusals < terms.refusals.others_allowed
    :ends_seniority => not is_free and not is_working and @refusals >= terms.refusals.others_allowed
  }

  if not @is_qualified_for(offer.job) {
    :protected(:not_qualified)
  } else if offer.days is some(days) and terms.refusals.protects_temporary(days) {
    :protected(:temporary)
  } else if terms.refusals.may_decline_lower_paid and @is_lower_paid(offer.job) {
    :protected(:lower_paid(if offer.job.rate < @job.rate { none } else { @return_right?.until }))
  } else if @status is :working {
    :ends_return_right
  } else if @refusals < terms.refusals.others_allowed {
    :counted
  } else {
    :ends_seniority
  }
}

// If nothing more is recorded, a refusal that's said to be protected stays so while the worker has
// rights. If it was given a date, it stops on just that day.
pub proof fn protection_lasts_as_told(
  terms: Agreement,
  offer: Offer,
  before: Worker,
  after: Worker,
) {
  require is_time_passing(before, after.as_of, after), after.has_seniority()

  spec told = before.effect_of_declining(terms, offer)
  spec later = after.effect_of_declining(terms, offer)

  claim match told {
    :protected(:lower_paid(until)) if has_passed(until, after.as_of) => later is not :protected(_)
    :protected(_) => later == told
    else => true
  }
}

pub fn Worker.decline(edit self, terms: Agreement, offer: Offer) fails Conflict {
  // A refusal that the agreement protects leaves no mark at all, so it can't cost anything later.
  claim if terms.refusals.may_decline_temporary and offer.days is some(days) {
    if days <= (terms.refusals.temporary_up_to_days else days) { identical(self, old self) }
  }

  claim if terms.refusals.may_decline_lower_paid and offer.job.rate < old @job.rate {
    identical(self, old self)
  }

  claim if terms.refusals.may_decline_lower_paid and old @return_right is some(right) {
    if offer.job.rate < right.home.rate { identical(self, old self) }
  }

  // Nobody loses anything for turning down a job that they couldn't have taken.
  claim if not (old @qualifications).has(offer.job.name) { identical(self, old self) }

  // Declining to return never costs a worker their job or any seniority.
  claim if old @status is :working {
    identical(self, Worker { ..old self, return_right: @return_right })
  }

  claim succeeds == may_answer(old self, offer)
  claim if succeeds { is_refusal(terms, old self, offer, self) } else { identical(self, old self) }

  @check_may_answer(offer)
  match @effect_of_declining(terms, offer) {
    :protected(_) => {}
    :ends_return_right => @return_right = none
    :counted => @refusals += 1
    :ends_seniority => @end(@as_of, :declined_recall)
  }
}

// Records a resignation, retirement or discharge. Seniority that has already ended keeps its date
// and reason, since payroll often closes a file some time after recall rights lapse.
pub fn Worker.leave(edit self) {
  claim is_leaving(old self, self)

  if @has_seniority() { @end(@as_of, :left) }
}

// The right that starts today, if they're forced to give up their regular job.
fn Worker.right_from_leaving(self, terms: Agreement) -> Frozen<ReturnRight> {
  Frozen.of(ReturnRight { home: @job, until: deadline(@as_of, terms.layoff.recall_months) })
}

fn unexpired(take right: Frozen<ReturnRight>?, date: Date) -> Frozen<ReturnRight>? {
  if has_passed(right?.until, date) { none } else { right }
}

// `right` is the right to return that they have afterward.
fn Worker.take_regular_job(
  edit self,
  terms: Agreement,
  job: Job,
  take right: Frozen<ReturnRight>?,
) {
  proved require @is_qualified_for(job)
  proved require if right is some(next) {
    job.rate <= next.home.rate and (@return_right is none or @return_right == next)
  }

  if job.department != @job.department {
    edit former = @departments[@job.department]
    former.freezes_on = @as_of
    former.ends_on = deadline(@as_of, terms.transfer.kept_months)
    drop_ended(edit @departments, @as_of)
  }

  @job = job
  @status = :working
  @refusals = 0
  @return_right = unexpired(right, @as_of)
  @plant.resume()
  @departments.get_or_insert(job.department, Seniority {}).resume()
}

// This runs partway through a change, when a Worker's claims don't hold, so it takes the field.
fn drop_ended(edit departments: Map<Text, Seniority>, date: Date) {
  departments.retain((_, count) => not has_passed(count.ends_on, date))
}

fn Worker.end(edit self, date: Date, reason: EndReason) {
  @status = :ended(date, reason)
  @plant = Seniority {}
  @departments.clear()
  @return_right = none
}

fn Worker.check_has_seniority(self) {
  if @status is :ended(date, _) { fail Conflict.seniority_ended(date) }
}

fn Worker.check_may_move_to(self, job: Job) {
  @check_has_seniority()
  if @status is not :working { fail Conflict.not_at_work }
  @check_qualified_for(job)
}

fn Worker.check_may_answer(self, offer: Offer) {
  @check_has_seniority()
  if not @may_answer(offer) { fail Conflict.not_laid_off }
}

fn Worker.check_qualified_for(self, job: Job) {
  if not @is_qualified_for(job) { fail Conflict.not_qualified(job.name) }
}
