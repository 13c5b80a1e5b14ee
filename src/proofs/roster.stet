// What the proofs of a replay need, and its callers don't.
part of roster

spec fn are_records_of(
  terms: Agreement,
  events: [Event],
  records: Map<ClockNumber, Worker>,
) -> Bool {
  events.all(event => records.has(event.worker)) and every number, worker in records {
    worker.number == number and is_record_after(terms, events, worker)
  }
}

spec fn are_explained_by(
  terms: Agreement,
  events: [Event],
  records: Map<ClockNumber, Worker>,
) -> Bool {
  every _, worker in records { is_explained_by(terms, events, worker) }
}

spec fn is_explained_by(terms: Agreement, events: [Event], worker: Worker) -> Bool {
  if worker.status is :on_temporary_recall(work) and not terms.jobs.has(work.job) { return false }
  if worker.return_right is some(right) and not terms.jobs.has(right.home) { return false }

  terms.jobs.has(worker.job)
    and was_hired_in(terms, events, worker)
    and has_lost_only_for_cause(terms, events, worker)
}

proof fn time_needs_no_explaining(
  terms: Agreement,
  events: [Event],
  before: Worker,
  after: Worker,
) {
  require is_explained_by(terms, events, before), is_time_passing(before, after.as_of, after)

  claim is_explained_by(terms, events, after)
}

proof fn later_event_changes_no_cause(
  terms: Agreement,
  events: [Event],
  event: Event,
  worker: Worker,
) {
  require is_explained_by(terms, events, worker)

  claim is_explained_by(terms, events + [event], worker)
}

proof fn event_explains_its_effect(
  terms: Agreement,
  events: [Event],
  event: Event,
  before: Worker,
  after: Worker,
) {
  require is_explained_by(terms, events, before), before.number == event.worker
  require before.as_of == event.date, is_effect_of(terms, event, before, after)

  claim is_explained_by(terms, events + [event], after)

  later_event_changes_no_cause(terms, events, event, before)
}

proof fn event_explains_next_record(
  terms: Agreement,
  events: [Event],
  event: Event,
  before: Worker,
  after: Worker,
) {
  require is_explained_by(terms, events, before), before.number == event.worker
  require is_next_record(terms, before, event, after)

  claim is_explained_by(terms, events + [event], after)

  prove every today: Worker {
    if is_time_passing(before, event.date, today) and is_effect_of(terms, event, today, after) {
      is_explained_by(terms, events + [event], after)
    }
  } by {
    if is_time_passing(before, event.date, today) and is_effect_of(terms, event, today, after) {
      event_explains_its_effect(terms, events, event, today, after)
    }
  }
}

proof fn one_more_event(
  terms: Agreement,
  events: [Event],
  event: Event,
  before: Map<ClockNumber, Worker>,
  after: Map<ClockNumber, Worker>,
) {
  require are_explained_by(terms, events, before)
  require every number, worker in before { worker.number == number }
  require after.get(event.worker) is some(next)
    and if before.get(event.worker) is some(record) {
      is_next_record(terms, record, event, next)
    } else {
      is_hired_by(terms, event, next)
    }

  require every other: ClockNumber {
    other == event.worker or identical(after.get(other), before.get(other))
  }

  claim are_explained_by(terms, events + [event], after)

  prove every _, worker in before { is_explained_by(terms, events + [event], worker) }

  if before.get(event.worker) is some(record) {
    event_explains_next_record(terms, events, event, record, after[event.worker])
  }

  prove is_explained_by(terms, events + [event], after[event.worker])
}

proof fn history_still_explains(
  terms: Agreement,
  ordered: [Event],
  events: [Event],
  record: Worker,
  later: Worker,
) {
  require is_permutation(ordered, events), is_time_passing(record, later.as_of, later)
  require has_lost_only_for_cause(terms, ordered, record), was_hired_in(terms, ordered, record)

  claim has_lost_only_for_cause(terms, events, later) and was_hired_in(terms, events, later)

  permutation_has_same_items(ordered, events)
}

proof fn every_record_is_listed(records: Map<ClockNumber, Worker>, workers: [Worker]) {
  require is_permutation(workers, records.entry_list().map(entry => entry.value))
  require every number, worker in records { worker.number == number }

  claim every number, _ in records {
    any worker in workers { worker.number == number }
  }
}
