// What the proofs of a replay need, and its callers don't.
part of roster

spec fn are_records_of(
  terms: Agreement,
  events: [Event],
  records: Map<ClockNumber, Worker>,
) -> Bool {
  events.all(event => records.has(event.worker)) and every number, worker in records {
    worker.number == number and is_record_after(terms, events, worker)
  }
}

spec fn are_explained_by(
  terms: Agreement,
  events: [Event],
  records: Map<ClockNumber, Worker>,
) -> Bool {
  every _, worker in records {
    terms.jobs.has(worker.job)
      and (if worker.status is :on_temporary_recall(work) {
        terms.jobs.has(work.job)
      } else {
        true
      })
      and was_hired_in(terms, events, worker)
      and has_lost_only_for_cause(terms, events, worker)
  }
}

proof fn history_still_explains(
  terms: Agreement,
  ordered: [Event],
  events: [Event],
  record: Worker,
  later: Worker,
) {
  require is_permutation(ordered, events), is_time_passing(record, later.as_of, later)
  require has_lost_only_for_cause(terms, ordered, record), was_hired_in(terms, ordered, record)

  claim has_lost_only_for_cause(terms, events, later) and was_hired_in(terms, events, later)

  permutation_has_same_items(ordered, events)
}

proof fn every_record_is_listed(records: Map<ClockNumber, Worker>, workers: [Worker]) {
  require is_permutation(workers, records.entry_list().map(entry => entry.value))
  require every number, worker in records { worker.number == number }

  claim every number, _ in records {
    any worker in workers { worker.number == number }
  }
}
