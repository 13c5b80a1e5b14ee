// What the proofs of a replay need, and its callers don't.
part of roster

spec fn are_records_of(
  terms: Agreement,
  events: [Event],
  records: Map<ClockNumber, Worker>,
) -> Bool {
  events.all(event => records.has(event.worker)) and every number, worker in records {
    worker.number == number
      and terms.jobs.has(worker.job)
      and has_lost_only_for_cause(terms, events, worker)
  }
}

// A claim can't call a method that edits its value, so it calls this.
fn advanced(take worker: Worker, date: Date) -> Worker {
  worker.advance_to(date)
  worker
}

proof fn causes_ignore_order(terms: Agreement, a: [Event], b: [Event], worker: Worker) {
  require is_permutation(a, b), has_lost_only_for_cause(terms, a, worker)

  claim has_lost_only_for_cause(terms, b, worker)

  permutation_has_same_items(a, b)
}

proof fn every_record_is_listed(records: Map<ClockNumber, Worker>, workers: [Worker]) {
  require is_permutation(workers, records.entry_list().map(entry => entry.value))
  require every number, worker in records { worker.number == number }

  claim every number, _ in records {
    any worker in workers { worker.number == number }
  }

  spec values = records.entry_list().map(entry => entry.value)
  permutation_has_same_items(workers, values)
  prove every at, entry in records.entry_list() { values[at].number == entry.key }
}
