// Who has a right to a regular position that's empty. A cut keeps its vacancies for them, and
// `fill` gives them its openings, so the rules of both plans rest on these.
import ./agreement { Job }
import ./roster { Roster }
import ./seniority_rules { may_answer }
import ./worker { ClockNumber, Offer, Worker }

// The worker is in the job's order of recall, and isn't left out by number.
pub spec fn may_fill(without: [ClockNumber], worker: Worker, job: Job) -> Bool {
  may_answer(worker, Offer { job })
    and worker.qualifications.has(job.name)
    and not without.has(worker.number)
}

pub spec fn to_be_called(roster: Roster, without: [ClockNumber], job: Job) -> [Worker] {
  roster.workers.filter(worker => may_fill(without, worker, job))
}
