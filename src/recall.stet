// Who must be called back first.
pub module

import ./agreement { Days, Job }
import ./ranking { Ranking }
import ./roster { Roster }
import ./seniority_rules { may_answer }
import ./worker { Offer, Worker }

// Returns everyone who has a right to an opening in the job, in the order that it must be offered.
// The work is temporary if it has `days`.
pub fn order(roster: Roster, job: Job, days: Days? = none) -> List<Worker> {
  // Everyone qualified is called if they're waiting or may return to the job, and nobody else.
  claim is_permutation(result, roster.workers.filter(worker => {
    may_answer(worker, Offer { job, days }) and worker.qualifications.has(job.name)
  }))

  claim Ranking.of_job(roster.terms, job).orders(result)

  offer = Offer { job, days }
  waiting = roster.workers.filter(worker => worker.has_right_to(offer))
  Ranking.of_job(roster.terms, job).sorted(waiting)
}
