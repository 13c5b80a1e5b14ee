// Who must be called back first.
pub module

import ./agreement { Job }
import ./ranking { Ranking }
import ./roster { Roster }
import ./worker { Worker }

// Returns everyone who has a right to an opening in the job, in the order that it must be offered.
pub fn order(roster: Roster, job: Job) -> List<Worker> {
  // Everyone who is waiting and qualified is called, and nobody else.
  claim is_permutation(result, roster.workers.filter(worker => {
    worker.status is :laid_off(_) | :on_temporary_recall(_) and worker.qualifications.has(job.name)
  }))

  claim Ranking.of_job(roster.terms, job).orders(result)

  waiting = roster.workers.filter(worker => worker.awaits_recall() and worker.is_qualified_for(job))
  Ranking.of_job(roster.terms, job).sorted(waiting)
}
