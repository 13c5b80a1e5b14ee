// What several modules' tests share.
import time { Date }
import ./agreement { Agreement }
import ./history
import ./roster { Roster, replay }
import ./worker { Worker }

pub const example_agreement: Str = embed "../example/agreement.json"

pub fn example_terms() -> Agreement {
  Agreement.parse(example_agreement) catch _ { panic("the example is valid") }
}

pub fn day(text: Str) -> Date { Date.parse(text) else panic("a test's date is valid") }

// Replays rows of CSV up to the first day of 2026.
pub fn roster_of(terms: Agreement, rows: Str) -> Roster {
  events = history.parse("date,worker,event,job,days,name,lot,birth_date\n{rows}")
  replay(terms, events, day("2026-01-01"))
}

pub fn names(workers: [Worker]) -> Text { workers.map(worker => worker.name).join(" ") }
