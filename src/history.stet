// Reads a history from CSV, with one event in each row.
pub module

import csv
import time { Date }
import ./agreement { Count, Days, Name }
import ./roster { Action, Event }
import ./worker { ClockNumber, Person }

type Kind = hire | qualify | disqualify | transfer | bump | layoff | accept | decline | leave

data Row {
  date: Date,
  worker: ClockNumber,
  event: Kind,
  job: Name?,
  days: Days?,
  name: Name?,
  // These two may hold anything, unless the row is a hire or an answer to an offer.
  lot: Text?,
  birth_date: Text?,
}

Row is csv.Csv

// The same two cells, as a hire reads them.
data TieCells { lot: Count? = none, birth_date: Date? = none }

TieCells is csv.Csv

pub type Mistake = no_header | no_job | no_name | days_without_offer | tie_cell_on_answer
pub data InvalidRow { line: Int, mistake: Mistake }

pub InvalidRow is Shown {
  fn text(self) -> Text {
    reason = match @mistake {
      :no_header => "expected a header with an event column"
      :no_job => "this event needs a job"
      :no_name => "a hire needs a name"
      :days_without_offer => "only an accept or a decline can have days"
      :tie_cell_on_answer => "an accept or a decline can't have a lot or a birth_date"
    }

    "line {@line}: {reason}"
  }
}

pub fn parse(text: Str) -> List<Event> fails InvalidRow | csv.ParseError | csv.RecordError {
  // The days column is required. If a misspelled one were skipped, every temporary offer would be
  // read as a regular one, and declining it could end someone's seniority.
  options = csv.RecordOptions { allow_missing: ["lot", "birth_date"], trim_cells: true }

  var reader = csv.named_reader(text, ','), events = List<Event>()

  // Columns are otherwise checked only as a row is read, so a file that was emptied by mistake
  // would pass for a plant with no workers.
  if not reader.names.any(name => name.trim() == "event") {
    fail InvalidRow { line: 1, mistake: :no_header }
  }

  while reader.next() {
    row = reader.decode<Row>(options)
    ties = if row.event is :hire { reader.decode<TieCells>(options) } else { TieCells {} }
    action = row.action(ties) catch mistake { fail InvalidRow { line: reader.line, mistake } }
    events.push(Event {
      date: row.date,
      worker: row.worker,
      action,
      name: row.name,
      line: reader.line,
    })
  }

  events
}

fn Row.action(self, ties: TieCells) -> Action {
  is_answer = @event is :accept | :decline

  // A transfer or a layoff with a length would look temporary, and be replayed as lasting.
  if @days is not none and not is_answer { fail Mistake.days_without_offer }

  // Days that slipped into another column would turn a temporary offer into a regular one.
  if is_answer and (@lot is not none or @birth_date is not none) { fail Mistake.tie_cell_on_answer }

  match @event {
    :hire => {
      name = @name else fail Mistake.no_name
      :hire(@required_job(), Person { name, born: ties.birth_date, lot: ties.lot })
    }
    :qualify => :qualify(@required_job())
    :disqualify => :disqualify(@required_job())
    :transfer => :transfer(@required_job())
    :bump => :bump(@required_job())
    :layoff => :layoff(@job)
    :accept => :accept(@required_job(), @days)
    :decline => :decline(@required_job(), @days)
    :leave => :leave
  }
}

fn Row.required_job(self) -> Text { @job else fail Mistake.no_job }
