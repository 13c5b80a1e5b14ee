// Reads a history from CSV, with one event in each row.
pub module

import csv
import time { Date }
import ./agreement { Count, Days, Name }
import ./roster { Action, Event }
import ./worker { ClockNumber, Person }

type Kind = hire | qualify | disqualify | transfer | bump | layoff | accept | decline | leave

data Row {
  date: Date,
  worker: ClockNumber,
  event: Kind,
  job: Name?,
  days: Days?,
  name: Name?,
  lot: Count?,
  birth_date: Date?,
}

Row is csv.Csv

pub type Mistake = no_header | no_job | no_name | days_without_offer
pub data InvalidRow { line: Int, mistake: Mistake }

pub InvalidRow is Shown {
  fn text(self) -> Text {
    reason = match @mistake {
      :no_header => "expected a header with an event column"
      :no_job => "this event needs a job"
      :no_name => "a hire needs a name"
      :days_without_offer => "only an accept or a decline can have days"
    }

    "line {@line}: {reason}"
  }
}

pub fn parse(text: Str) -> List<Event> fails InvalidRow | csv.ParseError | csv.RecordError {
  // The days column is required. If a misspelled one were skipped, every temporary offer would be
  // read as a regular one, and declining it could end someone's seniority.
  options = csv.RecordOptions { allow_missing: ["lot", "birth_date"], trim_cells: true }

  var reader = csv.named_reader(text, ','), events = List<Event>()

  // Columns are otherwise checked only as a row is read, so a file that was emptied by mistake
  // would pass for a plant with no workers.
  if not reader.names.any(name => name.trim() == "event") {
    fail InvalidRow { line: 1, mistake: :no_header }
  }

  while reader.next() {
    row = reader.decode<Row>(options)
    action = row.action() catch mistake { fail InvalidRow { line: reader.line, mistake } }
    events.push(Event {
      date: row.date,
      worker: row.worker,
      action,
      name: row.name,
      line: reader.line,
    })
  }

  events
}

fn Row.action(self) -> Action {
  // A transfer or a layoff with a length would look temporary, and be replayed as lasting.
  if @days is not none and @event is not :accept | :decline { fail Mistake.days_without_offer }

  match @event {
    :hire => {
      name = @name else fail Mistake.no_name
      :hire(@required_job(), Person { name, born: @birth_date, lot: @lot })
    }
    :qualify => :qualify(@required_job())
    :disqualify => :disqualify(@required_job())
    :transfer => :transfer(@required_job())
    :bump => :bump(@required_job())
    :layoff => :layoff(@job)
    :accept => :accept(@required_job(), @days)
    :decline => :decline(@required_job(), @days)
    :leave => :leave
  }
}

fn Row.required_job(self) -> Text { @job else fail Mistake.no_job }
