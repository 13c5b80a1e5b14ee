import random
import ./agreement { Agreement }
import ./fixtures { day }
import ./model
import ./roster { replay }

const header = "date,worker,event,job,days,name"

test "each kind of event is read" {
  events = parse("""
    date,worker,event,job,days,name,lot,birth_date,remark
    2020-01-01,7,hire,packer,,"Ruiz, Ana",3,1990-05-06,night shift

    2020-01-02, 7, qualify, bun-oven,,,,,
    2020-01-03,7,transfer,bun-oven,,,,,
    2020-01-04,7,disqualify,packer,,,,,
    2020-01-05,7,layoff,,,,,,
    2020-01-06,7,decline,bun-oven,5,,,,
    2020-01-07,7,accept,bun-oven,,,,,
    2020-01-08,7,leave,,,,,,
    2020-01-09,7,bump,packer,,,,,
    """)
  expect events.map(event => event.action) == [
    :hire("packer", Person { name: "Ruiz, Ana", born: day("1990-05-06"), lot: 3 }),
    :qualify("bun-oven"),
    :transfer("bun-oven"),
    :disqualify("packer"),
    :layoff(none),
    :decline("bun-oven", 5),
    :accept("bun-oven", none),
    :leave,
    :bump("packer"),
  ]
  expect events[7] == Event { date: day("2020-01-08"), worker: 7, action: :leave, line: 10 }
}

test "a bad row is refused with its line" {
  expect parse("{header}\n2020-01-01,7,hire,packer,,") fails InvalidRow {
    line: 2,
    mistake: :no_name,
  }

  expect parse("{header}\n2020-01-01,7,transfer,,,") fails InvalidRow { mistake: :no_job, .. }
  expect parse("{header}\n2020-01-01,7,layoff,,5,") fails InvalidRow {
    mistake: :days_without_offer,
    ..,
  }

  row = each("2020-02-30,7,leave,,,", "2020-01-01,7,promote,,,", "2020-01-01,7,decline,packer,0,")
  expect parse("{header}\n{row}") fails csv.RecordError { line: 2, .. }
}

test "a misspelled days column doesn't turn temporary offers into regular ones" {
  text = "date,worker,event,job,dyas,name\n2020-01-01,7,decline,packer,5,"
  expect parse(text) fails csv.RecordError { column: "days", .. }
}

test "a history may have no rows, but needs its header" {
  expect parse(header).is_empty()
  expect parse(each("", "garbage")) fails InvalidRow { mistake: :no_header, .. }
}

// Writes a row, with `name` and `job` in whichever of those cells the event doesn't need.
fn row_for(event: Event, name: Str = "", job: Str = "") -> Text {
  cells = match event.action {
    :hire(into, person) => "hire,{into},,{person.name},{cell(person.lot)},{cell(person.born)}"
    :qualify(needed) => "qualify,{needed},,{name},,"
    :disqualify(needed) => "disqualify,{needed},,{name},,"
    :transfer(needed) => "transfer,{needed},,{name},,"
    :bump(needed) => "bump,{needed},,{name},,"
    :layoff(_) => "layoff,{job},,{name},,"
    :accept(needed, days) => "accept,{needed},{cell(days)},{name},,"
    :decline(needed, days) => "decline,{needed},{cell(days)},{name},,"
    :leave => "leave,{job},,{name},,"
  }

  "{event.date},{event.worker},{cells}"
}

fn cell<T: Shown>(value: T?) -> Text {
  if value is some(given) { "{given}" } else { "" }
}

fn refused_line(terms: Agreement, events: [Event], date: Date) -> Int? {
  _ = replay(terms, events, date) catch e { return e.event.line }
  none
}

test "a name or a job that's filled in changes nothing if it fits, or else is refused" (seed: u64) {
  var rng = random.new(seed)
  terms = model.random_terms(edit rng)
  end = day("2025-01-01")
  career = model.random_career(edit rng, terms, 7, end)
  names: List<Text> = model.names + [""]
  jobs: List<Text> = terms.jobs.map(job => "{job.name}") + ["taster", ""]

  // Rows after the date that's asked about are checked too.
  date = day("2024-07-01")
  for before, card in career.cards_before {
    event = career.events[before + 1]
    name = names[rng.below(names.size)]
    job = jobs[rng.below(jobs.size)]
    var rows = career.events.map(each => row_for(each))
    rows[before + 1] = row_for(event, name, job)
    events = parse("{header},lot,birth_date\n{rows.join("\n")}")

    name_fits = event.action is :hire(_, _) or name == "" or name == card.person.name
    job_fits = event.action is not :layoff(_) or job == "" or job == card.job_that_a_layoff_ends()
    if name_fits and job_fits {
      expect replay(terms, events, date).workers == replay(terms, career.events, date).workers
    } else {
      expect refused_line(terms, events, date) == before + 3
    }
  }
}

// `cells` are those under days, lot and birth_date.
fn read_row(kind: Kind, cells: [Text]) -> List<Event> {
  var sheet = csv.Writer.for_programs(',')
  sheet.write_row(["date", "worker", "event", "job", "name", "days", "lot", "birth_date"])
  start: List<Text> = ["2020-01-01", "7", kind.name, "packer", "Al"]
  sheet.write_row(start + cells)
  parse(sheet.take_text())
}

test "lot and birth_date are read on a hire, refused on an answer, or else ignored" (stray: Text) {
  kind = each(Kind.all)
  days = if kind is :accept | :decline { each("", "5") } else { "" }
  lot = each("", " \t", "10", "1990-05-06", "n/a{stray}")
  born = each("", " \t", "10", "1990-05-06", "-{stray}")
  cells: List<Text> = [days, lot, born]
  (has_lot, has_birth_date) = (not lot.is_blank(), not born.is_blank())

  if kind is :hire {
    if (has_lot and lot != "10") or (has_birth_date and born != "1990-05-06") {
      expect read_row(kind, cells) fails csv.RecordError { line: 2, .. }
    } else {
      expect read_row(kind, cells)[0].action is :hire(_, person)
        and person.lot == lot.to_int()
        and person.born == Date.parse(born)
    }
  } else if kind is :accept | :decline and (has_lot or has_birth_date) {
    expect read_row(kind, cells) fails InvalidRow { line: 2, .. }
  } else {
    expect read_row(kind, cells) == read_row(kind, [days, "", ""])
  }
}
