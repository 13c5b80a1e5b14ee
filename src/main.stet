// The command that drives the library. Only this module reads files or the clock.
import cli
import io
import system
import time { Date }
import zone
import ./agreement { Agreement, Count, Days }
import ./cuts { Cut, Vacancy }
import ./history
import ./openings { Request }
import ./report
import ./roster { Roster, replay }
import ./worker { ClockNumber, Offer }

// Replays a workforce's history under its union agreement.
data Options {
  agreement: cli.File,  // the agreement, as JSON
  history: cli.File,    // the history, as CSV
  on: Date?,            // answer for this date, in place of today
  command: Command,
}

type Command =
  | lists  // print the plant and department seniority lists
  // print the order of recall to these jobs, or to every job
  | recall(jobs: List<Text>, RecallOptions)
  // print the displacements from cutting each JOB, or N positions of it with JOB=N
  | cut(jobs: JobArguments, CutOptions)
  // print the recalls that fill one new position in each JOB, or N of them with JOB=N
  | fill(jobs: JobArguments, FillOptions)

type JobArguments = List<Text> where it.size > 0

data RecallOptions {
  days: Days?,  // the work is temporary, and lasts N days
}

RecallOptions is cli.Cli

data CutOptions {
  vacant: List<Text>,          // JOB has one empty regular position, or N of them
  without: List<ClockNumber>,  // keep no vacancy for worker N, who has said no
}

CutOptions is cli.Cli { vacant as "--vacant JOB[=N]" }

data FillOptions {
  without: List<ClockNumber>,  // leave out worker N, who has said no
}

FillOptions is cli.Cli

Options is cli.Cli {
  agreement as "-a --agreement FILE",
  history as "-H --history FILE",
  on as "--on YYYY-MM-DD",
  command as "COMMAND"
}

const invalid_input: u8 = 1
const cannot_start: u8 = 2
const output_lost: u8 = 3

data Failure { exit_code: u8, message: Text }

fn read(file: cli.File) -> Text {
  io.read_text(file.path()) catch e { fail Failure { exit_code: cannot_start, message: "{e}" } }
}

fn today() -> Date {
  local = zone.local(system.time_zone()) catch e {
    fail Failure { exit_code: cannot_start, message: "{e}" }
  }

  local.to_local(Clock.now()).date
}

fn load(options: Options) -> Roster {
  agreement_text = read(options.agreement)
  history_text = read(options.history)
  date = options.on else today()
  terms = Agreement.parse(agreement_text) catch e {
    fail Failure { exit_code: invalid_input, message: "agreement: {e}" }
  }

  replay(terms, history.parse(history_text), date) catch e {
    fail Failure { exit_code: invalid_input, message: "history: {e}" }
  }
}

// Reads each JOB or JOB=N, and has `build` make what it asks for.
fn parse_jobs<T: Owned>(
  terms: Agreement,
  arguments: [Text],
  build: fn(Text, Count?) -> T,
) -> List<T> {
  arguments.map(argument => {
    (job, positions) = parse_positions(terms, argument)
    build(job, positions)
  })
}

// Anything but JOB=N is taken as a job's name, and refused later if there's no such job.
fn parse_positions(terms: Agreement, argument: Str) -> (Text, Count?) {
  // A job's own name may look like JOB=N.
  if terms.jobs.any(job => job.name == argument) { return (argument, none) }

  if argument.cut_last('=') is (job, some(digits)) and digits.to_int() is some(n) and n >= 0 {
    (job, n)
  } else {
    (argument, none)
  }
}

fn answer(roster: Roster, command: Command) -> Text {
  match command {
    :lists => report.lists(roster)
    :recall(jobs, options) => answer_recall(roster, jobs, options)
    :cut(jobs, options) => answer_cut(roster, jobs, options)
    :fill(jobs, options) => answer_fill(roster, jobs, options)
  }
}

fn answer_recall(roster: Roster, names: [Text], options: RecallOptions) -> Text {
  jobs = if names.is_empty() {
    roster.terms.jobs
  } else {
    names.map(name => roster.terms.job(name))
  }

  jobs.map(job => report.recall_order(roster, Offer { job, days: options.days })).join("\n")
}

fn answer_cut(roster: Roster, jobs: [Text], options: CutOptions) -> Text {
  terms = roster.terms
  proposed = parse_jobs(terms, jobs, (job, n) => Cut { job, positions: n })
  vacancies = parse_jobs(terms, options.vacant, (job, n) => Vacancy { job, positions: n else 1 })
  report.displacements(roster, cuts.plan(roster, proposed, vacancies, options.without))
}

fn answer_fill(roster: Roster, jobs: [Text], options: FillOptions) -> Text {
  requests = parse_jobs(roster.terms, jobs, (job, n) => Request { job, positions: n else 1 })
  report.recalls(roster, openings.plan(roster, requests, options.without))
}

fn run(options: Options) {
  roster = load(options)
  output = answer(roster, options.command) catch e {
    fail Failure { exit_code: invalid_input, message: "{e}" }
  }

  io.with_stdout(print => print(output)) catch e {
    fail Failure { exit_code: output_lost, message: "the output is incomplete: {e}" }
  }
}

fn main() -> u8 {
  options = cli.read<Options>("seniority") catch e { return cli.report(e) }
  run(options) catch failure {
    return io.report(failure.exit_code, "seniority: {system.unquoted_line(failure.message)}")
  }

  0
}
