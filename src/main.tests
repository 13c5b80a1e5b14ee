// Helpers that run the real main on a simulated machine, and tests of how it reads JOB=N. Each
// command's own tests are in commands/.
import server/scenarios { CommandResult, run_command, write_file }
import ./agreement { Job }
import ./fixtures { example_agreement, example_terms, roster_of }

pub const example_history: Str = embed "../example/history.csv"

// The rows that record `cut bun-mixer bun-oven`.
pub const bun_line_cut = """
  2027-01-08,101,bump,bread-oven,,,
  2027-01-08,102,layoff,,,,
  2027-01-08,106,bump,packer,,,
  2027-01-08,107,layoff,,,,
  """

pub fn with_example(scene: fn()) {
  files = [("terms", example_agreement.bytes), ("events", example_history.bytes)]
  scenarios.run(main, autostart: false, files: files, scene)
}

// Makes the history the example's and then these rows, in place of any from an earlier call.
pub fn set_extra_rows(rows: Str) { write_file("events", "{example_history}{rows}\n") }

// Makes the agreement the example's, with one piece of text replaced.
pub fn change_agreement(from: Str, to: Str) {
  write_file("terms", example_agreement.replace(from, to))
}

// Renames the job in both the agreement and the history, which loses any extra rows.
pub fn rename_bun_mixer(name: Str) {
  change_agreement("bun-mixer", name)
  write_file("events", example_history.replace("bun-mixer", name))
}

pub fn ask_on(date: Str, command: Str) -> CommandResult {
  run_command("-a terms -H events --on {date} {command}")
}

pub fn ask(command: Str) -> CommandResult { ask_on("2027-01-08", command) }

pub fn printed(lines: Str) -> CommandResult { CommandResult { stdout: "{lines}\n" } }

pub fn refusal(message: Str) -> CommandResult {
  CommandResult { exit_code: 1, stderr: "seniority: {message}\n" }
}

test "a job whose name looks like JOB=N is cut by its name" with scenarios {
  name = each("line=2", "packer=1")
  with_example(() => {
    rename_bun_mixer(name)
    expect ask("cut {name}").stdout.ends_with("Job\nBen Okafor (102)  {name}\n")
  })
}

test "a job whose name looks like JOB=N is filled by its name" with scenarios {
  with_example(() => {
    rename_bun_mixer("packer=3")
    expect ask("fill packer=3 packer=3=1").stdout.ends_with("Still open: packer=3=2\n")
  })
}

table NamePart | spelling: Str {
  word         | "oven"
  equals       | "="
  zero         | "0"
  one          | "1"
  minus        | "-"
}

test "any job can be shut by its name, whatever else the agreement names" (parts: List<NamePart>) {
  // Each name extends the one before it, so a name that's cut short finds another job.
  var jobs = List<Job>(), name = "line", rows = ""
  for number, part in parts {
    name.add(part.spelling)
    jobs.push(Job { name, department: "cakes", rate: 20, seniority: :plant })
    rows.add("2020-01-01,{number},hire,{name},,Baker,1,\n")
  }

  var terms = example_terms()
  terms.jobs.append(jobs)
  roster = roster_of(terms, rows)
  for job in terms.jobs {
    expect answer(roster, :cut([job.name], CutOptions { vacant: [], without: [] }))
      == report.displacements(roster, cuts.plan(roster, [Cut { job: job.name }]))
  }
}
