// These tests run the real main on a simulated machine.
import server/scenarios { CommandResult, run_command, write_file }
import ./agreement { Job }
import ./fixtures { day, example_agreement, example_terms, roster_of }

const example_history: Str = embed "../example/history.csv"
const expected_lists: Str = embed "../test/lists.out"
const expected_recall: Str = embed "../test/recall.out"
const expected_cut: Str = embed "../test/cut.out"

fn with_example(scene: fn()) {
  files = [("terms", example_agreement.bytes), ("events", example_history.bytes)]
  scenarios.run(main, autostart: false, files: files, scene)
}

// Makes the history the example's and then these rows, in place of any from an earlier call.
fn set_extra_rows(rows: Str) { write_file("events", "{example_history}{rows}\n") }

// Makes the agreement the example's, with one piece of text replaced.
fn change_agreement(from: Str, to: Str) { write_file("terms", example_agreement.replace(from, to)) }

// Renames the job in both the agreement and the history, which loses any extra rows.
fn rename_bun_mixer(name: Str) {
  change_agreement("bun-mixer", name)
  write_file("events", example_history.replace("bun-mixer", name))
}

fn ask_on(date: Str, command: Str) -> CommandResult {
  run_command("-a terms -H events --on {date} {command}")
}

fn ask(command: Str) -> CommandResult { ask_on("2027-01-08", command) }

fn printed(lines: Str) -> CommandResult { CommandResult { stdout: "{lines}\n" } }

fn refusal(message: Str) -> CommandResult {
  CommandResult { exit_code: 1, stderr: "seniority: {message}\n" }
}

test "the example's lists" with scenarios {
  with_example(() => {
    expect ask("lists") == CommandResult { stdout: expected_lists }
  })
}

test "the example's order of recall" with scenarios {
  with_example(() => {
    expect ask("recall") == CommandResult { stdout: expected_recall }
    expect ask("recall packer --days 10").stdout.count("keeps rights (temporary)") == 2
    expect ask("recall packer bun-oven").stdout
      == ask("recall packer").stdout + "\n" + ask("recall bun-oven").stdout
    expect ask("recall taster") == refusal("the agreement has no job named taster")
  })
}

test "ten days of temporary work earn ten days of seniority and of recall rights" with scenarios {
  with_example(() => {
    expect ask("recall packer") == printed("""
      Recall to packer, by plant seniority on 2027-01-08
      #  Worker              Days  If declined                Notes
      1  Elena Rossi (105)  3,761  keeps rights (lower-paid)  laid off, frozen, ends 2028-03-02
      2  Ines Costa (109)   1,699  loses seniority            laid off, frozen, ends 2028-03-12
      """)
  })
}

test "a temporary recall that no row ends runs out, and recall rights then lapse" with scenarios {
  with_example(() => {
    set_extra_rows("2027-01-04,109,accept,packer,5,,")
    notice = ask_on("2030-01-08", "lists").stdout
    expect notice.count("Ines Costa") == 1
    expect notice.ends_with("Ines Costa (109)   recall rights lapsed on 2028-03-17\n")
  })
}

test "a notice says when temporary work ends, once it's extended or ended early" with scenarios {
  with_example(() => {
    set_extra_rows("""
      2027-01-04,105,accept,packer,10,Elena Rossi,
      2027-01-04,109,accept,packer,3,,
      2027-01-06,109,accept,packer,5,,
      2027-01-07,105,layoff,packer,,Elena Rossi,
      """)
    expect ask("recall packer") == printed("""
      Recall to packer, by plant seniority on 2027-01-08
      #  Worker              Days  If declined                Notes
      1  Elena Rossi (105)  3,764  keeps rights (lower-paid)  laid off, frozen, ends 2028-03-05
      2  Ines Costa (109)   1,703  loses seniority            on temporary recall as packer until 2027-01-11, ends 2028-03-19
      """)
  })
}

test "a layoff row may record the day that temporary work ran out, but no later" with scenarios {
  recalled = "2027-01-04,109,accept,packer,3,,"
  with_example(() => {
    set_extra_rows(recalled)
    without_row = ask("lists")
    set_extra_rows("{recalled}\n2027-01-07,109,layoff,,,,")
    expect ask("lists") == without_row

    set_extra_rows("{recalled}\n2027-01-08,109,layoff,,,,")
    expect ask("lists")
      == refusal("history: line 25: on 2027-01-08, worker 109 isn't at work in a regular job")
  })
}

test "an offer is shown as safe to decline only up to the agreement's 30 days" with scenarios {
  with_example(() => {
    expect ask("recall bun-oven --days 30") == printed("""
      Recall to bun-oven for 30 days, by seniority in buns on 2027-01-08
      #  Worker              Days  If declined               Notes
      1  Elena Rossi (105)  3,577  keeps rights (temporary)  laid off, frozen, ends 2028-03-02
      """)
    expect ask("recall bun-oven --days 31") == printed("""
      Recall to bun-oven for 31 days, by seniority in buns on 2027-01-08
      #  Worker              Days  If declined      Notes
      1  Elena Rossi (105)  3,577  loses seniority  laid off, frozen, ends 2028-03-02
      """)
    expect ask("recall bun-oven --days 0").exit_code == 2
  })
}

test "shutting the example's bun line" with scenarios {
  with_example(() => {
    expect ask("cut bun-mixer bun-oven") == CommandResult { stdout: expected_cut }
    expect ask("cut bun-oven=1 bun-mixer=1") == CommandResult { stdout: expected_cut }
    expect ask("cut bun-mixer bun-oven packer=0") == CommandResult { stdout: expected_cut }
    expect ask("cut packer=3") == refusal("can't cut 3 from packer, which has 2 left")
    expect ask("cut packer=-1") == refusal("the agreement has no job named packer=-1")
    expect ask("cut").exit_code == 2
    expect ask_on("2026-06-20", "cut packer=1").stdout
      .ends_with("Temporary recall ends for Ines Costa (109)\n")
  })
}

test "a junior's temporary recall ends when a senior is laid off" with scenarios {
  with_example(() => {
    set_extra_rows("2026-01-05,102,qualify,packer,,,\n2027-01-04,109,accept,packer,10,,")
    expect ask("cut bun-mixer") == printed("""
      Displacements on 2027-01-08
      #  Worker            Loses            Outcome
      1  Ben Okafor (102)  bun-mixer (cut)  displaces Grace Lin (107) as packer (plant seniority: 5,597 to 2,867)
      2  Grace Lin (107)   packer (step 1)  laid off

      Laid off
      Worker           Job
      Grace Lin (107)  packer

      Temporary recall ends for Ines Costa (109)
      """)
  })
}

test "a temporary recall goes on if only juniors and the unqualified are laid off" with scenarios {
  with_example(() => {
    set_extra_rows("2027-01-04,105,accept,packer,10,,")
    expect ask("cut bun-mixer bun-oven") == CommandResult { stdout: expected_cut }
  })
}

test "a job whose name looks like JOB=N is cut by its name" with scenarios {
  name = each("line=2", "packer=1")
  with_example(() => {
    rename_bun_mixer(name)
    expect ask("cut {name}").stdout.ends_with("Job\nBen Okafor (102)  {name}\n")
  })
}

table NamePart | spelling: Str {
  word         | "oven"
  equals       | "="
  zero         | "0"
  one          | "1"
  minus        | "-"
}

test "any job can be shut by its name, whatever else the agreement names" (parts: List<NamePart>) {
  // Each name extends the one before it, so a name that's cut short finds another job.
  var jobs = List<Job>(), name = "line", rows = ""
  for number, part in parts {
    name.add(part.spelling)
    jobs.push(Job { name, department: "cakes", rate: 20, seniority: :plant })
    rows.add("2020-01-01,{number},hire,{name},,Baker,1,\n")
  }

  var terms = example_terms()
  terms.jobs.append(jobs)
  roster = roster_of(terms, rows)
  for job in terms.jobs {
    expect answer(roster, :cut([job.name], CutOptions { vacant: [], without: [] }))
      == report.displacements(roster, cuts.plan(roster, [Cut { job: job.name }]))
  }
}

test "a vacancy at the bread oven saves Grace's job" with scenarios {
  with_example(() => {
    expect ask("cut bun-mixer bun-oven --vacant bread-oven") == printed("""
      Displacements on 2027-01-08
      #  Worker            Loses            Outcome
      1  Ana Ruiz (101)    bun-oven (cut)   takes a vacancy as bread-oven
      2  Ben Okafor (102)  bun-mixer (cut)  laid off

      Laid off
      Worker            Job
      Ben Okafor (102)  bun-mixer
      """)
  })
}

test "vacancies add up, and those that are left are counted" with scenarios {
  with_example(() => {
    set_extra_rows("2026-11-02,102,qualify,bread-oven,,,")
    expect ask(
      "cut bun-mixer bun-oven --vacant bread-oven=2 --vacant bread-mixer --vacant bread-oven"
    )
      == printed("""
        Displacements on 2027-01-08
        #  Worker            Loses            Outcome
        1  Ana Ruiz (101)    bun-oven (cut)   takes a vacancy as bread-oven
        2  Ben Okafor (102)  bun-mixer (cut)  takes a vacancy as bread-oven

        Laid off: nobody

        Still vacant: bread-mixer=1, bread-oven=1
        """)
  })
}

test "a better-paid vacancy is left, if the agreement allows no move upward" with scenarios {
  with_example(() => {
    set_extra_rows("2026-11-02,101,qualify,bread-mixer,,,")
    expect ask("cut bun-mixer bun-oven --vacant bread-mixer") == printed("""
      Displacements on 2027-01-08
      #  Worker              Loses                Outcome
      1  Ana Ruiz (101)      bun-oven (cut)       displaces Femi Adeyemi (106) as bread-oven (seniority in bread: 5,754 to 2,412)
      2  Ben Okafor (102)    bun-mixer (cut)      laid off
      3  Femi Adeyemi (106)  bread-oven (step 1)  displaces Grace Lin (107) as packer (plant seniority: 3,063 to 2,867)
      4  Grace Lin (107)     packer (step 3)      laid off

      Laid off
      Worker            Job
      Ben Okafor (102)  bun-mixer
      Grace Lin (107)   packer

      Still vacant: bread-mixer=1
      """)
  })
}

test "a vacancy in a job that nobody holds goes to whoever moves first" with scenarios {
  with_example(() => {
    loader = `, { "name": "loader", "department": "shipping", "rate": 21.00, "seniority": "plant" }`
    change_agreement(`"plant" }`, `"plant" }` + loader)
    set_extra_rows("2026-11-02,106,qualify,loader,,,\n2026-11-02,107,qualify,loader,,,")
    expect ask("cut bun-oven --vacant loader") == printed("""
      Displacements on 2027-01-08
      #  Worker              Loses                Outcome
      1  Ana Ruiz (101)      bun-oven (cut)       displaces Femi Adeyemi (106) as bread-oven (seniority in bread: 5,754 to 2,412)
      2  Femi Adeyemi (106)  bread-oven (step 1)  displaces Grace Lin (107) as packer (plant seniority: 3,063 to 2,867)
      3  Grace Lin (107)     packer (step 2)      takes a vacancy as loader

      Laid off: nobody
      """)
    expect ask("cut bun-oven packer=1 --vacant loader") == printed("""
      Displacements on 2027-01-08
      #  Worker              Loses                Outcome
      1  Ana Ruiz (101)      bun-oven (cut)       displaces Femi Adeyemi (106) as bread-oven (seniority in bread: 5,754 to 2,412)
      2  Femi Adeyemi (106)  bread-oven (step 1)  takes a vacancy as loader
      3  Grace Lin (107)     packer (cut)         laid off

      Laid off
      Worker           Job
      Grace Lin (107)  packer
      """)
  })
}

test "what's still vacant comes after the temporary recalls that end" with scenarios {
  with_example(() => {
    set_extra_rows("2027-01-04,109,accept,packer,10,,")
    expect ask("cut packer=1 --vacant bread-oven=0 --vacant bread-mixer=2") == printed("""
      Displacements on 2027-01-08
      #  Worker           Loses         Outcome
      1  Grace Lin (107)  packer (cut)  laid off

      Laid off
      Worker           Job
      Grace Lin (107)  packer

      Temporary recall ends for Ines Costa (109)

      Still vacant: bread-mixer=2
      """)
  })
}

test "Femi doesn't get the vacancy that Elena has a right to, but does get Ines's" with scenarios {
  with_example(() => {
    expect ask("cut bun-oven --vacant packer").stdout
      == ask("cut bun-oven").stdout + "\nStill vacant: packer=1\n"
    expect ask("cut bun-oven --vacant packer=2").stdout
      .ends_with("takes a vacancy as packer\n\nLaid off: nobody\n\nStill vacant: packer=1\n")
  })
}

test "Femi takes the vacancy once Elena has said no" with scenarios {
  with_example(() => {
    expect ask("cut bun-oven --vacant packer --without 105") == printed("""
      Displacements on 2027-01-08
      #  Worker              Loses                Outcome
      1  Ana Ruiz (101)      bun-oven (cut)       displaces Femi Adeyemi (106) as bread-oven (seniority in bread: 5,754 to 2,412)
      2  Femi Adeyemi (106)  bread-oven (step 1)  takes a vacancy as packer

      Laid off: nobody
      """)
  })
}

test "whom a cut leaves out is read and checked as in fill" with scenarios {
  with_example(() => {
    // Hugo's seniority has ended, and Ana, Femi and Grace are in no order of recall.
    others = "--without 108 --without 101 --without 106 --without 107 --without 107"
    expect ask("cut bun-oven --vacant packer {others}") == ask("cut bun-oven --vacant packer")
    expect ask("cut bun-oven --without 105") == ask("cut bun-oven")
    expect ask("cut bun-oven --without 110")
      == refusal("on 2027-01-08, worker 110 hasn't been hired")
    expect ask("cut bagger --without 110") == ask("fill bagger --without 110")
    expect ask("cut bun-oven --without Elena").exit_code == 2
  })
}

test "what's named as vacant is checked, and read as an argument of fill is" with scenarios {
  with_example(() => {
    expect ask("cut bread-oven=1 --vacant bread-oven")
      == refusal("bread-oven can't be both cut and vacant")
    expect ask("cut bun-oven --vacant bagger") == refusal("the agreement has no job named bagger")
    expect ask("cut bun-oven --vacant packer=-1")
      == refusal("the agreement has no job named packer=-1")
    expect ask("cut --vacant packer").exit_code == 2

    rename_bun_mixer("packer=3")
    expect ask("cut packer=0 --vacant packer=3 --vacant packer=3=1").stdout
      .ends_with("Still vacant: packer=3=2\n")
  })
}

test "a bad file is named, and nothing is printed" with scenarios {
  with_example(() => {
    set_extra_rows("2026-10-01,104,transfer,bun-oven,,,")
    expect ask("lists")
      == refusal("history: line 24: on 2026-10-01, worker 104 isn't qualified for bun-oven")

    change_agreement("bun-oven", "packer")
    expect ask("lists") == refusal("agreement: two jobs have the same name")
    expect run_command("-a x -H events lists")
      == CommandResult { exit_code: 2, stderr: "seniority: \"x\": no such file or folder\n" }
  })
}

test "a slip in a department's name is refused, and both jobs are named" with scenarios {
  slip = each("Bread", "bread\u{A0}", "bread ")
  mixer = `"bread-mixer", "department": `
  with_example(() => {
    change_agreement(mixer + `"bread"`, "{mixer}\"{slip}\"")
    set_extra_rows("2026-10-01,103,qualify,bread-oven,,,")
    expect ask("cut bread-mixer") == refusal(
      "agreement: the departments of bread-mixer and bread-oven differ only in capitals or spaces"
    )
  })
}

test "an impossible row is refused with its reason" with scenarios {
  (row, reason) = each(
    ("110,hire,packer,,Jo,", "worker 110 has no lot, which the agreement breaks ties by"),
    ("104,hire,packer,,Jo,1", "worker 104 is hired again but still has seniority"),
    ("110,layoff,,,,", "worker 110 hasn't been hired"),
    ("104,disqualify,packer,,,", "worker 104 is working as packer"),
    ("105,transfer,packer,,,", "worker 105 isn't at work in a regular job"),
    ("105,bump,packer,,,", "worker 105 isn't at work in a regular job"),
    ("104,bump,packer,,,", "worker 104 is working as packer"),
    ("104,bump,bun-oven,,,", "worker 104 isn't qualified for bun-oven"),
    ("104,decline,packer,,,", "worker 104 isn't laid off"),
    ("108,accept,packer,,,", "worker 108 has had no seniority since 2026-09-09"),
  )
  with_example(() => {
    set_extra_rows("2026-10-01,{row}")
    expect ask("lists") == refusal("history: line 24: on 2026-10-01, {reason}")
  })
}

test "a row whose name or job doesn't fit its worker is refused" with scenarios {
  (row, reason) = each(
    ("104,layoff,,,Grace Lin,", "worker 104 is Dev Patel, not Grace Lin"),
    ("104,layoff,bun-oven,,,", "worker 104 is laid off from packer, not bun-oven"),
  )
  with_example(() => {
    set_extra_rows("2027-01-04,{row}")
    expect ask("lists") == refusal("history: line 24: on 2027-01-04, {reason}")
  })
}

test "the layoff that ends a temporary recall can name only the temporary job" with scenarios {
  date = each("2027-01-06", "2027-01-07")  // The work ends early, or has just run out.
  recalled = "2027-01-04,105,accept,packer,3,,"
  with_example(() => {
    set_extra_rows("{recalled}\n{date},105,layoff,packer,,Elena Rossi,")
    expect ask("lists").exit_code == 0

    set_extra_rows("{recalled}\n{date},105,layoff,bun-oven,,Elena Rossi,")
    expect ask("lists")
      == refusal("history: line 25: on {date}, worker 105 is laid off from packer, not bun-oven")
  })
}

test "a row with a missing or wrong cell is refused with its reason" with scenarios {
  (row, reason) = each(
    ("104,qualify,taster,,,", "the agreement has no job named taster"),
    ("104,qualify,,,,", "this event needs a job"),
    ("106,bump,,,,", "this event needs a job"),
    ("106,bump,packer,5,,", "only an accept or a decline can have days"),
    ("110,hire,packer,,,1", "a hire needs a name"),
    ("104,layoff,,5,,", "only an accept or a decline can have days"),
  )
  with_example(() => {
    set_extra_rows("2026-10-01,{row}")
    expect ask("lists") == refusal("history: line 24: {reason}")
  })
}

test "days in the wrong column are refused, whatever the answer's date" with scenarios {
  row = "{each("2027-01-04", "2027-02-01")},109,{each("accept", "decline")},packer,,,10"
  with_example(() => {
    set_extra_rows(row)
    expect ask("recall packer")
      == refusal("history: line 24: an accept or a decline can't have a lot or a birth_date")
  })
}

test "a note under lot doesn't get a qualification refused" with scenarios {
  with_example(() => {
    set_extra_rows("2026-10-01,109,qualify,bun-oven,,,n/a")
    expect ask("recall bun-oven") == printed("""
      Recall to bun-oven, by seniority in buns on 2027-01-08
      #  Worker              Days  If declined      Notes
      1  Elena Rossi (105)  3,577  loses seniority  laid off, frozen, ends 2028-03-02
      2  Ines Costa (109)       -  loses seniority  laid off, ends 2028-03-12
      """)
  })
}

const bun_line_cut = """
  2027-01-08,101,bump,bread-oven,,,
  2027-01-08,102,layoff,,,,
  2027-01-08,106,bump,packer,,,
  2027-01-08,107,layoff,,,,
  """

test "those who may return are in their home job's order of recall" with scenarios {
  with_example(() => {
    set_extra_rows("""
      {bun_line_cut}
      2027-02-01,109,qualify,bread-oven,,,
      2027-03-01,105,accept,packer,,,
      """)
    expect ask_on("2027-06-07", "recall bread-oven bun-oven") == printed("""
      Recall to bread-oven, by seniority in bread on 2027-06-07
      #  Worker               Days  If declined            Notes
      1  Femi Adeyemi (106)  2,412  loses right to return  working as packer, frozen, ends 2029-01-08
      2  Ines Costa (109)        -  loses seniority        laid off, ends 2028-03-12

      Recall to bun-oven, by seniority in buns on 2027-06-07
      #  Worker              Days  If declined            Notes
      1  Elena Rossi (105)  3,577  loses right to return  working as packer, frozen, ends 2029-03-01
      2  Ana Ruiz (101)       732  loses right to return  working as bread-oven, frozen, ends 2029-01-08
      """)
  })
}

test "nobody in a regular job is called to temporary work" with scenarios {
  with_example(() => {
    set_extra_rows("{bun_line_cut}\n2027-02-01,109,qualify,bread-oven,,,")
    expect ask_on("2027-06-07", "recall bread-oven --days 10") == printed("""
      Recall to bread-oven for 10 days, by seniority in bread on 2027-06-07
      #  Worker            Days  If declined               Notes
      1  Ines Costa (109)     -  keeps rights (temporary)  laid off, ends 2028-03-12
      """)
  })
}

test "nobody in a regular job can accept temporary work, even in their home job" with scenarios {
  with_example(() => {
    set_extra_rows("{bun_line_cut}\n2027-06-01,106,accept,bread-oven,10,,")
    expect ask_on("2027-06-07", "lists")
      == refusal("history: line 28: on 2027-06-01, worker 106 isn't laid off")
  })
}

test "a right to return outlasts a layoff, but not a refusal to return" with scenarios {
  with_example(() => {
    set_extra_rows("""
      {bun_line_cut}
      2027-03-01,106,layoff,,,,
      2027-04-05,106,decline,packer,,,
      2027-05-03,101,decline,bun-oven,,,
      2027-05-10,105,accept,packer,,,
      """)
    expect ask_on("2027-06-07", "lists") == printed("""
      By plant seniority on 2027-06-07
      #  Worker               Days  Job          Notes
      1  Ana Ruiz (101)      6,636  bread-oven
      2  Ben Okafor (102)    5,747  bun-mixer    laid off, ends 2029-01-08
      3  Dev Patel (104)     4,872  packer
      4  Carla Novak (103)   4,872  bread-mixer
      5  Elena Rossi (105)   3,789  packer       may return to bun-oven until 2029-05-10
      6  Femi Adeyemi (106)  3,213  packer       laid off, ends 2029-03-01, may return to bread-oven until 2029-01-08
      7  Grace Lin (107)     3,017  packer       laid off, ends 2029-01-08
      8  Ines Costa (109)    1,699  packer       laid off, frozen, ends 2028-03-12

      By seniority in bread on 2027-06-07
      #  Worker               Days  Job          Notes
      1  Ana Ruiz (101)      5,904  bread-oven
      2  Carla Novak (103)   4,872  bread-mixer
      3  Femi Adeyemi (106)  2,412  packer       laid off, frozen, ends 2029-03-01

      By seniority in buns on 2027-06-07
      #  Worker              Days  Job         Notes
      1  Ben Okafor (102)   5,597  bun-mixer   laid off, frozen, ends 2029-01-08
      2  Elena Rossi (105)  3,577  packer      frozen, ends 2030-05-10
      3  Ana Ruiz (101)       732  bread-oven  frozen, ends 2030-01-08

      By seniority in shipping on 2027-06-07
      #  Worker               Days  Job     Notes
      1  Dev Patel (104)     4,872  packer
      2  Grace Lin (107)     2,867  packer  laid off, frozen, ends 2029-01-08
      3  Ines Costa (109)    1,515  packer  laid off, frozen, ends 2028-03-12
      4  Femi Adeyemi (106)     52  packer  laid off, frozen, ends 2029-03-01
      5  Elena Rossi (105)      28  packer

      Seniority ended
      Worker            Notes
      Hugo Meyer (108)  declined recall on 2026-09-09
      """)
  })
}

test "Femi is told when he stops being free to decline packing" with scenarios {
  with_example(() => {
    set_extra_rows("2025-01-10,106,bump,packer,,,\n2026-12-01,106,layoff,,,,")
    expect ask("recall packer") == printed("""
      Recall to packer, by plant seniority on 2027-01-08
      #  Worker               Days  If declined                                 Notes
      1  Elena Rossi (105)   3,761  keeps rights (lower-paid)                   laid off, frozen, ends 2028-03-02
      2  Femi Adeyemi (106)  3,063  keeps rights (lower-paid) until 2027-01-10  laid off, ends 2028-12-01
      3  Ines Costa (109)    1,699  loses seniority                             laid off, frozen, ends 2028-03-12
      """)
    expect ask("fill packer=2") == printed("""
      Recalls on 2027-01-08
      #  Opening       Worker              From      If declined
      1  packer (new)  Elena Rossi (105)   laid off  keeps rights (lower-paid)
      2  packer (new)  Femi Adeyemi (106)  laid off  keeps rights (lower-paid) until 2027-01-10
      """)
  })
}

test "a return or a transfer ends the right to return" with scenarios {
  with_example(() => {
    set_extra_rows("""
      {bun_line_cut}
      2027-06-07,106,accept,bread-oven,,,
      2027-06-07,101,transfer,bread-oven,,,
      """)
    expect ask_on("2027-07-07", "lists") == printed("""
      By plant seniority on 2027-07-07
      #  Worker               Days  Job          Notes
      1  Ana Ruiz (101)      6,666  bread-oven
      2  Ben Okafor (102)    5,777  bun-mixer    laid off, ends 2029-01-08
      3  Dev Patel (104)     4,902  packer
      4  Carla Novak (103)   4,902  bread-mixer
      5  Elena Rossi (105)   3,761  bun-oven     laid off, frozen, ends 2028-03-02
      6  Femi Adeyemi (106)  3,243  bread-oven
      7  Grace Lin (107)     3,047  packer       laid off, ends 2029-01-08
      8  Ines Costa (109)    1,699  packer       laid off, frozen, ends 2028-03-12

      By seniority in bread on 2027-07-07
      #  Worker               Days  Job          Notes
      1  Ana Ruiz (101)      5,934  bread-oven
      2  Carla Novak (103)   4,902  bread-mixer
      3  Femi Adeyemi (106)  2,442  bread-oven

      By seniority in buns on 2027-07-07
      #  Worker              Days  Job         Notes
      1  Ben Okafor (102)   5,597  bun-mixer   laid off, frozen, ends 2029-01-08
      2  Elena Rossi (105)  3,577  bun-oven    laid off, frozen, ends 2028-03-02
      3  Ana Ruiz (101)       732  bread-oven  frozen, ends 2030-01-08

      By seniority in shipping on 2027-07-07
      #  Worker               Days  Job         Notes
      1  Dev Patel (104)     4,902  packer
      2  Grace Lin (107)     2,867  packer      laid off, frozen, ends 2029-01-08
      3  Ines Costa (109)    1,515  packer      laid off, frozen, ends 2028-03-12
      4  Femi Adeyemi (106)    150  bread-oven  frozen, ends 2030-06-07

      Seniority ended
      Worker            Notes
      Hugo Meyer (108)  declined recall on 2026-09-09
      """)
  })
}

test "reopening the example's bun line" with scenarios {
  with_example(() => {
    set_extra_rows(bun_line_cut)
    expect ask_on("2027-06-07", "fill bun-oven=2 bun-mixer") == printed("""
      Recalls on 2027-06-07
      #  Opening              Worker              From        If declined
      1  bun-mixer (new)      Ben Okafor (102)    laid off    loses seniority
      2  bun-oven (new)       Elena Rossi (105)   laid off    loses seniority
      3  bun-oven (new)       Ana Ruiz (101)      bread-oven  loses right to return
      4  bread-oven (step 3)  Femi Adeyemi (106)  packer      loses right to return
      5  packer (step 4)      Grace Lin (107)     laid off    loses seniority
      """)
  })
}

test "at equal pay, Elena gets her own job back and Ines the other" with scenarios {
  with_example(() => {
    set_extra_rows("2026-10-01,105,qualify,bread-oven,,,\n2026-10-01,109,qualify,bread-oven,,,")
    expect ask("fill bun-oven bread-oven") == printed("""
      Recalls on 2027-01-08
      #  Opening           Worker             From      If declined
      1  bun-oven (new)    Elena Rossi (105)  laid off  loses seniority
      2  bread-oven (new)  Ines Costa (109)   laid off  loses seniority
      """)
  })
}

test "openings that nobody can take are still open" with scenarios {
  with_example(() => {
    set_extra_rows("{bun_line_cut}\n2027-06-01,109,accept,packer,20,,")
    expect ask_on("2027-06-07", "fill packer=2 bread-oven bun-mixer=2 packer --without 105")
      == printed("""
        Recalls on 2027-06-07
        #  Opening           Worker              From              If declined
        1  bun-mixer (new)   Ben Okafor (102)    laid off          loses seniority
        2  bread-oven (new)  Femi Adeyemi (106)  packer            loses right to return
        3  packer (new)      Grace Lin (107)     laid off          loses seniority
        4  packer (new)      Ines Costa (109)    temporary recall  loses seniority

        Still open: bun-mixer=1, packer=2
        """)
  })
}

test "nobody is recalled on the day that their right ends" with scenarios {
  with_example(() => {
    set_extra_rows("{bun_line_cut}\n2027-03-01,105,accept,packer,,,")
    expect ask_on("2029-01-08", "fill bun-oven=2 bread-oven") == printed("""
      Recalls on 2029-01-08
      #  Opening         Worker             From    If declined
      1  bun-oven (new)  Elena Rossi (105)  packer  loses right to return

      Still open: bread-oven=1, bun-oven=1, packer=1
      """)
  })
}

test "what fill is asked for is checked, and may come to nothing" with scenarios {
  with_example(() => {
    expect ask("fill packer=0") == printed("Recalls on 2027-01-08: nobody")
    expect ask("fill packer --without 105 --without 108 --without 109")
      == printed("Recalls on 2027-01-08: nobody\n\nStill open: packer=1")
    expect ask("fill packer --without 110")
      == refusal("on 2027-01-08, worker 110 hasn't been hired")
    expect ask("fill packer=-1") == refusal("the agreement has no job named packer=-1")
    expect ask("fill").exit_code == 2
    expect ask("fill packer --without Elena").exit_code == 2
  })
}

test "a job whose name looks like JOB=N is filled by its name" with scenarios {
  with_example(() => {
    rename_bun_mixer("packer=3")
    expect ask("fill packer=3 packer=3=1").stdout.ends_with("Still open: packer=3=2\n")
  })
}

test "Jo, who was hired on the same day as Grace, displaces her by lot" with scenarios {
  with_example(() => {
    set_extra_rows("2019-03-04,110,hire,bun-mixer,,Jo Kim,0\n2020-01-06,110,qualify,packer,,,")
    expect ask("cut bun-mixer=1") == printed("""
      Displacements on 2027-01-08
      #  Worker           Loses            Outcome
      1  Jo Kim (110)     bun-mixer (cut)  displaces Grace Lin (107) as packer (plant seniority: wins a tie)
      2  Grace Lin (107)  packer (step 1)  laid off

      Laid off
      Worker           Job
      Grace Lin (107)  packer
      """)
  })
}

test "Ana takes a better-paid job in another department, if the agreement allows" with scenarios {
  with_example(() => {
    change_agreement(`"department_first", "upward": false`, `"plant_wide", "upward": true`)
    set_extra_rows("2026-10-01,101,qualify,bread-mixer,,,\n2026-10-01,103,qualify,packer,,,")
    expect ask("cut bun-oven") == printed("""
      Displacements on 2027-01-08
      #  Worker             Loses                 Outcome
      1  Ana Ruiz (101)     bun-oven (cut)        displaces Carla Novak (103) as bread-mixer (seniority in bread: 5,754 to 4,722)
      2  Carla Novak (103)  bread-mixer (step 1)  displaces Grace Lin (107) as packer (plant seniority: 4,722 to 2,867)
      3  Grace Lin (107)    packer (step 2)       laid off

      Laid off
      Worker           Job
      Grace Lin (107)  packer
      """)
  })
}

test "Carla displaces Ben from a vacancy, rather than take the one kept for Femi" with scenarios {
  with_example(() => {
    set_extra_rows("""
      2026-10-01,102,qualify,bread-oven,,,
      2026-10-01,103,qualify,bread-oven,,,
      2026-12-01,106,layoff,,,,
      """)
    expect ask("cut bun-mixer bread-mixer --vacant bread-oven=2") == printed("""
      Displacements on 2027-01-08
      #  Worker             Loses                Outcome
      1  Ben Okafor (102)   bun-mixer (cut)      takes a vacancy as bread-oven
      2  Carla Novak (103)  bread-mixer (cut)    displaces Ben Okafor (102) as bread-oven (seniority in bread: 4,722 to -)
      3  Ben Okafor (102)   bread-oven (step 2)  laid off

      Laid off
      Worker            Job
      Ben Okafor (102)  bun-mixer

      Still vacant: bread-oven=1
      """)
  })
}

test "a vacancy is kept for Femi, who may return to it, while Ben is laid off" with scenarios {
  with_example(() => {
    set_extra_rows("2026-12-01,106,bump,packer,,,\n2026-10-01,102,qualify,bread-oven,,,")
    expect ask("cut bun-mixer --vacant bread-oven") == printed("""
      Displacements on 2027-01-08
      #  Worker            Loses            Outcome
      1  Ben Okafor (102)  bun-mixer (cut)  laid off

      Laid off
      Worker            Job
      Ben Okafor (102)  bun-mixer

      Still vacant: bread-oven=1
      """)
  })
}

test "if one refusal is allowed, Hugo has used his and Ines hasn't" with scenarios {
  with_example(() => {
    change_agreement(`"others_allowed": 0`, `"others_allowed": 1`)
    expect ask("recall packer --days 31") == printed("""
      Recall to packer for 31 days, by plant seniority on 2027-01-08
      #  Worker              Days  If declined                Notes
      1  Elena Rossi (105)  3,761  keeps rights (lower-paid)  laid off, frozen, ends 2028-03-02
      2  Hugo Meyer (108)   1,787  loses seniority            laid off, frozen, ends 2028-03-02
      3  Ines Costa (109)   1,699  uses an allowed refusal    laid off, frozen, ends 2028-03-12
      """)
  })
}

test "Ana is told that her seniority in bread lapses before her recall rights" with scenarios {
  with_example(() => {
    set_extra_rows("2026-12-01,101,layoff,,,,")
    expect ask("recall bread-oven") == printed("""
      Recall to bread-oven, by seniority in bread on 2027-01-08
      #  Worker           Days  If declined      Notes
      1  Ana Ruiz (101)  5,754  loses seniority  laid off, frozen, ends 2028-12-01, seniority in bread lapses 2028-01-06
      """)
  })
}

test "Dev, who left and was rehired, starts again at the foot of the lists" with scenarios {
  with_example(() => {
    set_extra_rows("""
      2026-10-01,104,leave,,,,
      2026-10-01,107,leave,,,,
      2026-12-01,104,hire,bun-oven,,Dev Patel,1
      """)
    expect ask("lists") == printed("""
      By plant seniority on 2027-01-08
      #  Worker               Days  Job          Notes
      1  Ana Ruiz (101)      6,486  bun-oven
      2  Ben Okafor (102)    5,597  bun-mixer
      3  Carla Novak (103)   4,722  bread-mixer
      4  Elena Rossi (105)   3,761  bun-oven     laid off, frozen, ends 2028-03-02
      5  Femi Adeyemi (106)  3,063  bread-oven
      6  Ines Costa (109)    1,699  packer       laid off, frozen, ends 2028-03-12
      7  Dev Patel (104)        38  bun-oven

      By seniority in bread on 2027-01-08
      #  Worker               Days  Job          Notes
      1  Ana Ruiz (101)      5,754  bun-oven     frozen, ends 2028-01-06
      2  Carla Novak (103)   4,722  bread-mixer
      3  Femi Adeyemi (106)  2,412  bread-oven

      By seniority in buns on 2027-01-08
      #  Worker              Days  Job        Notes
      1  Ben Okafor (102)   5,597  bun-mixer
      2  Elena Rossi (105)  3,577  bun-oven   laid off, frozen, ends 2028-03-02
      3  Ana Ruiz (101)       732  bun-oven
      4  Dev Patel (104)       38  bun-oven

      By seniority in shipping on 2027-01-08
      #  Worker             Days  Job     Notes
      1  Ines Costa (109)  1,515  packer  laid off, frozen, ends 2028-03-12

      Seniority ended
      Worker            Notes
      Grace Lin (107)   left on 2026-10-01
      Hugo Meyer (108)  declined recall on 2026-09-09
      """)
  })
}

test "Elena is sent to the bread oven, since Ben is ahead of her for her own job" with scenarios {
  with_example(() => {
    set_extra_rows("""
      2026-10-01,105,qualify,bread-oven,,,
      2026-10-01,102,qualify,bun-oven,,,
      2026-12-01,102,layoff,,,,
      """)
    expect ask("fill bread-oven bun-oven=2") == printed("""
      Recalls on 2027-01-08
      #  Opening           Worker             From      If declined
      1  bread-oven (new)  Elena Rossi (105)  laid off  loses seniority
      2  bun-oven (new)    Ben Okafor (102)   laid off  keeps rights (lower-paid)

      Still open: bun-oven=1
      """)
  })
}

// Changes one byte of the text, or cuts it off there.
fn damaged(text: Str, position: u16, new_byte: u8?) -> Text {
  var bytes = copy text.bytes
  at = Int(position) % bytes.size
  if new_byte is some(byte) { bytes[at] = byte } else { bytes.truncate(at) }
  bytes.utf8_lossy()
}

test "damaged input is answered or refused, without a panic" (in_terms: Bool, at: u16, byte: u8?) {
  terms_text = if in_terms { damaged(example_agreement, at, byte) } else { example_agreement }
  events_text = if in_terms { example_history } else { damaged(example_history, at, byte) }
  roster = replay(
    Agreement.parse(terms_text),
    history.parse(events_text),
    day("2027-01-08"),
  ) catch _ {
    return
  }

  expect report.lists(roster).starts_with("By plant seniority")
}
