// Runs `recall` on the example.
import server/scenarios { CommandResult }
import ../main {
  ask, ask_on, bun_line_cut, change_agreement, printed, refusal, set_extra_rows, with_example,
}

const expected_recall: Str = embed "../../test/recall.out"

test "the example's order of recall" with scenarios {
  with_example(() => {
    expect ask("recall") == CommandResult { stdout: expected_recall }
    expect ask("recall packer --days 10").stdout.count("keeps rights (temporary)") == 2
    expect ask("recall packer bun-oven").stdout
      == ask("recall packer").stdout + "\n" + ask("recall bun-oven").stdout
    expect ask("recall taster") == refusal("the agreement has no job named taster")
  })
}

test "if one refusal is allowed, Hugo has used his and Ines hasn't" with scenarios {
  with_example(() => {
    change_agreement(`"others_allowed": 0`, `"others_allowed": 1`)
    expect ask("recall packer --days 31") == printed("""
      Recall to packer for 31 days, by plant seniority on 2027-01-08
      #  Worker              Days  If declined                Notes
      1  Elena Rossi (105)  3,761  keeps rights (lower-paid)  laid off, frozen, ends 2028-03-02
      2  Hugo Meyer (108)   1,787  loses seniority            laid off, frozen, ends 2028-03-02
      3  Ines Costa (109)   1,699  uses an allowed refusal    laid off, frozen, ends 2028-03-12
      """)
  })
}

test "an offer is shown as safe to decline only up to the agreement's 30 days" with scenarios {
  with_example(() => {
    expect ask("recall bun-oven --days 30") == printed("""
      Recall to bun-oven for 30 days, by seniority in buns on 2027-01-08
      #  Worker              Days  If declined               Notes
      1  Elena Rossi (105)  3,577  keeps rights (temporary)  laid off, frozen, ends 2028-03-02
      """)
    expect ask("recall bun-oven --days 31") == printed("""
      Recall to bun-oven for 31 days, by seniority in buns on 2027-01-08
      #  Worker              Days  If declined      Notes
      1  Elena Rossi (105)  3,577  loses seniority  laid off, frozen, ends 2028-03-02
      """)
    expect ask("recall bun-oven --days 0").exit_code == 2
  })
}

test "Ana is told that her seniority in bread lapses before her recall rights" with scenarios {
  with_example(() => {
    set_extra_rows("2026-12-01,101,layoff,,,,")
    expect ask("recall bread-oven") == printed("""
      Recall to bread-oven, by seniority in bread on 2027-01-08
      #  Worker           Days  If declined      Notes
      1  Ana Ruiz (101)  5,754  loses seniority  laid off, frozen, ends 2028-12-01, seniority in bread lapses 2028-01-06
      """)
  })
}

test "Femi is told when he stops being free to decline packing" with scenarios {
  with_example(() => {
    set_extra_rows("2025-01-10,106,bump,packer,,,\n2026-12-01,106,layoff,,,,")
    expect ask("recall packer") == printed("""
      Recall to packer, by plant seniority on 2027-01-08
      #  Worker               Days  If declined                                 Notes
      1  Elena Rossi (105)   3,761  keeps rights (lower-paid)                   laid off, frozen, ends 2028-03-02
      2  Femi Adeyemi (106)  3,063  keeps rights (lower-paid) until 2027-01-10  laid off, ends 2028-12-01
      3  Ines Costa (109)    1,699  loses seniority                             laid off, frozen, ends 2028-03-12
      """)
    expect ask("fill packer=2") == printed("""
      Recalls on 2027-01-08
      #  Opening       Worker              From      If declined
      1  packer (new)  Elena Rossi (105)   laid off  keeps rights (lower-paid)
      2  packer (new)  Femi Adeyemi (106)  laid off  keeps rights (lower-paid) until 2027-01-10
      """)
  })
}

test "ten days of temporary work earn ten days of seniority and of recall rights" with scenarios {
  with_example(() => {
    expect ask("recall packer") == printed("""
      Recall to packer, by plant seniority on 2027-01-08
      #  Worker              Days  If declined                Notes
      1  Elena Rossi (105)  3,761  keeps rights (lower-paid)  laid off, frozen, ends 2028-03-02
      2  Ines Costa (109)   1,699  loses seniority            laid off, frozen, ends 2028-03-12
      """)
  })
}

test "a notice says when temporary work ends, once it's extended or ended early" with scenarios {
  with_example(() => {
    set_extra_rows("""
      2027-01-04,105,accept,packer,10,Elena Rossi,
      2027-01-04,109,accept,packer,3,,
      2027-01-06,109,accept,packer,5,,
      2027-01-07,105,layoff,packer,,Elena Rossi,
      """)
    expect ask("recall packer") == printed("""
      Recall to packer, by plant seniority on 2027-01-08
      #  Worker              Days  If declined                Notes
      1  Elena Rossi (105)  3,764  keeps rights (lower-paid)  laid off, frozen, ends 2028-03-05
      2  Ines Costa (109)   1,703  loses seniority            on temporary recall as packer until 2027-01-11, ends 2028-03-19
      """)
  })
}

test "those who may return are in their home job's order of recall" with scenarios {
  with_example(() => {
    set_extra_rows("""
      {bun_line_cut}
      2027-02-01,109,qualify,bread-oven,,,
      2027-03-01,105,accept,packer,,,
      """)
    expect ask_on("2027-06-07", "recall bread-oven bun-oven") == printed("""
      Recall to bread-oven, by seniority in bread on 2027-06-07
      #  Worker               Days  If declined            Notes
      1  Femi Adeyemi (106)  2,412  loses right to return  working as packer, frozen, ends 2029-01-08
      2  Ines Costa (109)        -  loses seniority        laid off, ends 2028-03-12

      Recall to bun-oven, by seniority in buns on 2027-06-07
      #  Worker              Days  If declined            Notes
      1  Elena Rossi (105)  3,577  loses right to return  working as packer, frozen, ends 2029-03-01
      2  Ana Ruiz (101)       732  loses right to return  working as bread-oven, frozen, ends 2029-01-08
      """)
  })
}

test "nobody in a regular job is called to temporary work" with scenarios {
  with_example(() => {
    set_extra_rows("{bun_line_cut}\n2027-02-01,109,qualify,bread-oven,,,")
    expect ask_on("2027-06-07", "recall bread-oven --days 10") == printed("""
      Recall to bread-oven for 10 days, by seniority in bread on 2027-06-07
      #  Worker            Days  If declined               Notes
      1  Ines Costa (109)     -  keeps rights (temporary)  laid off, ends 2028-03-12
      """)
  })
}
