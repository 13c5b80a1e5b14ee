// Runs `lists` on the example.
import server/scenarios { CommandResult }
import ../main { ask, ask_on, bun_line_cut, printed, set_extra_rows, with_example }

const expected_lists: Str = embed "../../test/lists.out"

test "the example's lists" with scenarios {
  with_example(() => {
    expect ask("lists") == CommandResult { stdout: expected_lists }
  })
}

test "Dev, who left and was rehired, starts again at the foot of the lists" with scenarios {
  with_example(() => {
    set_extra_rows("""
      2026-10-01,104,leave,,,,
      2026-10-01,107,leave,,,,
      2026-12-01,104,hire,bun-oven,,Dev Patel,1
      """)
    expect ask("lists") == printed("""
      By plant seniority on 2027-01-08
      #  Worker               Days  Job          Notes
      1  Ana Ruiz (101)      6,486  bun-oven
      2  Ben Okafor (102)    5,597  bun-mixer
      3  Carla Novak (103)   4,722  bread-mixer
      4  Elena Rossi (105)   3,761  bun-oven     laid off, frozen, ends 2028-03-02
      5  Femi Adeyemi (106)  3,063  bread-oven
      6  Ines Costa (109)    1,699  packer       laid off, frozen, ends 2028-03-12
      7  Dev Patel (104)        38  bun-oven

      By seniority in bread on 2027-01-08
      #  Worker               Days  Job          Notes
      1  Ana Ruiz (101)      5,754  bun-oven     frozen, ends 2028-01-06
      2  Carla Novak (103)   4,722  bread-mixer
      3  Femi Adeyemi (106)  2,412  bread-oven

      By seniority in buns on 2027-01-08
      #  Worker              Days  Job        Notes
      1  Ben Okafor (102)   5,597  bun-mixer
      2  Elena Rossi (105)  3,577  bun-oven   laid off, frozen, ends 2028-03-02
      3  Ana Ruiz (101)       732  bun-oven
      4  Dev Patel (104)       38  bun-oven

      By seniority in shipping on 2027-01-08
      #  Worker             Days  Job     Notes
      1  Ines Costa (109)  1,515  packer  laid off, frozen, ends 2028-03-12

      Seniority ended
      Worker            Notes
      Grace Lin (107)   left on 2026-10-01
      Hugo Meyer (108)  declined recall on 2026-09-09
      """)
  })
}

test "a temporary recall that no row ends runs out, and recall rights then lapse" with scenarios {
  with_example(() => {
    set_extra_rows("2027-01-04,109,accept,packer,5,,")
    notice = ask_on("2030-01-08", "lists").stdout
    expect notice.count("Ines Costa") == 1
    expect notice.ends_with("Ines Costa (109)   recall rights lapsed on 2028-03-17\n")
  })
}

test "a right to return outlasts a layoff, but not a refusal to return" with scenarios {
  with_example(() => {
    set_extra_rows("""
      {bun_line_cut}
      2027-03-01,106,layoff,,,,
      2027-04-05,106,decline,packer,,,
      2027-05-03,101,decline,bun-oven,,,
      2027-05-10,105,accept,packer,,,
      """)
    expect ask_on("2027-06-07", "lists") == printed("""
      By plant seniority on 2027-06-07
      #  Worker               Days  Job          Notes
      1  Ana Ruiz (101)      6,636  bread-oven
      2  Ben Okafor (102)    5,747  bun-mixer    laid off, ends 2029-01-08
      3  Dev Patel (104)     4,872  packer
      4  Carla Novak (103)   4,872  bread-mixer
      5  Elena Rossi (105)   3,789  packer       may return to bun-oven until 2029-05-10
      6  Femi Adeyemi (106)  3,213  packer       laid off, ends 2029-03-01, may return to bread-oven until 2029-01-08
      7  Grace Lin (107)     3,017  packer       laid off, ends 2029-01-08
      8  Ines Costa (109)    1,699  packer       laid off, frozen, ends 2028-03-12

      By seniority in bread on 2027-06-07
      #  Worker               Days  Job          Notes
      1  Ana Ruiz (101)      5,904  bread-oven
      2  Carla Novak (103)   4,872  bread-mixer
      3  Femi Adeyemi (106)  2,412  packer       laid off, frozen, ends 2029-03-01

      By seniority in buns on 2027-06-07
      #  Worker              Days  Job         Notes
      1  Ben Okafor (102)   5,597  bun-mixer   laid off, frozen, ends 2029-01-08
      2  Elena Rossi (105)  3,577  packer      frozen, ends 2030-05-10
      3  Ana Ruiz (101)       732  bread-oven  frozen, ends 2030-01-08

      By seniority in shipping on 2027-06-07
      #  Worker               Days  Job     Notes
      1  Dev Patel (104)     4,872  packer
      2  Grace Lin (107)     2,867  packer  laid off, frozen, ends 2029-01-08
      3  Ines Costa (109)    1,515  packer  laid off, frozen, ends 2028-03-12
      4  Femi Adeyemi (106)     52  packer  laid off, frozen, ends 2029-03-01
      5  Elena Rossi (105)      28  packer

      Seniority ended
      Worker            Notes
      Hugo Meyer (108)  declined recall on 2026-09-09
      """)
  })
}

test "a return or a transfer ends the right to return" with scenarios {
  with_example(() => {
    set_extra_rows("""
      {bun_line_cut}
      2027-06-07,106,accept,bread-oven,,,
      2027-06-07,101,transfer,bread-oven,,,
      """)
    expect ask_on("2027-07-07", "lists") == printed("""
      By plant seniority on 2027-07-07
      #  Worker               Days  Job          Notes
      1  Ana Ruiz (101)      6,666  bread-oven
      2  Ben Okafor (102)    5,777  bun-mixer    laid off, ends 2029-01-08
      3  Dev Patel (104)     4,902  packer
      4  Carla Novak (103)   4,902  bread-mixer
      5  Elena Rossi (105)   3,761  bun-oven     laid off, frozen, ends 2028-03-02
      6  Femi Adeyemi (106)  3,243  bread-oven
      7  Grace Lin (107)     3,047  packer       laid off, ends 2029-01-08
      8  Ines Costa (109)    1,699  packer       laid off, frozen, ends 2028-03-12

      By seniority in bread on 2027-07-07
      #  Worker               Days  Job          Notes
      1  Ana Ruiz (101)      5,934  bread-oven
      2  Carla Novak (103)   4,902  bread-mixer
      3  Femi Adeyemi (106)  2,442  bread-oven

      By seniority in buns on 2027-07-07
      #  Worker              Days  Job         Notes
      1  Ben Okafor (102)   5,597  bun-mixer   laid off, frozen, ends 2029-01-08
      2  Elena Rossi (105)  3,577  bun-oven    laid off, frozen, ends 2028-03-02
      3  Ana Ruiz (101)       732  bread-oven  frozen, ends 2030-01-08

      By seniority in shipping on 2027-07-07
      #  Worker               Days  Job         Notes
      1  Dev Patel (104)     4,902  packer
      2  Grace Lin (107)     2,867  packer      laid off, frozen, ends 2029-01-08
      3  Ines Costa (109)    1,515  packer      laid off, frozen, ends 2028-03-12
      4  Femi Adeyemi (106)    150  bread-oven  frozen, ends 2030-06-07

      Seniority ended
      Worker            Notes
      Hugo Meyer (108)  declined recall on 2026-09-09
      """)
  })
}
