// Runs `fill` on the example.
import server/scenarios
import ../main { ask, ask_on, bun_line_cut, printed, refusal, set_extra_rows, with_example }

test "reopening the example's bun line" with scenarios {
  with_example(() => {
    set_extra_rows(bun_line_cut)
    expect ask_on("2027-06-07", "fill bun-oven=2 bun-mixer") == printed("""
      Recalls on 2027-06-07
      #  Opening              Worker              From        If declined
      1  bun-mixer (new)      Ben Okafor (102)    laid off    loses seniority
      2  bun-oven (new)       Elena Rossi (105)   laid off    loses seniority
      3  bun-oven (new)       Ana Ruiz (101)      bread-oven  loses right to return
      4  bread-oven (step 3)  Femi Adeyemi (106)  packer      loses right to return
      5  packer (step 4)      Grace Lin (107)     laid off    loses seniority
      """)
  })
}

test "at equal pay, Elena gets her own job back and Ines the other" with scenarios {
  with_example(() => {
    set_extra_rows("2026-10-01,105,qualify,bread-oven,,,\n2026-10-01,109,qualify,bread-oven,,,")
    expect ask("fill bun-oven bread-oven") == printed("""
      Recalls on 2027-01-08
      #  Opening           Worker             From      If declined
      1  bun-oven (new)    Elena Rossi (105)  laid off  loses seniority
      2  bread-oven (new)  Ines Costa (109)   laid off  loses seniority
      """)
  })
}

test "Elena is sent to the bread oven, since Ben is ahead of her for her own job" with scenarios {
  with_example(() => {
    set_extra_rows("""
      2026-10-01,105,qualify,bread-oven,,,
      2026-10-01,102,qualify,bun-oven,,,
      2026-12-01,102,layoff,,,,
      """)
    expect ask("fill bread-oven bun-oven=2") == printed("""
      Recalls on 2027-01-08
      #  Opening           Worker             From      If declined
      1  bread-oven (new)  Elena Rossi (105)  laid off  loses seniority
      2  bun-oven (new)    Ben Okafor (102)   laid off  keeps rights (lower-paid)

      Still open: bun-oven=1
      """)
  })
}

test "openings that nobody can take are still open" with scenarios {
  with_example(() => {
    set_extra_rows("{bun_line_cut}\n2027-06-01,109,accept,packer,20,,")
    expect ask_on("2027-06-07", "fill packer=2 bread-oven bun-mixer=2 packer --without 105")
      == printed("""
        Recalls on 2027-06-07
        #  Opening           Worker              From              If declined
        1  bun-mixer (new)   Ben Okafor (102)    laid off          loses seniority
        2  bread-oven (new)  Femi Adeyemi (106)  packer            loses right to return
        3  packer (new)      Grace Lin (107)     laid off          loses seniority
        4  packer (new)      Ines Costa (109)    temporary recall  loses seniority

        Still open: bun-mixer=1, packer=2
        """)
  })
}

test "nobody is recalled on the day that their right ends" with scenarios {
  with_example(() => {
    set_extra_rows("{bun_line_cut}\n2027-03-01,105,accept,packer,,,")
    expect ask_on("2029-01-08", "fill bun-oven=2 bread-oven") == printed("""
      Recalls on 2029-01-08
      #  Opening         Worker             From    If declined
      1  bun-oven (new)  Elena Rossi (105)  packer  loses right to return

      Still open: bread-oven=1, bun-oven=1, packer=1
      """)
  })
}

test "what fill is asked for is checked, and may come to nothing" with scenarios {
  with_example(() => {
    expect ask("fill packer=0") == printed("Recalls on 2027-01-08: nobody")
    expect ask("fill packer --without 105 --without 108 --without 109")
      == printed("Recalls on 2027-01-08: nobody\n\nStill open: packer=1")
    expect ask("fill packer --without 110")
      == refusal("on 2027-01-08, worker 110 hasn't been hired")
    expect ask("fill packer=-1") == refusal("the agreement has no job named packer=-1")
    expect ask("fill").exit_code == 2
    expect ask("fill packer --without Elena").exit_code == 2
  })
}
