// Runs `cut` on the example with --vacant and --without.
import server/scenarios
import ../main {
  ask, change_agreement, printed, refusal, rename_bun_mixer, set_extra_rows, with_example,
}

test "a vacancy at the bread oven saves Grace's job" with scenarios {
  with_example(() => {
    expect ask("cut bun-mixer bun-oven --vacant bread-oven") == printed("""
      Displacements on 2027-01-08
      #  Worker            Loses            Outcome
      1  Ana Ruiz (101)    bun-oven (cut)   takes a vacancy as bread-oven
      2  Ben Okafor (102)  bun-mixer (cut)  laid off

      Laid off
      Worker            Job
      Ben Okafor (102)  bun-mixer
      """)
  })
}

test "vacancies add up, and those that are left are counted" with scenarios {
  with_example(() => {
    set_extra_rows("2026-11-02,102,qualify,bread-oven,,,")
    expect ask(
      "cut bun-mixer bun-oven --vacant bread-oven=2 --vacant bread-mixer --vacant bread-oven"
    )
      == printed("""
        Displacements on 2027-01-08
        #  Worker            Loses            Outcome
        1  Ana Ruiz (101)    bun-oven (cut)   takes a vacancy as bread-oven
        2  Ben Okafor (102)  bun-mixer (cut)  takes a vacancy as bread-oven

        Laid off: nobody

        Still vacant: bread-mixer=1, bread-oven=1
        """)
  })
}

test "a better-paid vacancy is left, if the agreement allows no move upward" with scenarios {
  with_example(() => {
    set_extra_rows("2026-11-02,101,qualify,bread-mixer,,,")
    expect ask("cut bun-mixer bun-oven --vacant bread-mixer") == printed("""
      Displacements on 2027-01-08
      #  Worker              Loses                Outcome
      1  Ana Ruiz (101)      bun-oven (cut)       displaces Femi Adeyemi (106) as bread-oven (seniority in bread: 5,754 to 2,412)
      2  Ben Okafor (102)    bun-mixer (cut)      laid off
      3  Femi Adeyemi (106)  bread-oven (step 1)  displaces Grace Lin (107) as packer (plant seniority: 3,063 to 2,867)
      4  Grace Lin (107)     packer (step 3)      laid off

      Laid off
      Worker            Job
      Ben Okafor (102)  bun-mixer
      Grace Lin (107)   packer

      Still vacant: bread-mixer=1
      """)
  })
}

test "a vacancy in a job that nobody holds goes to whoever moves first" with scenarios {
  with_example(() => {
    loader = `, { "name": "loader", "department": "shipping", "rate": 21.00, "seniority": "plant" }`
    change_agreement(`"plant" }`, `"plant" }` + loader)
    set_extra_rows("2026-11-02,106,qualify,loader,,,\n2026-11-02,107,qualify,loader,,,")
    expect ask("cut bun-oven --vacant loader") == printed("""
      Displacements on 2027-01-08
      #  Worker              Loses                Outcome
      1  Ana Ruiz (101)      bun-oven (cut)       displaces Femi Adeyemi (106) as bread-oven (seniority in bread: 5,754 to 2,412)
      2  Femi Adeyemi (106)  bread-oven (step 1)  displaces Grace Lin (107) as packer (plant seniority: 3,063 to 2,867)
      3  Grace Lin (107)     packer (step 2)      takes a vacancy as loader

      Laid off: nobody
      """)
    expect ask("cut bun-oven packer=1 --vacant loader") == printed("""
      Displacements on 2027-01-08
      #  Worker              Loses                Outcome
      1  Ana Ruiz (101)      bun-oven (cut)       displaces Femi Adeyemi (106) as bread-oven (seniority in bread: 5,754 to 2,412)
      2  Femi Adeyemi (106)  bread-oven (step 1)  takes a vacancy as loader
      3  Grace Lin (107)     packer (cut)         laid off

      Laid off
      Worker           Job
      Grace Lin (107)  packer
      """)
  })
}

test "what's still vacant comes after the temporary recalls that end" with scenarios {
  with_example(() => {
    set_extra_rows("2027-01-04,109,accept,packer,10,,")
    expect ask("cut packer=1 --vacant bread-oven=0 --vacant bread-mixer=2") == printed("""
      Displacements on 2027-01-08
      #  Worker           Loses         Outcome
      1  Grace Lin (107)  packer (cut)  laid off

      Laid off
      Worker           Job
      Grace Lin (107)  packer

      Temporary recall ends for Ines Costa (109)

      Still vacant: bread-mixer=2
      """)
  })
}

test "Femi doesn't get the vacancy that Elena has a right to, but does get Ines's" with scenarios {
  with_example(() => {
    expect ask("cut bun-oven --vacant packer").stdout
      == ask("cut bun-oven").stdout + "\nStill vacant: packer=1\n"
    expect ask("cut bun-oven --vacant packer=2").stdout
      .ends_with("takes a vacancy as packer\n\nLaid off: nobody\n\nStill vacant: packer=1\n")
  })
}

test "a vacancy is kept for Femi, who may return to it, while Ben is laid off" with scenarios {
  with_example(() => {
    set_extra_rows("2026-12-01,106,bump,packer,,,\n2026-10-01,102,qualify,bread-oven,,,")
    expect ask("cut bun-mixer --vacant bread-oven") == printed("""
      Displacements on 2027-01-08
      #  Worker            Loses            Outcome
      1  Ben Okafor (102)  bun-mixer (cut)  laid off

      Laid off
      Worker            Job
      Ben Okafor (102)  bun-mixer

      Still vacant: bread-oven=1
      """)
  })
}

test "Carla displaces Ben from a vacancy, rather than take the one kept for Femi" with scenarios {
  with_example(() => {
    set_extra_rows("""
      2026-10-01,102,qualify,bread-oven,,,
      2026-10-01,103,qualify,bread-oven,,,
      2026-12-01,106,layoff,,,,
      """)
    expect ask("cut bun-mixer bread-mixer --vacant bread-oven=2") == printed("""
      Displacements on 2027-01-08
      #  Worker             Loses                Outcome
      1  Ben Okafor (102)   bun-mixer (cut)      takes a vacancy as bread-oven
      2  Carla Novak (103)  bread-mixer (cut)    displaces Ben Okafor (102) as bread-oven (seniority in bread: 4,722 to -)
      3  Ben Okafor (102)   bread-oven (step 2)  laid off

      Laid off
      Worker            Job
      Ben Okafor (102)  bun-mixer

      Still vacant: bread-oven=1
      """)
  })
}

test "Femi takes the vacancy once Elena has said no" with scenarios {
  with_example(() => {
    expect ask("cut bun-oven --vacant packer --without 105") == printed("""
      Displacements on 2027-01-08
      #  Worker              Loses                Outcome
      1  Ana Ruiz (101)      bun-oven (cut)       displaces Femi Adeyemi (106) as bread-oven (seniority in bread: 5,754 to 2,412)
      2  Femi Adeyemi (106)  bread-oven (step 1)  takes a vacancy as packer

      Laid off: nobody
      """)
  })
}

test "whom a cut leaves out is read and checked as in fill" with scenarios {
  with_example(() => {
    // Hugo's seniority has ended, and Ana, Femi and Grace are in no order of recall.
    others = "--without 108 --without 101 --without 106 --without 107 --without 107"
    expect ask("cut bun-oven --vacant packer {others}") == ask("cut bun-oven --vacant packer")
    expect ask("cut bun-oven --without 105") == ask("cut bun-oven")
    expect ask("cut bun-oven --without 110")
      == refusal("on 2027-01-08, worker 110 hasn't been hired")
    expect ask("cut bagger --without 110") == ask("fill bagger --without 110")
    expect ask("cut bun-oven --without Elena").exit_code == 2
  })
}

test "what's named as vacant is checked, and read as an argument of fill is" with scenarios {
  with_example(() => {
    expect ask("cut bread-oven=1 --vacant bread-oven")
      == refusal("bread-oven can't be both cut and vacant")
    expect ask("cut bun-oven --vacant bagger") == refusal("the agreement has no job named bagger")
    expect ask("cut bun-oven --vacant packer=-1")
      == refusal("the agreement has no job named packer=-1")
    expect ask("cut --vacant packer").exit_code == 2

    rename_bun_mixer("packer=3")
    expect ask("cut packer=0 --vacant packer=3 --vacant packer=3=1").stdout
      .ends_with("Still vacant: packer=3=2\n")
  })
}
