// Runs `cut` on the example. Cuts with vacancies are in cut_vacant.tests.
import server/scenarios { CommandResult }
import ../main { ask, ask_on, change_agreement, printed, refusal, set_extra_rows, with_example }

const expected_cut: Str = embed "../../test/cut.out"

test "shutting the example's bun line" with scenarios {
  with_example(() => {
    expect ask("cut bun-mixer bun-oven") == CommandResult { stdout: expected_cut }
    expect ask("cut bun-oven=1 bun-mixer=1") == CommandResult { stdout: expected_cut }
    expect ask("cut bun-mixer bun-oven packer=0") == CommandResult { stdout: expected_cut }
    expect ask("cut packer=3") == refusal("can't cut 3 from packer, which has 2 left")
    expect ask("cut packer=-1") == refusal("the agreement has no job named packer=-1")
    expect ask("cut").exit_code == 2
    expect ask_on("2026-06-20", "cut packer=1").stdout
      .ends_with("Temporary recall ends for Ines Costa (109)\n")
  })
}

test "Jo, who was hired on the same day as Grace, displaces her by lot" with scenarios {
  with_example(() => {
    set_extra_rows("2019-03-04,110,hire,bun-mixer,,Jo Kim,0\n2020-01-06,110,qualify,packer,,,")
    expect ask("cut bun-mixer=1") == printed("""
      Displacements on 2027-01-08
      #  Worker           Loses            Outcome
      1  Jo Kim (110)     bun-mixer (cut)  displaces Grace Lin (107) as packer (plant seniority: wins a tie)
      2  Grace Lin (107)  packer (step 1)  laid off

      Laid off
      Worker           Job
      Grace Lin (107)  packer
      """)
  })
}

test "Ana takes a better-paid job in another department, if the agreement allows" with scenarios {
  with_example(() => {
    change_agreement(`"department_first", "upward": false`, `"plant_wide", "upward": true`)
    set_extra_rows("2026-10-01,101,qualify,bread-mixer,,,\n2026-10-01,103,qualify,packer,,,")
    expect ask("cut bun-oven") == printed("""
      Displacements on 2027-01-08
      #  Worker             Loses                 Outcome
      1  Ana Ruiz (101)     bun-oven (cut)        displaces Carla Novak (103) as bread-mixer (seniority in bread: 5,754 to 4,722)
      2  Carla Novak (103)  bread-mixer (step 1)  displaces Grace Lin (107) as packer (plant seniority: 4,722 to 2,867)
      3  Grace Lin (107)    packer (step 2)       laid off

      Laid off
      Worker           Job
      Grace Lin (107)  packer
      """)
  })
}

test "a junior's temporary recall ends when a senior is laid off" with scenarios {
  with_example(() => {
    set_extra_rows("2026-01-05,102,qualify,packer,,,\n2027-01-04,109,accept,packer,10,,")
    expect ask("cut bun-mixer") == printed("""
      Displacements on 2027-01-08
      #  Worker            Loses            Outcome
      1  Ben Okafor (102)  bun-mixer (cut)  displaces Grace Lin (107) as packer (plant seniority: 5,597 to 2,867)
      2  Grace Lin (107)   packer (step 1)  laid off

      Laid off
      Worker           Job
      Grace Lin (107)  packer

      Temporary recall ends for Ines Costa (109)
      """)
  })
}

test "a temporary recall goes on if only juniors and the unqualified are laid off" with scenarios {
  with_example(() => {
    set_extra_rows("2027-01-04,105,accept,packer,10,,")
    expect ask("cut bun-mixer bun-oven") == CommandResult { stdout: expected_cut }
  })
}
