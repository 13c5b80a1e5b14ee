import ./agreement { TieBreaker }
import ./fixtures { example_terms, names, roster_of }

// All four have the same days. Di was hired a day before the others, and lost a day to a layoff.
fn tie_broken_by(rules: [TieBreaker]) -> Text {
  var terms = example_terms()
  terms.ties.by = copy rules
  terms.layoff.plant_grows_months = 0
  roster = roster_of(terms, """
    2020-01-01,4,hire,packer,,Di,8,1995-01-01
    2020-01-02,3,hire,packer,,Cy,8,1960-01-01
    2020-01-02,2,hire,packer,,Bo,5,1990-01-01
    2020-01-02,1,hire,packer,,Al,9,1990-01-01
    2021-01-01,4,layoff,,,,,
    2021-01-02,4,accept,packer,,,,
    """)
  names(seniority_list(roster, :plant))
}

test "ties break in the agreement's order, and then by clock number" {
  expect tie_broken_by([]) == "Al Bo Cy Di"
  expect tie_broken_by([:birth_date]) == "Cy Al Bo Di"
  expect tie_broken_by([:birth_date, :lot]) == "Cy Bo Al Di"
  expect tie_broken_by([:hire_date, :lot]) == "Di Bo Cy Al"
  expect tie_broken_by([:lot, :hire_date]) == "Bo Di Cy Al"
}

test "a department's list differs from the plant's" {
  roster = roster_of(example_terms(), """
    2010-01-01,3,hire,packer,,Cy,3,
    2011-01-01,4,hire,bun-oven,,Di,4,
    2015-01-01,2,hire,bun-oven,,Bo,2,
    2020-01-01,1,hire,bun-oven,,Al,1,
    2021-01-01,3,qualify,bun-oven,,,,
    2021-01-01,3,transfer,bun-oven,,,,
    2022-01-01,4,leave,,,,,
    """)
  expect names(seniority_list(roster, :plant)) == "Cy Bo Al"
  expect names(seniority_list(roster, Ranking.of_department(roster.terms, "buns"))) == "Bo Al Cy"
  expect seniority_list(roster, Ranking.of_department(roster.terms, "shipping")).is_empty()
}

test "plant seniority breaks a department's tie only if the agreement says so" (says_so: Bool) {
  var terms = example_terms()
  terms.ties.by = [:lot]
  terms.ties.plant_seniority_first = says_so
  roster = roster_of(terms, """
    2010-01-01,2,hire,packer,,Bo,2,
    2020-01-01,1,hire,bun-oven,,Al,1,
    2020-01-01,2,qualify,bun-oven,,,,
    2020-01-01,2,transfer,bun-oven,,,,
    """)
  expect names(seniority_list(roster, Ranking.of_department(terms, "buns")))
    == if says_so { "Bo Al" } else { "Al Bo" }
}
