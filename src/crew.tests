import ./fixtures { example_terms, names, roster_of }

test "a newcomer displaces the most junior member, and takes their own place in the order" {
  roster = roster_of(example_terms(), """
    2002-01-01,1,hire,bun-oven,,Bo,1,
    2005-01-01,2,hire,bun-oven,,Ed,1,
    2004-01-01,3,hire,packer,,Di,1,
    2001-01-01,4,hire,packer,,Al,1,
    2003-01-01,5,hire,packer,,Cy,1,
    """)
  [bo, ed, ..] = roster.workers else panic("five were hired")
  var crew = Crew(roster, roster.terms.job("packer"))
  expect crew.yields_to(bo) and not crew.yields_to(ed)

  displaced = crew.displace_junior(bo)
  expect displaced.name == "Di"
  expect names(crew.workers) == "Al Bo Cy"
  expect not Crew(roster, roster.terms.job("bun-mixer")).yields_to(bo)
}

test "a spare vacancy goes first, and a kept one only if no junior of its worker holds another" {
  roster = roster_of(example_terms(), """
    2001-01-01,1,hire,bun-oven,,Bo,1,
    2002-01-01,2,hire,bun-oven,,Cy,1,
    2004-01-01,3,hire,bun-oven,,Al,1,
    2003-01-01,4,hire,packer,,Di,1,
    2025-01-01,4,layoff,,,,,
    """)
  [bo, cy, al, ..] = roster.workers else panic("four were hired")
  var crew = Crew(roster, roster.terms.job("packer"), vacancies: 2)
  expect names(crew.kept_for) == "Di" and crew.spare == 1

  crew.take_vacancy(al)
  expect names(crew.kept_for) == "Di" and crew.spare == 0
  expect not crew.has_vacancy_for(bo)

  // Bo takes over Al's vacancy, so Cy can have Di's.
  _ = crew.displace_junior(bo)
  expect names(crew.in_vacancies) == "Bo"
  expect crew.has_vacancy_for(cy) and not crew.has_vacancy_for(al)
}
