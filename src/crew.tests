import ./fixtures { example_terms, names, roster_of }

test "a newcomer displaces the most junior member, and takes their own place in the order" {
  roster = roster_of(example_terms(), """
    2002-01-01,1,hire,bun-oven,,Bo,1,
    2005-01-01,2,hire,bun-oven,,Ed,1,
    2004-01-01,3,hire,packer,,Di,1,
    2001-01-01,4,hire,packer,,Al,1,
    2003-01-01,5,hire,packer,,Cy,1,
    """)
  [bo, ed, ..] = roster.workers else panic("five were hired")
  var crew = Crew(roster, roster.terms.job("packer"))
  expect crew.yields_to(bo) and not crew.yields_to(ed)

  displaced = crew.displace_junior(bo)
  expect displaced.name == "Di"
  expect names(crew.workers) == "Al Bo Cy"
  expect not Crew(roster, roster.terms.job("bun-mixer")).yields_to(bo)
}
