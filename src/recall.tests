import ./fixtures { example_terms, names, roster_of }

test "a department's own workers are recalled before qualified outsiders" {
  roster = roster_of(example_terms(), """
    2001-01-01,1,hire,bun-oven,,Lapsed,1,
    2002-01-01,2,hire,bun-oven,,Working,1,
    2003-01-01,3,hire,packer,,Unqualified,1,
    2004-01-01,5,hire,packer,,Outsider,1,
    2005-01-01,4,hire,packer,,Temporary,1,
    2020-01-01,6,hire,bun-oven,,Insider,1,
    2021-01-01,4,qualify,bun-oven,,,,
    2021-01-01,5,qualify,bun-oven,,,,
    2021-01-01,6,qualify,packer,,,,
    2024-01-01,1,layoff,,,,,
    2025-01-01,3,layoff,,,,,
    2025-01-01,4,layoff,,,,,
    2025-01-01,5,layoff,,,,,
    2025-01-01,6,layoff,,,,,
    2025-12-20,6,decline,bun-oven,20,,,
    2025-12-20,4,accept,packer,20,,,
    """)
  expect names(order(roster, roster.terms.job("bun-oven"))) == "Insider Outsider Temporary"
  expect names(order(roster, roster.terms.job("packer")))
    == "Unqualified Outsider Temporary Insider"
  expect order(roster, roster.terms.job("bun-mixer")).is_empty()
}
