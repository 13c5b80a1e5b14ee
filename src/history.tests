import ./fixtures { day }

const header = "date,worker,event,job,days,name"

test "each kind of event is read" {
  events = parse("""
    date,worker,event,job,days,name,lot,birth_date,remark
    2020-01-01,7,hire,packer,,"Ruiz, Ana",3,1990-05-06,night shift

    2020-01-02, 7, qualify, bun-oven,,,,,
    2020-01-03,7,transfer,bun-oven,,,,,
    2020-01-04,7,disqualify,packer,,,,,
    2020-01-05,7,layoff,,,,,,
    2020-01-06,7,decline,bun-oven,5,,,,
    2020-01-07,7,accept,bun-oven,,,,,
    2020-01-08,7,leave,,,,,,
    """)
  expect events.map(event => event.action) == [
    :hire("packer", Person { name: "Ruiz, Ana", born: day("1990-05-06"), lot: 3 }),
    :qualify("bun-oven"),
    :transfer("bun-oven"),
    :disqualify("packer"),
    :layoff,
    :decline("bun-oven", 5),
    :accept("bun-oven", none),
    :leave,
  ]
  expect events[7] == Event { date: day("2020-01-08"), worker: 7, action: :leave, line: 10 }
}

test "a bad row is refused with its line" {
  expect parse("{header}\n2020-01-01,7,hire,packer,,") fails InvalidRow {
    line: 2,
    mistake: :no_name,
  }

  expect parse("{header}\n2020-01-01,7,transfer,,,") fails InvalidRow { mistake: :no_job, .. }
  expect parse("{header}\n2020-01-01,7,layoff,,5,") fails InvalidRow {
    mistake: :days_without_offer,
    ..,
  }

  row = each("2020-02-30,7,leave,,,", "2020-01-01,7,promote,,,", "2020-01-01,7,decline,packer,0,")
  expect parse("{header}\n{row}") fails csv.RecordError { line: 2, .. }
}

test "a misspelled days column doesn't turn temporary offers into regular ones" {
  text = "date,worker,event,job,dyas,name\n2020-01-01,7,decline,packer,5,"
  expect parse(text) fails csv.RecordError { column: "days", .. }
}

test "a history may have no rows, but needs its header" {
  expect parse(header).is_empty()
  expect parse(each("", "garbage")) fails InvalidRow { mistake: :no_header, .. }
}
