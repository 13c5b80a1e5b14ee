// Which agreements and rows of a history are refused, and what the command then says.
import server/scenarios { CommandResult, run_command }
import ../agreement { Agreement }
import ../fixtures { day, example_agreement }
import ../history
import ../main {
  ask, ask_on, bun_line_cut, change_agreement, example_history, printed, refusal, set_extra_rows,
  with_example,
}
import ../report
import ../roster { replay }

test "a bad file is named, and nothing is printed" with scenarios {
  with_example(() => {
    set_extra_rows("2026-10-01,104,transfer,bun-oven,,,")
    expect ask("lists")
      == refusal("history: line 24: on 2026-10-01, worker 104 isn't qualified for bun-oven")

    change_agreement("bun-oven", "packer")
    expect ask("lists") == refusal("agreement: two jobs have the same name")
    expect run_command("-a x -H events lists")
      == CommandResult { exit_code: 2, stderr: "seniority: \"x\": no such file or folder\n" }
  })
}

test "a slip in a department's name is refused, and both jobs are named" with scenarios {
  slip = each("Bread", "bread\u{A0}", "bread ")
  mixer = `"bread-mixer", "department": `
  with_example(() => {
    change_agreement(mixer + `"bread"`, "{mixer}\"{slip}\"")
    set_extra_rows("2026-10-01,103,qualify,bread-oven,,,")
    expect ask("cut bread-mixer") == refusal(
      "agreement: the departments of bread-mixer and bread-oven differ only in capitals or spaces"
    )
  })
}

test "a row with a missing or wrong cell is refused with its reason" with scenarios {
  (row, reason) = each(
    ("104,qualify,taster,,,", "the agreement has no job named taster"),
    ("104,qualify,,,,", "this event needs a job"),
    ("106,bump,,,,", "this event needs a job"),
    ("106,bump,packer,5,,", "only an accept or a decline can have days"),
    ("110,hire,packer,,,1", "a hire needs a name"),
    ("104,layoff,,5,,", "only an accept or a decline can have days"),
  )
  with_example(() => {
    set_extra_rows("2026-10-01,{row}")
    expect ask("lists") == refusal("history: line 24: {reason}")
  })
}

test "days in the wrong column are refused, whatever the answer's date" with scenarios {
  row = "{each("2027-01-04", "2027-02-01")},109,{each("accept", "decline")},packer,,,10"
  with_example(() => {
    set_extra_rows(row)
    expect ask("recall packer")
      == refusal("history: line 24: an accept or a decline can't have a lot or a birth_date")
  })
}

test "a note under lot doesn't get a qualification refused" with scenarios {
  with_example(() => {
    set_extra_rows("2026-10-01,109,qualify,bun-oven,,,n/a")
    expect ask("recall bun-oven") == printed("""
      Recall to bun-oven, by seniority in buns on 2027-01-08
      #  Worker              Days  If declined      Notes
      1  Elena Rossi (105)  3,577  loses seniority  laid off, frozen, ends 2028-03-02
      2  Ines Costa (109)       -  loses seniority  laid off, ends 2028-03-12
      """)
  })
}

test "an impossible row is refused with its reason" with scenarios {
  (row, reason) = each(
    ("110,hire,packer,,Jo,", "worker 110 has no lot, which the agreement breaks ties by"),
    ("104,hire,packer,,Jo,1", "worker 104 is hired again but still has seniority"),
    ("110,layoff,,,,", "worker 110 hasn't been hired"),
    ("104,disqualify,packer,,,", "worker 104 is working as packer"),
    ("105,transfer,packer,,,", "worker 105 isn't at work in a regular job"),
    ("105,bump,packer,,,", "worker 105 isn't at work in a regular job"),
    ("104,bump,packer,,,", "worker 104 is working as packer"),
    ("104,bump,bun-oven,,,", "worker 104 isn't qualified for bun-oven"),
    ("104,decline,packer,,,", "worker 104 isn't laid off"),
    ("108,accept,packer,,,", "worker 108 has had no seniority since 2026-09-09"),
  )
  with_example(() => {
    set_extra_rows("2026-10-01,{row}")
    expect ask("lists") == refusal("history: line 24: on 2026-10-01, {reason}")
  })
}

test "nobody in a regular job can accept temporary work, even in their home job" with scenarios {
  with_example(() => {
    set_extra_rows("{bun_line_cut}\n2027-06-01,106,accept,bread-oven,10,,")
    expect ask_on("2027-06-07", "lists")
      == refusal("history: line 28: on 2027-06-01, worker 106 isn't laid off")
  })
}

test "a layoff row may record the day that temporary work ran out, but no later" with scenarios {
  recalled = "2027-01-04,109,accept,packer,3,,"
  with_example(() => {
    set_extra_rows(recalled)
    without_row = ask("lists")
    set_extra_rows("{recalled}\n2027-01-07,109,layoff,,,,")
    expect ask("lists") == without_row

    set_extra_rows("{recalled}\n2027-01-08,109,layoff,,,,")
    expect ask("lists")
      == refusal("history: line 25: on 2027-01-08, worker 109 isn't at work in a regular job")
  })
}

test "a row whose name or job doesn't fit its worker is refused" with scenarios {
  (row, reason) = each(
    ("104,layoff,,,Grace Lin,", "worker 104 is Dev Patel, not Grace Lin"),
    ("104,layoff,bun-oven,,,", "worker 104 is laid off from packer, not bun-oven"),
  )
  with_example(() => {
    set_extra_rows("2027-01-04,{row}")
    expect ask("lists") == refusal("history: line 24: on 2027-01-04, {reason}")
  })
}

test "the layoff that ends a temporary recall can name only the temporary job" with scenarios {
  date = each("2027-01-06", "2027-01-07")  // The work ends early, or has just run out.
  recalled = "2027-01-04,105,accept,packer,3,,"
  with_example(() => {
    set_extra_rows("{recalled}\n{date},105,layoff,packer,,Elena Rossi,")
    expect ask("lists").exit_code == 0

    set_extra_rows("{recalled}\n{date},105,layoff,bun-oven,,Elena Rossi,")
    expect ask("lists")
      == refusal("history: line 25: on {date}, worker 105 is laid off from packer, not bun-oven")
  })
}

// Changes one byte of the text, or cuts it off there.
fn damaged(text: Str, position: u16, new_byte: u8?) -> Text {
  var bytes = copy text.bytes
  at = Int(position) % bytes.size
  if new_byte is some(byte) { bytes[at] = byte } else { bytes.truncate(at) }
  bytes.utf8_lossy()
}

test "damaged input is answered or refused, without a panic" (in_terms: Bool, at: u16, byte: u8?) {
  terms_text = if in_terms { damaged(example_agreement, at, byte) } else { example_agreement }
  events_text = if in_terms { example_history } else { damaged(example_history, at, byte) }
  roster = replay(
    Agreement.parse(terms_text),
    history.parse(events_text),
    day("2027-01-08"),
  ) catch _ {
    return
  }

  expect report.lists(roster).starts_with("By plant seniority")
}
