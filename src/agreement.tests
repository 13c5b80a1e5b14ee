import ./fixtures { example_agreement }

// Returns why the example is refused once `from` is replaced.
fn complaint(from: Str, to: Str) -> Text {
  _ = Agreement.parse(example_agreement.replace(from, to)) catch e { return "{e}" }
  "accepted"
}

test "the example agreement is read" {
  terms = Agreement.parse(example_agreement)
  expect terms.job("packer")
    == Job { name: "packer", department: "shipping", rate: 22.25, seniority: :plant }
  expect terms.job("taster") fails UnknownJob { name: "taster" }
  expect terms.ties.by == [:hire_date, :lot]
  expect terms.layoff.recall_months == 24
}

test "a mistake in an agreement is refused, with the reason" {
  expect complaint("recall_months", "recal_months").contains("recal_months isn't allowed")
  expect complaint(`"may_decline_lower_paid": true,`, "").contains("may_decline_lower_paid")
  expect complaint("bun-oven", "bread-oven").contains("two jobs have the same name")
  expect complaint("22.25", "0").contains("must be above zero")
  expect complaint("36", "-1").contains("must not be negative")
  expect complaint(`"shipping"`, `"shipping "`).contains("end with a space")
}
