import random
import ./fixtures { example_agreement }

// Returns why the example is refused once `from` is replaced.
fn complaint(from: Str, to: Str) -> Text {
  _ = Agreement.parse(example_agreement.replace(from, to)) catch e { return "{e}" }
  "accepted"
}

test "the example agreement is read" {
  terms = Agreement.parse(example_agreement)
  expect terms.job("packer")
    == Job { name: "packer", department: "shipping", rate: 22.25, seniority: :plant }
  expect terms.job("taster") fails UnknownJob { name: "taster" }
  expect terms.ties.by == [:hire_date, :lot]
  expect terms.layoff.recall_months == 24
}

test "a mistake in an agreement is refused, with the reason" {
  expect complaint("recall_months", "recal_months").contains("recal_months isn't allowed")
  expect complaint(`"may_decline_lower_paid": true,`, "").contains("may_decline_lower_paid")
  expect complaint("bun-oven", "bread-oven").contains("two jobs have the same name")
  expect complaint("22.25", "0").contains("must be above zero")
  expect complaint("36", "-1").contains("must not be negative")
  expect complaint(`"shipping"`, `"shipping "`).contains("end with a space")
}

test "a split department is refused even if the agreement isn't read by parse" {
  expect json.try_decode<Agreement>(example_agreement) is not none
  expect json.try_decode<Agreement>(example_agreement.replace("shipping", "Buns")) is none
}

// Unicode's white space, U+200B and U+FEFF.
const spaces = "\t\n\u{B}\u{C}\r \u{85}\u{A0}\u{1680}\u{2000}\u{2001}\u{2002}\u{2003}\u{2004}"
  + "\u{2005}\u{2006}\u{2007}\u{2008}\u{2009}\u{200A}\u{2028}\u{2029}\u{202F}\u{205F}\u{3000}"
  + "\u{200B}\u{FEFF}"

// These are all different departments, however alike they look.
const distinct_names: List<Text> = [
  "cake",
  "cakes",
  "cake\u{200C}",
  "cake\u{2060}",
  "ca-ke",
  "crème",
  "crÈme",
  "creme",
  "a[",
  "a\{",
]

// Capitalizes some of the letters a to z, and puts spaces anywhere.
fn with_slips(edit rng: random.Rng, name: Str) -> Text {
  choices = spaces.char_list()
  var chars = name.char_list().map(c => if rng.below(8) == 0 { c.upper_ascii() } else { c })
  for _ in 0..rng.below(3) {
    chars.insert(rng.below(chars.size + 1), choices[rng.below(choices.size)])
  }

  chars.map(c => "{c}").join("")
}

test "an agreement is refused just if it spells one department in two ways" (seed: u64) {
  var rng = random.new(seed), meant = List<Text>(), typed = List<Text>()
  for _ in 0..rng.below(8) {
    name = distinct_names[rng.below(distinct_names.size)]
    meant.push(name)
    typed.push(if rng.below(3) == 0 { with_slips(edit rng, name) } else { name })
  }

  var jobs = "", complaints = List<Text>()
  for at, department in typed {
    jobs.add(`{ "rate": 20, "seniority": "department", `)
    jobs.add("\"name\": \"job-{at}\", \"department\": {json.quote(department)} }, ")
    for earlier in 0..at {
      are_first_jobs = typed.find(typed[earlier]) == earlier and typed.find(department) == at
      if are_first_jobs and meant[earlier] == meant[at] {
        complaints.push("the departments of job-{earlier} and job-{at} differ")
      }
    }
  }

  answer = complaint(`"jobs": [`, `"jobs": [` + jobs)
  if complaints.first() is some(first) {
    expect answer.starts_with(first)
  } else if typed.any(name => name != name.trim()) {
    expect answer.contains("begin or end with a space")
  } else {
    expect answer == "accepted"
  }
}
