// What several modules' tests share.
import time { Date }
import ./agreement { Agreement }

pub const example_agreement: Str = embed "../example/agreement.json"

pub fn example_terms() -> Agreement {
  Agreement.parse(example_agreement) catch _ { panic("the example is valid") }
}

pub fn day(text: Str) -> Date { Date.parse(text) else panic("a test's date is valid") }
