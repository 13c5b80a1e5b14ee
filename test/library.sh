#!/bin/sh
# Uses the library from another project, as README.md says to.
set -eu
top=$(cd "$(dirname "$0")/.." && pwd)

stet new user tool empty > /dev/null
cd user
stet add "$top/src" bakery/seniority

# README.md's sample gives the example's answers.
cp "$top/example/agreement.json" "$top/example/history.csv" src
sed -n '/^```stet$/,/^```$/p' "$top/README.md" | grep -v '^```' > src/main.stet
cat >> src/main.stet <<'END'

const example_agreement: Str = embed "agreement.json"
const example_history: Str = embed "history.csv"

fn main() {
  date = Date.parse("2027-01-08") else panic("that's a date")
  Console.print(summary(example_agreement, example_history, date))
}
END
stet run src/main.stet > out
echo "8 workers, 3 steps, 2 still vacant, 2 to call, 1 placed" | diff - out

# Whatever the command can do, an outside program can too.
sed 's#^import \./#import bakery/seniority/#' "$top/src/main.stet" > src/command.stet
stet check src/command.stet

# A caller may read a crew's fields, and find the types that both plans share under openings.
cat > src/caller.stet <<'END'
import bakery/seniority/cuts
import bakery/seniority/openings { Unfilled, UnknownWorker }
import bakery/seniority/roster { Roster }

pub fn describe(roster: Roster) -> Text {
  plan = cuts.plan(roster, [], without: [105]) catch UnknownWorker(unknown) {
    return "{UnknownWorker { number: unknown.number, date: unknown.date }}"
  }

  crew = plan.crews[0]
  left = Unfilled { job: crew.job, positions: crew.spare + crew.kept_for.size }
  "{plan.still_vacant.has(left)} {crew.vacancies()} {crew.workers.size} {crew.in_vacancies.size}"
}
END
stet check src/caller.stet
