# Seniority, layoff and recall

A Stet library, with a small command, that replays a workforce's history under its union agreement.
It gives the plant and department seniority lists, the chain of displacements from a proposed cut,
the order of recall, and the chain of recalls that fills new openings.

## The command

    stet build
    seniority() { tmp/main -a example/agreement.json -H example/history.csv --on 2027-01-08 "$@"; }

    seniority lists
    seniority cut bun-mixer bun-oven    # shut the bun line
    seniority cut packer=1              # cut one position
    seniority cut bun-oven --vacant bread-oven    # a place is standing empty at the bread oven
    seniority cut bun-oven --vacant packer --without 105    # keep none for Elena, who has said no
    seniority fill bun-oven=2 packer    # fill two new positions at the bun oven, and one in packing
    seniority fill packer --without 105 # leave out Elena, who has said no
    seniority recall                    # for a regular opening in each job
    seniority recall packer --days 10   # for temporary work
    seniority recall packer

The last one prints:

    Recall to packer, by plant seniority on 2027-01-08
    #  Worker              Days  If declined                Notes
    1  Elena Rossi (105)  3,761  keeps rights (lower-paid)  laid off, frozen, ends 2028-03-02
    2  Ines Costa (109)   1,699  loses seniority            laid off, frozen, ends 2028-03-12

Without `--on`, the date is today. The command exits with 1 for a mistake in the agreement, the
history, or the jobs or workers asked for, 2 for a bad option or an unreadable file, and 3 if output
was lost. A closed pipe, as with `| head`, ends it quietly with 141.

It changes no file. Once a cut is made, add each worker's **last** step to the history, as a `bump`
or a `layoff`, and a `layoff` for each temporary recall that ends. Taking a vacancy is a `bump` too,
since a `transfer` would give no right to return. Don't add the earlier step of someone who is
displaced again: they never held that job.

`--vacant JOB[=N]` tells `cut` that a job has N empty regular positions, or one. Repeats add up, and
a job can't be both cut and vacant. A worker who loses a position can win a job by its vacancy, if
their qualifications, `reach` and `upward` allow, whoever else holds it. In the job that they choose,
they take the vacancy rather than displace anyone, which ends that chain. Those that are left are
counted as "Still vacant".

A vacancy is also an opening, so one is kept for each senior worker in the job's order of recall. In
the example, `cut bun-oven --vacant packer` keeps it for Elena, so Femi still displaces Grace. With
`--vacant packer=2`, Femi takes the second. A cut recalls nobody: use `fill` for what's still vacant.

`recall JOB` shows whom to ask. Add `--without N` for each who says no, and no vacancy in any job is
kept for them: `cut bun-oven --vacant packer --without 105` gives it to Femi, and lays nobody off.
Nothing else changes for them. They're cut, displace, take a vacancy and lose temporary work as anyone
does.

A cut's plan ends the temporary recalls in the jobs that are cut. It also ends any whose holder is
junior, on that job's list, to a qualified worker whom it lays off from a regular job. Offer the
rest of that work by the order of recall, once the cut is in the history.

`fill` takes the best-paid opening that anyone can fill. It goes to the first worker in that job's
order of recall whom the plan hasn't placed. At equal pay, openings that would go to a worker whose
*own job* it is come first, even if that places fewer workers. That's their home job while they may
return, and otherwise their last regular job. Then comes the job that the agreement lists first, and
within a job the oldest.

Someone who leaves a regular job opens it in turn, but leaving temporary work opens nothing.
Openings that nobody can take are counted as "Still open". The plan supposes that everyone accepts,
so add a `--without` for each worker who says no. Record each step as an `accept`.

## The agreement

The agreement is JSON, as in [example/agreement.json](example/agreement.json). A term marked † may
be left out, and then has no limit.

| Term | Meaning |
|-|-|
| `jobs` | Each has a `name`, a `department`, a `rate` of up to three decimal places, and the `seniority` (`plant` or `department`) that governs its cuts, displacements and recalls. |
| `ties.plant_seniority_first` | Whether a tie in a department goes to plant seniority first. |
| `ties.by` | Any of `hire_date`, `birth_date` and `lot`, in order. The earlier or lower wins, and after those the lower clock number. |
| `transfer.kept_months` † | How long seniority stays frozen in a department that a worker left. Then it ends. |
| `layoff.plant_grows_months`, `layoff.department_grows_months` | How long each kind of seniority grows during a layoff. Then it freezes. |
| `layoff.recall_months` † | How long recall rights last. Then all seniority ends. A right to return lasts as long. |
| `displacement.reach` | Where a displaced worker looks: `department_only`, `department_first` or `plant_wide`. |
| `displacement.upward` | Whether they may take a better-paid job. |
| `refusals.may_decline_temporary`, `refusals.temporary_up_to_days` † | Whether temporary work may be declined at no cost, and up to what length. |
| `refusals.may_decline_lower_paid` | The same for lower-paid work. |
| `refusals.others_allowed` | How many other refusals are allowed. The next ends all seniority. |

An agreement is refused if two departments' names differ only in the capitals A to Z, or in spaces
anywhere in them, and the message names the first job of each. Spaces are Unicode's white space,
U+200B and U+FEFF. **Any other misspelling makes a new department,** with a seniority list of its own.

## The history

The history is CSV, as in [example/history.csv](example/history.csv). Its columns are `date`,
`worker` (a clock number), `event`, `job`, `days` and `name`, with `lot` and `birth_date` if the
agreement breaks ties by them. Rows are replayed by date, and within a day in the file's order.

| Event | Needs | Meaning |
|-|-|-|
| `hire` | `job`, `name`, any `lot` or `birth_date` | Starts seniority, and qualifies the worker for the job. |
| `qualify`, `disqualify` | `job` | Gains or loses a qualification. |
| `transfer` | `job` | Moves to another regular job. |
| `bump` | `job` | Is forced by a cut into another regular job. It counts as a transfer does, but can't name the job already held. |
| `layoff` | | Is laid off, from a regular job or a temporary recall. |
| `accept`, `decline` | `job`, and `days` if it's temporary | Answers an offer of recall, or of a return to the home job. |
| `leave` | | Resigns, retires or is discharged, which ends all seniority. |

**An answer with blank `days` always counts as regular,** so leaving them out of a `decline` can end
a worker's seniority. To catch days in the wrong column, an `accept` or `decline` is refused if it has
anything under `lot` or `birth_date`. Only a hire reads those cells, and other events ignore them.

To catch a mistyped clock number, fill in `name`: on any row but a hire, it must then be exactly the
one in that worker's latest hire. On a `layoff`, a `job` that's filled in must be the one that the row
ends, which for a temporary recall is the temporary job. Either may be blank.

A temporary recall ends by itself after its `days`, in calendar days: five days from 4 January last
"until" 9 January, when the worker is laid off again. A `layoff` before that day ends it early, one on
that day changes nothing, and a later one is refused. Another `accept` during the work replaces it
from that date, which is how to extend it.

### The right to return

A worker who has no such right gains one by a `bump` to a job that pays no more, or by accepting a
regular recall to one that pays less. The regular job that they leave is their *home job*. The right
lasts `recall_months` from that row, and later bumps, layoffs and temporary work don't change, pause
or renew it. It ends sooner with:
- any `transfer`, or the end of their seniority
- a `bump` into the home job or a better-paid one
- accepting a regular job that pays at least as much as the home job
- declining the home job while in a regular job and qualified for it, which costs nothing else

While it lasts, the plant's list shows it, and an offer is lower-paid if it pays less than the home
job. Someone in a regular job is in their home job's order of recall if they're qualified, though not
for temporary work. They answer by `accept`, which counts seniority as a transfer does, or `decline`.
Any other answer by someone in a regular job is refused.

An offer that pays less than the home job, but no less than the worker's last regular job, is
lower-paid only while the right lasts. So `recall` and `fill` give the day that it ends, if it has an
end, as in "keeps rights (lower-paid) until 2027-01-10". Declining on that day is no longer protected.

[NOTES.md](NOTES.md) has the finer rules.

## Known limits

- `fill` can send a worker to another job while their own stays open. Say that Al's own job is the bun
  oven, and that Bo, a laid-off packer, is ahead of him for it. In `fill bread-oven bun-oven=2`,
  neither job would go first to its own worker, so the bread oven, which is listed first, goes to Al.
  Bo takes one bun oven, and the other stays open.
- A displacement between two outsiders of a department says "wins a tie", though plant seniority may
  have decided it.
- A cut makes no returns, so a worker can be laid off beside a vacancy in their home job. Run `fill`
  first.
- `--without` leaves a worker out of every job, not just the one that they declined.
- An unprotected refusal counts even if the offer was out of turn, and twice if it's entered twice.
- A `transfer` into the job already held ends the right to return.

## The library

Every module in src/ but main.stet is the library, which reads no files and no clock. To use it in
another project, run `stet add DIR/src bakery/seniority` there, where DIR is this folder.

```stet
import time { Date }
import bakery/seniority/agreement { Agreement }
import bakery/seniority/cuts { Cut, Vacancy }
import bakery/seniority/history
import bakery/seniority/openings { Request }
import bakery/seniority/ranking { seniority_list }
import bakery/seniority/recall
import bakery/seniority/roster { replay }

pub fn summary(agreement_json: Str, history_csv: Str, date: Date) -> Text {
  terms = Agreement.parse(agreement_json)
  roster = replay(terms, history.parse(history_csv), date)

  everyone = seniority_list(roster, :plant)
  plan = cuts.plan(roster, [Cut { job: "bun-oven", positions: 1 }])
  left = cuts.plan(roster, [Cut { job: "bun-oven" }], [Vacancy { job: "bread-oven", positions: 3 }])
    .still_vacant.sum(vacant => vacant.positions)
  calls = recall.order(roster, terms.job("packer"))
  filled = openings.plan(roster, [Request { job: "packer", positions: 2 }], without: [105]).steps
  "{everyone.size} workers, {plan.steps.size} steps, {left} still vacant, "
    + "{calls.size} to call, {filled.size} placed"
}
```

For temporary work, pass its `days` to `recall.order`, which then leaves out those in regular jobs.
A cut's step has the outcome `:takes_vacancy(job)` when it ends in a vacancy. `cuts.plan` takes
`without` as `openings.plan` does.

## What's proved, and what's tested

The rules are written out in src/*_rules.stet, apart from the code that is proved to follow them.
The proofs cover the library, from an agreement and events that have been read, up to the answers
that go into a report. They take a caller's `Job` or `Ranking` as given, so get one from the roster's
own terms, by `terms.job` or `Ranking.of_department`.

### Proved, for every agreement and history

**Seniority**
- If a history is accepted, everyone hired by the date is on the roster once. Their record is what
  their own events up to that date make it, taken by date and then in the order given.
- Among those events, any name that's given after a hire is the worker's, and any job that a layoff
  names is the one that it ends. Carrying those cells over from the CSV is only tested.
- Plant and department seniority each gain a day for every day that they aren't frozen. A transfer,
  a bump or a return keeps plant seniority, freezes the old department's and resumes any kept in the
  new one. A layoff from a regular job starts each of the agreement's periods, and a recall to one
  resumes both counts with no days lost. A period is over on its anniversary.
- Temporary work earns its days in the plant and in the regular job's department, and puts off the
  layoff's periods by as many. It gains no more than that, in seniority or in recall rights.
- If nothing more is recorded, temporary work ends after just its days, and recall rights on just the
  day that the library gives for them.
- All of a worker's seniority ends only if they leave, their recall period runs out, or they make
  more unprotected refusals than are allowed.
- Declining a temporary or lower-paid offer that the agreement protects changes nothing in the
  worker's record on that day, in a replay too.
- No record shows someone at work in a job that they aren't qualified for, and a qualification comes
  only from being hired into that job or qualifying for it.

**The right to return**
- It's gained and ended just as described above, and nothing changes its home job or its end.
- While it lasts, offers are measured against the home job's pay.
- Someone in a regular job can answer only a regular offer of their home job. Declining it changes
  nothing in their record but that right, so it never costs them their job or any seniority.

**Lists and recalls**
- More days on a list come first. A tie in a department goes to plant seniority if the agreement says
  so. Then its tie breakers decide, in its order and by the values in each worker's hire, and last the
  clock number. Of two workers exactly one is senior, and the order has no cycles.
- For a job that goes by a department's list, those with no seniority there come last, by plant
  seniority.
- An order of recall has exactly the qualified workers who await recall and, unless the work is
  temporary, those in a regular job who may return to it. A seniority list has exactly those with that
  seniority. In both, nobody is ahead of a more senior worker.
- What the library says that declining would cost (nothing, the right to return, an allowed refusal,
  or all seniority) is what it costs on the date asked about. It can cost more on a later day, if a
  right to return has run out by then.
- If nothing more is recorded, a refusal that the library says is protected stays so for as long as
  the worker has rights, unless it gives a date. Then the protection ends on just that day.

**Cuts**
- A cut is refused only if it names an unknown job, more positions than are left, or a job as both
  cut and vacant, or leaves out a number that isn't on the roster. Any other gets a plan: the chain
  always ends, and never panics.
- Each job loses just the positions asked for, from its most junior holders on the roster.
- A temporary recall ends just if its job is cut, or the plan lays off from a regular job someone who
  is qualified for that job and senior on its list.
- A worker displaces only someone junior on the list that governs the job, who held it at that step
  and was its most junior holder. They're qualified for it, and `reach` and `upward` allow it.
- Nobody is laid off from a regular job while someone junior on a job's list keeps a regular position
  in it that their qualifications, `reach` and `upward` would let them take, or temporary work in it
  that they're qualified for.
- Every vacancy is taken once or counted as still vacant. Whoever takes one is qualified for it, and
  `reach` and `upward` allow it.
- A worker ends up in a vacancy only if everyone senior to them in that job's order of recall is
  left out by number, has taken one there, or has one left for them. That's the order before the cut,
  so being laid off by this plan gives nobody a place in it.
- Nobody is laid off while there's a vacancy that their qualifications, `reach` and `upward` would let
  them take, unless it's kept for a senior in that order. A senior has at most one kept in each job,
  but may have one in several jobs, even if the plan places them elsewhere. None is kept for someone
  who is left out.
- The crews that are left are the roster's, changed only by the cut and the plan's steps. Everyone who
  had a regular job ends in exactly one, or is laid off once.

**Filling openings**
- A request is refused only if it names an unknown job, or leaves out a number that isn't on the roster.
- Each step takes the best-paid opening that anyone can fill: at equal pay one that goes to a worker
  whose own job it is, then the job listed first, and within a job the oldest. It goes to the most
  senior worker with a right to it who isn't yet placed or left out.
- Nobody is sent to another job that pays no more while, at that step, they're first in line for an
  opening in their own.
- Unless left out by number, nobody with a right to an opening is left unplaced, or in a worse-paid
  one, while the plan gives it to their junior or leaves it open.
- Every opening, new or vacated, is filled once or counted as still open. Nobody is placed twice, or
  in a job that they aren't qualified for.

### Only tested

- Against slow models, on random agreements and histories: that a possible history is accepted and an
  impossible one refused (as is a CSV row of any date whose name or job doesn't fit), which
  displaced worker moves first, which of the jobs open to them they pick, that they take a vacancy
  there if they may, and that no second one is then kept for them in that job. The models also give a
  second check of the days, the home jobs, the lists, both kinds of chain and whose temporary recall
  ends. That `fill` always finishes is only tested.
- Against the replay, on the same kind of histories: that the printed cost of declining and its
  "until", and the "ends" dates and temporary work's "until" on a list or an order of recall, come
  true, and so does either kind of plan once it's added to the history.
- By examples: reading the files and the options, and the words of the reports and of the errors,
  including the reasons given for a displacement and for why a refusal is protected, the "may return"
  note, and the "From" and "If declined" columns of `fill`.
- Each command is run on 20,000 workers, and the sample above is run from another project.

### Checked on every run

An agreement's values must be in range, its jobs' names distinct, and no two departments' names alike
but for capitals and spaces. Each event is checked against the earlier ones, and an impossible one is
refused with its line.
