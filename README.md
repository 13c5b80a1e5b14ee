# Seniority, layoff and recall

When a bakery shuts a production line, its union agreement says who loses a job, who may take
someone else's, and who must be called back first. This program works that out. You give it the
agreement and a history of what has happened to each worker, and it prints the answers as notices.
It's a Stet library, with a small command that drives it, and it changes no file.

## The words of the trade

- A *job* is a kind of work, such as packer, with a rate of pay and a department. A *position* is one
  worker's place in a job. A worker can only do a job that they're *qualified* for.
- *Seniority* is length of service, in days. A worker has *plant seniority* for the whole bakery, and
  *department seniority* where they've worked. Seniority is *frozen* when it's kept but doesn't grow.
- A *seniority list* puts workers in order, and a worker is *senior* to those below them, who are
  their *juniors*. The agreement says which list governs each job. An *outsider* to a department has
  no seniority in it, and ranks after everyone who has some.
- A *cut* takes positions away. A worker who loses one may *displace* a junior, which means taking
  that junior's position. The junior may then do the same. A move that a cut forces is a *bump*.
- A worker who has nowhere to go is *laid off*. For a time they keep *recall rights*, which mean that
  they must be offered work in their turn. Calling them back is a *recall*, and the *order of recall*
  says whom to ask first. Declining an offer is a *refusal*, which can cost a worker their seniority
  unless the agreement *protects* it.
- Work is *temporary* if it's offered for a set number of days, and otherwise it's *regular*.
- A worker who is forced out of a job may have a *right to return* to it, and it's then their *home
  job*. A worker's *own job* is their home job while they have that right, and otherwise their last
  regular job. An offer is *lower-paid* if it pays less than their own job.
- An *opening* is a regular position that's to be filled by recall. A *vacancy* is one that's standing
  empty during a cut, so that a worker can move into it without displacing anyone.
- A *clock number* identifies a worker, as 101 does Ana Ruiz below.

## An example: shut the bun line, and reopen it

The folder example/ has a small bakery's [agreement](example/agreement.json) and
[history](example/history.csv). From the top of this project, build the program, copy the history so
that you can add to it, and give the command a short name:

```sh
stet build
cp example/history.csv tmp/history.csv
seniority() { tmp/main -a example/agreement.json -H tmp/history.csv "$@"; }
```

**Shut the line.** Ask what would happen if both of its jobs were cut on 8 January:

```sh
seniority --on 2027-01-08 cut bun-mixer bun-oven
```
```text
Displacements on 2027-01-08
#  Worker              Loses                Outcome
1  Ana Ruiz (101)      bun-oven (cut)       displaces Femi Adeyemi (106) as bread-oven (seniority in bread: 5,754 to 2,412)
2  Ben Okafor (102)    bun-mixer (cut)      laid off
3  Femi Adeyemi (106)  bread-oven (step 1)  displaces Grace Lin (107) as packer (plant seniority: 3,063 to 2,867)
4  Grace Lin (107)     packer (step 3)      laid off

Laid off
Worker            Job
Ben Okafor (102)  bun-mixer
Grace Lin (107)   packer
```

Ana has more days in the bread department than Femi, so she takes his place at the bread oven. Femi
has more days in the plant than Grace, so he takes hers in packing, and she is laid off. So is Ben,
who isn't qualified for any other job.

**Record the result.** That was only a plan. Once the cut is made, add a row to the history for each
worker whom it moved or laid off:

```sh
cat >> tmp/history.csv <<END
2027-01-08,101,bump,bread-oven,,,
2027-01-08,102,layoff,,,,
2027-01-08,106,bump,packer,,,
2027-01-08,107,layoff,,,,
END
```

**Reopen the line.** In June, the bakery needs one worker at the bun mixer and two at the bun oven:

```sh
seniority --on 2027-06-07 fill bun-mixer bun-oven=2
```
```text
Recalls on 2027-06-07
#  Opening              Worker              From        If declined
1  bun-mixer (new)      Ben Okafor (102)    laid off    loses seniority
2  bun-oven (new)       Elena Rossi (105)   laid off    loses seniority
3  bun-oven (new)       Ana Ruiz (101)      bread-oven  loses right to return
4  bread-oven (step 3)  Femi Adeyemi (106)  packer      loses right to return
5  packer (step 4)      Grace Lin (107)     laid off    loses seniority
```

Ben is called back, and so is Elena, who was laid off from the bun oven the year before. Ana returns
to her home job, which opens the bread oven for Femi, whose place in packing goes to Grace. The last
column tells each of them what saying no would cost.

## The commands

Every command needs the agreement (`-a FILE`) and the history (`-H FILE`). It answers for today, or
for the date given by `--on`. Events after that date have no effect, but a mistake in one is still
refused.

In `cut` and `fill`, `JOB=N` means N positions of a job, and N may be 0. An argument that's a job's
whole name means that job, even if it looks like `JOB=N`. Their `--without` takes the clock number of
anyone who has been hired by the date, and can be repeated. It changes nothing if that worker's
seniority has ended, or they have no right to any opening.

The command exits with 1 for a mistake in the agreement, the history, or the jobs or workers asked
for, 2 for a bad option or an unreadable file, and 3 if output was lost. A closed pipe, as with
`| head`, ends it quietly with 141.

### `lists`

This prints the plant's seniority list, each department's, and those whose seniority has ended. The
plant's list also shows who has a right to return.

In the notes, "ends" gives the day on which a worker drops off that list. During temporary work, it
supposes that the work runs its length. A day after the year 9999 is never reached, and isn't printed.

### `recall [JOB...] [--days N]`

This prints the order of recall to each job that's named, or to every job. With `--days`, the work is
temporary. After the cut above, this shows whom to ask to pack:

```sh
seniority --on 2027-06-07 recall packer
```
```text
Recall to packer, by plant seniority on 2027-06-07
#  Worker              Days  If declined                Notes
1  Elena Rossi (105)  3,761  keeps rights (lower-paid)  laid off, frozen, ends 2028-03-02
2  Grace Lin (107)    3,017  loses seniority            laid off, ends 2029-01-08
3  Ines Costa (109)   1,699  loses seniority            laid off, frozen, ends 2028-03-12
```

The order has everyone who is qualified for the job and is laid off or on temporary recall, whatever
the job's pay or department. For regular work, it also has the qualified workers in other regular jobs
who have a right to return to this one. They're ranked by the job's list, and outsiders to a
department by plant seniority.

"If declined" says what a refusal would cost on that date. An offer that pays less than the home job,
but no less than the worker's last regular job, is lower-paid only while the right to return lasts. So
the day that the right ends is given, if it has an end, as in "keeps rights (lower-paid) until
2027-01-10". Declining on that day is no longer protected.

"Ends" is the day on which a worker drops off this order, just as on a list. If their seniority in the
job's department lapses sooner, that day is given too.

### `cut JOB[=N]... [--vacant JOB[=N]] [--without N]`

This prints the chain of displacements from cutting each whole job, or N positions of it. A job loses
its most junior holders. The plan supposes that nobody prefers a layoff, and it recalls nobody.

**Who moves where.** Of those who have lost a position, the one with the most plant seniority moves
first. They take the best-paid job that they can win, from its most junior holder, as far as their
qualifications and the agreement's `reach` and `upward` allow. At equal pay they stay in their
department, or else take the job that the agreement lists first. Someone who is displaced twice is
still measured by the pay and department that they had before the cut.

**Vacancies.** `--vacant JOB[=N]` says that a job has N vacancies, or one, and the plan knows of no
others. Repeats add up. A job can't be both cut and vacant, even if either number is 0. A worker can
win a job by its vacancy, whoever else holds that job. In the job that they choose, they take a
vacancy rather than displace anyone, which ends that chain. They can then be displaced like any other
holder. The vacancies that are left are counted as "Still vacant", and are for `fill`.

**Vacancies that are kept.** A vacancy is also an opening, so one is kept for each senior in the job's
order of recall, as that order stood before the cut. Each job keeps its own. So a worker may have one
kept in several jobs, even if the plan moves them to another, and none is kept for someone just
because the plan lays them off. A worker may take a vacancy that was kept for their junior, unless
that junior would then go without while someone below them holds another. In that case the worker
displaces the job's most junior holder instead.

With the example's first history, `cut bun-oven --vacant packer` keeps the vacancy for Elena, so Femi
still displaces Grace. With `--vacant packer=2`, Femi takes the second.

**Those who say no.** `recall JOB` shows whom to ask about a vacancy. Add `--without` for each who
says no, and none is kept for them. So `cut bun-oven --vacant packer --without 105` gives the vacancy
to Femi, and lays nobody off. Nothing else changes for a worker who is left out. They're cut,
displace, take a vacancy and lose temporary work as anyone does.

**Temporary recalls.** A temporary recall isn't a position, so it doesn't count toward a cut, and
nobody displaces into it. It ends if its job is cut. It also ends if the plan lays off from a regular
job someone who is qualified for it and senior on its list, whatever `reach` and `upward` say. Ending
one temporary recall ends no other. Offer the rest of that work by the order of recall, once the cut
is in the history.

**Recording a cut.** Add each worker's *last* step to the history, as a `bump` or a `layoff`, and a
`layoff` for each temporary recall that ends. Taking a vacancy is a `bump` too, since a `transfer`
would give no right to return. Don't add the earlier step of someone who is displaced again, since
they never held that job.

### `fill JOB[=N]... [--without N]`

This prints the chain of recalls that fills one new position in each job, or N of them.

**Who goes where.** Each step takes the best-paid opening that anyone can fill, and gives it to the
first worker in that job's order of recall whom the plan hasn't placed. At equal pay, an opening that
would go to a worker whose own job it is comes first, even if that places fewer workers. Then comes
the job that the agreement lists first, and within a job the oldest opening. "If declined" means what
it does in `recall`.

**What that opens.** Someone who leaves a regular job opens it in turn, but leaving temporary work
opens nothing. The plan ends no temporary recall but those of the workers whom it places. Openings
that nobody can take are counted as "Still open".

**Recording the answers.** The plan supposes that everyone accepts, so run it again with a `--without`
for each worker who says no. Then add each step to the history as an `accept`.

## The agreement

The agreement is JSON, as in [example/agreement.json](example/agreement.json). A term marked † may
be left out, and then has no limit.

| Term | Meaning |
|-|-|
| `jobs` | Each has a `name`, a `department`, a `rate` of up to three decimal places, and the `seniority` (`plant` or `department`) that governs its cuts, displacements and recalls. |
| `ties.plant_seniority_first` | Whether a tie in a department goes to plant seniority first. |
| `ties.by` | Any of `hire_date`, `birth_date` and `lot` (a number drawn at hiring), in order. The earlier or lower wins, and after those the lower clock number. |
| `transfer.kept_months` † | How long seniority stays frozen in a department that a worker left. Then it ends. |
| `layoff.plant_grows_months`, `layoff.department_grows_months` | How long each kind of seniority grows during a layoff. Then it freezes. |
| `layoff.recall_months` † | How long recall rights last. Then all seniority ends. A right to return lasts as long. |
| `displacement.reach` | Where a displaced worker looks: `department_only`, `department_first` (elsewhere only if they can win nothing there) or `plant_wide`. |
| `displacement.upward` | Whether they may take a better-paid job. |
| `refusals.may_decline_temporary`, `refusals.temporary_up_to_days` † | Whether temporary work may be declined at no cost, and up to what length. |
| `refusals.may_decline_lower_paid` | The same for lower-paid work. |
| `refusals.others_allowed` | How many other refusals are allowed. The next ends all seniority. |

An agreement is refused if two departments' names differ only in the capitals A to Z, or in spaces
anywhere in them, and the message names the first job of each. Spaces are Unicode's white space,
U+200B and U+FEFF. **Any other misspelling makes a new department,** with a seniority list of its own.

## The history

The history is CSV, as in [example/history.csv](example/history.csv). Its columns are `date`,
`worker` (a clock number), `event`, `job`, `days` and `name`, with `lot` and `birth_date` if the
agreement breaks ties by them. Rows are replayed by date, and within a day in the file's order.

| Event | Needs | Meaning |
|-|-|-|
| `hire` | `job`, `name`, any `lot` or `birth_date` | Starts seniority, and qualifies the worker for the job. |
| `qualify`, `disqualify` | `job` | Gains or loses a qualification. |
| `transfer` | `job` | Moves to another regular job. |
| `bump` | `job` | Is forced by a cut into another regular job. It counts as a transfer does, but can't name the job already held. |
| `layoff` | | Is laid off, from a regular job or a temporary recall. |
| `accept`, `decline` | `job`, and `days` if it's temporary | Answers an offer of recall, or of a return to the home job. |
| `leave` | | Resigns, retires or is discharged, which ends all seniority. |

**An answer with blank `days` always counts as regular,** so leaving them out of a `decline` can end
a worker's seniority. To catch days in the wrong column, an `accept` or `decline` is refused if it has
anything under `lot` or `birth_date`. Only a hire reads those cells, and other events ignore them.

To catch a mistyped clock number, fill in `name`: on any row but a hire, it must then be exactly the
one in that worker's latest hire. On a `layoff`, a `job` that's filled in must be the one that the row
ends, which for a temporary recall is the temporary job. Either may be blank.

A temporary recall ends by itself after its `days`, in calendar days: five days from 4 January last
"until" 9 January, when the worker is laid off again. A `layoff` before that day ends it early, one on
that day changes nothing, and a later one is refused. Another `accept` during the work replaces it
from that date, which is how to extend it.

### The right to return

A worker who has no such right gains one by a `bump` to a job that pays no more, or by accepting a
regular recall to one that pays less. The regular job that they leave is their home job. The right
lasts `recall_months` from that row, and later bumps, layoffs and temporary work don't change, pause
or renew it. It ends sooner in four cases:
- They make any `transfer`, or their seniority ends.
- They `bump` into the home job or a better-paid one.
- They accept a regular job that pays at least as much as the home job.
- They decline the home job while in a regular job and qualified for it, which costs nothing else.

While it lasts, someone in a regular job answers an offer of their home job by `accept`, which counts
seniority as a transfer does, or by `decline`. Any other answer from them is refused.

[NOTES.md](NOTES.md) has the finer rules on counting seniority and on reading a history.

## Known limits

- `fill` can send a worker to another job while their own stays open. Say that Al's own job is the bun
  oven, and that Bo, a laid-off packer, is ahead of him for it. In `fill bread-oven bun-oven=2`,
  neither job would go first to its own worker, so the bread oven, which is listed first, goes to Al.
  Bo takes one place at the bun oven, and the other stays open.
- A displacement between two outsiders of a department says "wins a tie", though plant seniority may
  have decided it.
- A cut makes no returns, so a worker can be laid off beside a vacancy in their home job. Run `fill`
  first.
- `--without` leaves a worker out of every job, not just the one that they declined.
- An unprotected refusal counts even if the offer was out of turn, and twice if it's entered twice.
- A `transfer` into the job already held ends the right to return.

## The library

Everything in src/ but main.stet is the library, which reads no files and no clock. To use it in
another project, run `stet add DIR/src bakery/seniority` there, where DIR is this folder.

```stet
import time { Date }
import bakery/seniority/agreement { Agreement }
import bakery/seniority/cuts { Cut, Vacancy }
import bakery/seniority/history
import bakery/seniority/openings { Request }
import bakery/seniority/ranking { seniority_list }
import bakery/seniority/recall
import bakery/seniority/roster { replay }

pub fn summary(agreement_json: Str, history_csv: Str, date: Date) -> Text {
  terms = Agreement.parse(agreement_json)
  roster = replay(terms, history.parse(history_csv), date)

  everyone = seniority_list(roster, :plant)
  plan = cuts.plan(roster, [Cut { job: "bun-oven", positions: 1 }])
  left = cuts.plan(roster, [Cut { job: "bun-oven" }], [Vacancy { job: "bread-oven", positions: 3 }])
    .still_vacant.sum(vacant => vacant.positions)
  calls = recall.order(roster, terms.job("packer"))
  filled = openings.plan(roster, [Request { job: "packer", positions: 2 }], without: [105]).steps
  "{everyone.size} workers, {plan.steps.size} steps, {left} still vacant, "
    + "{calls.size} to call, {filled.size} placed"
}
```

For temporary work, pass its `days` to `recall.order`, which then leaves out those in regular jobs.
A cut's step has the outcome `:takes_vacancy(job)` when it ends in a vacancy. `cuts.plan` takes
`without` as `openings.plan` does.

## What's proved, and what's tested

A rule that's *proved* holds for every input, which `stet prove` checks. One that's only *tested* has
held for the inputs that `stet test --scripts` tries.

The rules are written out in src/*_rules.stet, apart from the code that is proved to follow them.
The proofs cover the library, from an agreement and events that have been read, up to the answers
that go into a report. They take a caller's `Job` or `Ranking` as given, so get one from the roster's
own terms, by `terms.job` or `Ranking.of_department`.

### Proved, for every agreement and history

**Seniority**
- If a history is accepted, everyone hired by the date is on the roster once. Their record is what
  their own events up to that date make it, taken by date and then in the order given.
- Among those events, any name that's given after a hire is the worker's, and any job that a layoff
  names is the one that it ends. Carrying those cells over from the CSV is only tested.
- Plant and department seniority each gain a day for every day that they aren't frozen. A transfer,
  a bump or a return keeps plant seniority, freezes the old department's and resumes any kept in the
  new one. A layoff from a regular job starts each of the agreement's periods, and a recall to one
  resumes both counts with no days lost. A period is over on its anniversary.
- Temporary work earns its days in the plant and in the regular job's department, and puts off the
  layoff's periods by as many. It gains no more than that, in seniority or in recall rights.
- If nothing more is recorded, temporary work ends after just its days, and recall rights on just the
  day that the library gives for them.
- All of a worker's seniority ends only if they leave, their recall period runs out, or they make
  more unprotected refusals than are allowed.
- Declining a temporary or lower-paid offer that the agreement protects changes nothing in the
  worker's record on that day, in a replay too.
- No record shows someone at work in a job that they aren't qualified for, and a qualification comes
  only from being hired into that job or qualifying for it.

**The right to return**
- It's gained and ended just as described above, and nothing changes its home job or its end.
- While it lasts, offers are measured against the home job's pay.
- Someone in a regular job can answer only a regular offer of their home job. Declining it changes
  nothing in their record but that right, so it never costs them their job or any seniority.

**Lists and recalls**
- More days on a list come first. A tie in a department goes to plant seniority if the agreement says
  so. Then its tie breakers decide, in its order and by the values in each worker's hire, and last the
  clock number. Of two workers exactly one is senior, and the order has no cycles.
- For a job that goes by a department's list, those with no seniority there come last, by plant
  seniority.
- An order of recall has exactly the qualified workers who await recall and, unless the work is
  temporary, those in a regular job who may return to it. A seniority list has exactly those with that
  seniority. In both, nobody is ahead of a more senior worker.
- What the library says that declining would cost (nothing, the right to return, an allowed refusal,
  or all seniority) is what it costs on the date asked about. It can cost more on a later day, if a
  right to return has run out by then.
- If nothing more is recorded, a refusal that the library says is protected stays so for as long as
  the worker has rights, unless it gives a date. Then the protection ends on just that day.

**Cuts**
- A cut is refused only if it names an unknown job, more positions than are left, or a job as both
  cut and vacant, or leaves out a number that isn't on the roster. Any other gets a plan: the chain
  always ends, and never panics.
- Each job loses just the positions asked for, from its most junior holders on the roster.
- A temporary recall ends just if its job is cut, or the plan lays off from a regular job someone who
  is qualified for that job and senior on its list.
- A worker displaces only someone junior on the list that governs the job, who held it at that step
  and was its most junior holder. They're qualified for it, and `reach` and `upward` allow it.
- Nobody is laid off from a regular job while someone junior on a job's list keeps a regular position
  in it that their qualifications, `reach` and `upward` would let them take, or temporary work in it
  that they're qualified for.
- Every vacancy is taken once or counted as still vacant. Whoever takes one is qualified for it, and
  `reach` and `upward` allow it.
- A worker ends up in a vacancy only if everyone senior to them in that job's order of recall is
  left out by number, has taken one there, or has one left for them. That's the order before the cut,
  so being laid off by this plan gives nobody a place in it.
- Nobody is laid off while there's a vacancy that their qualifications, `reach` and `upward` would let
  them take, unless it's kept for a senior in that order. A senior has at most one kept in each job,
  but may have one in several jobs, even if the plan places them elsewhere. None is kept for someone
  who is left out.
- The crews that are left are the roster's, changed only by the cut and the plan's steps. Everyone who
  had a regular job ends in exactly one, or is laid off once.

**Filling openings**
- A request is refused only if it names an unknown job, or leaves out a number that isn't on the roster.
- Each step takes the best-paid opening that anyone can fill: at equal pay one that goes to a worker
  whose own job it is, then the job listed first, and within a job the oldest. It goes to the most
  senior worker with a right to it who isn't yet placed or left out.
- Nobody is sent to another job that pays no more while, at that step, they're first in line for an
  opening in their own.
- Unless left out by number, nobody with a right to an opening is left unplaced, or in a worse-paid
  one, while the plan gives it to their junior or leaves it open.
- Every opening, new or vacated, is filled once or counted as still open. Nobody is placed twice, or
  in a job that they aren't qualified for.

### Only tested

**Against slow models.** Random agreements and histories are run through both the library and plain,
slow models of its rules, in src/model.tests and src/plant_model.tests. The models give a second check
of the days, the home jobs, the lists, both kinds of chain and whose temporary recall ends. These
things have no proof, and rest on the tests:
- A possible history is accepted, and an impossible one is refused. So is a CSV row of any date whose
  name or job doesn't fit.
- In a cut, workers move in the order that's described above, and choose their jobs as it says.
- A worker takes a vacancy in that job if they may, and no second one is then kept for them there.
- `fill` always finishes.

**Against the replay.** On the same kind of histories, tests check that a notice comes true. That
covers the printed cost of declining and its "until", and the "ends" dates and temporary work's
"until" on a list or an order of recall. They also check that either kind of plan comes true once it's
added to the history.

**By examples.** Reading the files and the options is only tested by examples, and so are the words of
the notices and the errors. That includes the reasons given for a displacement and for why a refusal
is protected, the "may return" note, and the "From" and "If declined" columns of `fill`. Scripts run
each command on 20,000 workers, this page's example as it's shown, and the library's sample from
another project.

### Checked on every run

An agreement's values must be in range, its jobs' names distinct, and no two departments' names alike
but for capitals and spaces. Each event is checked against the earlier ones, and an impossible one is
refused with its line.
