# Notes

## Rules that must always hold
1. Nobody displaces a more senior worker.
2. Nobody takes a job that they aren't qualified for, by displacement, transfer, bump or recall.
3. Ties always break the same way under the agreement.
4. Declining a temporary or lower-paid recall never ends rights that the agreement preserves. Declining to return, while in a regular job, never costs a worker that job or any seniority.
5. Plant and department seniority are counted apart, and freeze or end only when the agreement says so.
6. Temporary work never gains anyone more days of seniority, or of recall rights, than the days that it lasted.
7. A cut takes just the positions asked for, from their most junior holders, and leaves everyone who had a regular job in one job or laid off.
8. A cut lays nobody off from a regular job while a worker who is junior on a job's list keeps work in it, regular or temporary, that they could have taken.
9. Nobody with a right to be recalled is left out of the order of recall, or called after a junior. Unless they're left out by number, no plan passes them over either. A cut gives a junior a vacancy only if one remains for them, and `fill` doesn't leave them unplaced, or in a worse-paid job, while their opening goes to a junior or stays open.
10. Every vacancy in a cut, and every opening in `fill`, new or vacated, is taken once or counted as left over. `fill` places nobody twice.
11. What a worker is told comes true if nothing more is recorded. That covers the cost of declining, and the day that their temporary work, their rights or their seniority will end. "Keeps rights (lower-paid)" stays true until its date, or else while the worker has rights.

## Other rules
These aren't settings in the agreement. Each command's own rules are in README.md.

**Counting seniority**
- Seniority is counted in calendar days, and is 0 on the day of a hire. There's no probation. A rehired worker starts from nothing, qualifications included.
- A period's last day is the one before its anniversary, so after a layoff on 2 March, 12 months of recall rights last through 1 March. If the month is too short, its last day is the anniversary.
- A laid-off worker leaves their department only when they're recalled to a regular job in another, so `kept_months` runs from that day.
- Temporary work puts off only those of the layoff's periods that are still running, and a count that had frozen freezes again when the work ends. It doesn't pause `kept_months`, and only a layoff from a regular job starts the periods afresh.

**Offers and refusals**
- An offer and its answer are one event, dated when the worker returned or declined. An offer that hasn't been answered doesn't hold rights open.
- Declining a job that one isn't qualified for costs nothing, even if it's the home job. The count of other refusals starts again on recall to a regular job.
- A worker who loses seniority by a refusal during temporary work doesn't finish that work. Their employment ends that day, so a later `layoff` row for them is refused and has to be left out.

**The right to return**
- A row that ends a right to return never starts another, even a bump home from a job of equal pay. With `recall_months` of 0, nobody gains one.
- Losing the qualification for the home job doesn't end the right. Nor does declining that job while laid off or on temporary recall, which costs what any refusal does.

**Reading a history**
- A past layoff or offer that skipped a senior worker is replayed as a fact.
- A worker can't lose the qualification for the job that they're working in. Record the transfer or layoff first.
- A row's `name` is checked against the worker's latest hire before that row, so a rehire under a new name leaves earlier rows right.
- Only an `accept` or a `decline` may have `days`. A `job` on a `leave` is ignored, and a cell with only spaces and tabs is blank.
