# Notes

## Rules that must always hold
1. Nobody displaces a more senior worker.
2. Nobody takes a job that they aren't qualified for, by displacement, transfer, bump or recall.
3. Ties always break the same way under the agreement.
4. Declining a temporary or lower-paid recall never ends rights that the agreement preserves. Declining to return, while in a regular job, never costs a worker that job or any seniority.
5. Plant and department seniority are counted apart, and freeze or end only when the agreement says so.
6. Temporary work never gains anyone more days of seniority, or of recall rights, than the days that it lasted.
7. A cut takes just the positions asked for, from their most junior holders, and leaves everyone who had a regular job in one job or laid off.
8. A cut lays nobody off while a worker who is junior on a job's list keeps work in it, regular or temporary, that they could have taken.
9. Nobody with a right to be recalled is left out of the order of recall, or called after a junior. Unless they're left out by number, no plan passes them over either. A cut gives a junior a vacancy only if one remains for them, and `fill` doesn't leave them unplaced, or in a worse-paid job, while their opening goes to a junior or stays open.
10. Every vacancy in a cut, and every opening in `fill`, new or vacated, is taken once or counted as left over. `fill` places nobody twice.
11. What a worker is told comes true if nothing more is recorded. That covers the cost of declining, and the day that their temporary work, their rights or their seniority will end. "Keeps rights (lower-paid)" stays true until its date, or else while the worker has rights.

## Other rules
SPEC.md gives no agreement, so its terms are a file that the user writes. These rules aren't settings.
- Each job names the one list that governs its cuts, displacements and recalls. On a department's list, someone with no seniority there comes after everyone who has some.
- Seniority is counted in calendar days, and is 0 on the day of a hire. There's no probation.
- A period is over on its anniversary: after a layoff on 2 March, 12 months of recall rights last through 1 March. If the month is too short, its last day is the anniversary.
- A worker who returns to a department before their frozen seniority ends carries on from it. A rehired worker starts from nothing, qualifications included.
- A laid-off worker leaves their department only when they're recalled to a regular job in another, so `kept_months` runs from that day.
- An offer and its answer are one event, dated when the worker returned or declined. An offer that hasn't been answered doesn't hold rights open.
- An offer is lower-paid if it pays less than the worker's home job, while they have a right to return, or else less than their last regular job. A temporary recall doesn't change that job, but a transfer or a bump does.
- A row that ends a right to return never starts another, even a bump home from a job of equal pay. With `recall_months` of 0, nobody gains one.
- Losing the qualification for the home job doesn't end the right to return. Nor does declining that job while unqualified for it, which costs nothing, or while laid off or on temporary recall, which costs what any refusal does.
- A plan to fill openings may place a laid-off worker in any job that they're qualified for, and someone in a regular job only in their home job. It ends no temporary recall but those of the workers whom it places.
- In `cut` and `fill`, `--without` accepts a worker whose seniority has ended, or who has no right to any opening, and then changes nothing.
- A past layoff or offer that skipped a senior worker is replayed as a fact.
- A worker who loses seniority by a refusal during temporary work doesn't finish that work. Their employment ends that day, so a later `layoff` row for them is refused and has to be left out.
- Declining a job that one isn't qualified for costs nothing. The count of other refusals starts again on recall to a regular job.
- A worker may be recalled to any job that they're qualified for, whatever its pay or department. On a department's list, outsiders are ordered by plant seniority.
- On temporary recall, a worker earns just the days worked, in the plant and in their regular job's department, and keeps their place in the order of recall.
- Temporary work pauses the layoff's three periods: each one still running ends that many days later, and a count that had frozen freezes again when the work ends. `kept_months` isn't paused. Only a layoff from a regular job starts the periods afresh.
- A temporary recall isn't a position. It doesn't count toward a cut and nobody displaces into it, but it ends if its job is cut, or if the plan lays off from a regular job someone who is qualified for it and senior on its list. As in any recall, `reach` and `upward` don't matter there. Ending one temporary recall isn't a layoff under rule 8, so it ends no other.
- Within their reach, a displaced worker takes the best-paid job that they can win, in a vacancy that they may take, or else from its most junior holder. At equal pay they stay in their department, or else take the job that the agreement lists first. A plan assumes that nobody prefers a layoff, and that there are no vacancies but those it's given.
- Vacancies are kept by the order of recall as it stands before the cut, each job by itself. So one worker may have one kept in several jobs, even if the plan moves them to another, and none is kept for someone just because the plan lays them off.
- Someone who took a vacancy can be displaced from it like any other holder. If taking a vacancy would leave a junior in another, ahead of the worker that it was kept for, a worker displaces the job's most junior holder instead.
- A job that's named both as cut and as vacant is refused even if either number is 0.
- The displaced worker with the most plant seniority moves first. One who is displaced twice is still measured by the pay and department that they had before the cut.
- Events after the date asked about have no effect, but a mistake in one is still refused.
- A row's `name` is checked against the worker's latest hire before that row, so a rehire under a new name leaves earlier rows right. Other cells that an event doesn't need are ignored, apart from `days`, a layoff's `job`, and the `lot` and `birth_date` of an `accept` or `decline`. A cell with only spaces and tabs is blank.
- A worker can't lose the qualification for the job that they're working in. Record the transfer or layoff first.
- If an argument of `cut`, `fill` or `--vacant` is a job's whole name, it means that job, even if it looks like `JOB=N`. N may be 0.
- On a list or an order of recall, "ends" gives the day on which a worker drops off it. If their seniority in the job's department lapses sooner, an order of recall gives that day too, for someone in a regular job as well. During temporary work, "ends" supposes that the work runs its length. A day after the year 9999 is never reached, and isn't printed.
