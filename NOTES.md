# Notes

## Open questions
SPEC.md gives no agreement, so its terms are a file that the user writes. These choices aren't settings.
- **Who is "more senior" when the plant and department lists disagree?** Each job names the one list that governs its cuts, displacements and recalls. On a department's list, someone with no seniority there comes after everyone who has some.
- **Lower-paid than what?** Than the worker's last regular job. A temporary recall doesn't change that job, but a transfer does, even one that a displacement forced.
- **Has someone who took a lower-paid regular job a right to return to the old one?** Not here: they leave the order of recall.
- **Should a past layoff or offer that skipped a senior worker be refused?** It's replayed as a fact.

## Rules that must always hold
1. Nobody displaces a more senior worker.
2. Nobody takes a job that they aren't qualified for, by displacement, transfer or recall.
3. Ties always break the same way under the agreement.
4. Declining a temporary or lower-paid recall never ends rights that the agreement preserves.
5. A cut lays nobody off while a junior worker keeps a job that they could have taken.
6. Nobody with a right to be recalled is left out, or called after a junior worker.
7. Plant and department seniority are counted apart, and freeze or end only when the agreement says so.
