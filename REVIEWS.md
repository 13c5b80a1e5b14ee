# Reviews

## 2027-01-08, at 4797c8e

Two small bugs were found. Neither puts anyone in the wrong job or the wrong place on a list.

### What was tried
- A separate day-by-day model, on 12,000 random agreements and histories with many ties. It agreed
  with the built command on the plant's list, every order of recall, and 48,000 cuts, most with
  vacancies. Each plan was accepted once it was added to the history.
- Odd files: a byte order mark, CRLF, other encodings, stray quotes, repeated rows and columns, rows in
  reverse, odd dates, numbers and names, and a file cut short. One that's cut inside its header, after
  `event`, passes for a plant with no workers.
- Odd arguments for `cut`, `fill` and `--vacant`, the years 1 and 9999, time zones and a full disk.
- 80,000 workers in 5 jobs, and 20,000 in 300. No command took 4 seconds.
- The library from another project, changing one argument at a time.

Each case below uses example/ and `--on 2027-01-08`, with any changes that it gives.

### Bugs

**1. A cut says "wins a tie" of a worker whom the agreement's tie breakers put second.** Set `ties`
to `{ "plant_seniority_first": false, "by": ["lot"] }`, and run `cut bun-mixer --vacant bread-oven`
on this history:

    date,worker,event,job,days,name,lot
    2000-01-03,1,hire,packer,,Al,2
    2010-01-04,2,hire,bun-mixer,,Bo,1
    2015-01-05,3,hire,bun-mixer,,Cy,3
    2020-01-06,1,qualify,bun-oven,,,
    2020-01-06,1,transfer,bun-oven,,,
    2020-01-06,1,qualify,bread-oven,,,
    2020-01-06,2,qualify,bread-oven,,,
    2020-01-06,3,qualify,bun-oven,,,

- *Right:* Al displaces Bo by ten more years in the plant, since neither has seniority in bread and
  NOTES.md orders outsiders by plant seniority. There's no tie. Bo would win one, with lot 1, and
  SPEC.md says that ties always break the same way.
- *Did:* step 3 reads "displaces Bo (2) as bread-oven (seniority in bread: wins a tie)", and Bo is laid
  off. The move is right, but the notice gives Bo a reason that the agreement contradicts.

**2. A `lot` or `birth_date` cell that the event doesn't need can get the whole history refused.** Add
the row `2026-10-01,107,qualify,bun-oven,,,n/a`, and run `lists`.

- *Right:* the lists. NOTES.md says that cells which an event doesn't need are ignored, apart from
  `name`, `days` and a layoff's `job`.
- *Did:* exit 1, "history: lot: must be a whole number, on line 24". A `-` under `birth_date` on a
  `layoff` row is refused too, though the agreement doesn't break ties by it.

### For the owner to decide

These follow README.md or NOTES.md, but could hurt someone. The worst is first.

1. **"Keeps rights (lower-paid)" can run out with no warning.** Add `2025-01-10,106,bump,packer,,,` and
   `2026-12-01,106,layoff,,,,`. On 8 and 9 January, `recall packer` shows Femi as "keeps rights
   (lower-paid)" and "ends 2028-12-01". If Femi declines on the 10th, all seniority ends, since the right
   to return ran out that day. Only the plant's list shows that date. Should the order of recall show
   it too, or the day of the offer count? Rule 9 in NOTES.md reads as if this couldn't happen.
2. **A vacancy is kept for a senior who has said no.** `cut bun-oven --vacant packer` lays Grace off and
   keeps the place for Elena, who declined packing in September. It does so even if she declines again
   that day. The ticket names no such limit on vacancies. This is the open question in NOTES.md.
3. **One senior holds several vacancies while a junior is laid off.** Set `upward` to true, and qualify
   105 and 107 for both bread jobs. `cut packer=1 --vacant bread-oven --vacant bread-mixer` keeps both
   for Elena and lays Grace off. Once that's recorded, `fill bread-oven bread-mixer` recalls Grace the
   same day. The ticket was meant to stop such needless layoffs.
4. **A junior takes a vacancy while the same plan lays off a qualified senior.** Qualify 104 for
   bread-oven. Hire 110 as bun-mixer on 2026-11-02, and qualify them for it too. In
   `cut packer bun-mixer=1 --vacant bread-oven`, 110 takes the vacancy, and Dev, with 12 years, is laid
   off, since `upward` is false. Had he been laid off the day before, it would have been kept for him.
5. **`--without` leaves a worker out of every opening, though they declined only one.** Set
   `others_allowed` to 1, and add `2027-01-08,105,decline,bun-oven,,,`. Following README.md,
   `fill bun-oven packer --without 105` gives packing to Hugo, though Elena is senior and hasn't been asked.
6. **Any unprotected refusal counts, even of an offer that was out of turn or clashed with work.** With
   `2027-01-04,109,decline,packer,,,`, Ines loses all seniority, though Elena was ahead of her. She also
   loses it by declining 40 days of packing while she's already packing on a 60-day recall.
7. **An offer doesn't hold rights open.** If Elena is called before 2028-03-02 and starts on 6 March,
   her `accept` is refused, since it's dated by her return.
8. **A senior's temporary work can end while a junior's goes on.** Disqualify 101 from bread-oven, and
   on 2027-01-04 give 20 days to 105 at bun-oven and to 109 as packer. `cut bun-oven=1` ends Elena's
   work, while Ines keeps packing, which Elena could do.

## 2027-01-08, a second review, at f2bfc29

One bug was found. It takes an invisible slip in the agreement, but then lays off the wrong worker.
The code hasn't changed since the review above, so its findings stand and aren't repeated.

### What was tried
- A new day-by-day model, on 3,000 random plants that each went through 14 rounds of cuts and
  reopenings, with the plans recorded as README.md says. On 42,000 rounds it agreed with every cell
  of `lists`, `recall` and `fill`, including the departments' lists, the notes and "If declined".
- In 25,000 of those rounds, a cut. The order of its arguments never mattered, one more vacancy never
  cost anyone their job, and nobody who moved was left out of a better job that a junior kept.
- Odd agreements: repeated, misspelled, missing and null terms, odd rates, and huge periods.
- Other line ends and separators, blank rows, extra columns, names in other scripts or with control
  characters, a link, pipes, and the command piped into itself.
- 20,000 workers whose plant and department orders are opposed, in 20 jobs. A cut that printed 211,000
  lines took 11 seconds, and a `fill` with 10,000 left out took 2. Forty years of one-day recalls took
  under 1.

Each case below uses example/ and `--on 2027-01-08`, with any changes that it gives.

### Bug

**A no-break space beside a department's name splits it in two, with no warning.** Text that's pasted
from a document can have one. Put U+00A0 after `bread` in bread-mixer's `department`, or write
`"bread\u00a0"`. Add `2026-10-01,103,qualify,bread-oven,,,`, and run `cut bread-mixer`.

- *Right:* exit 1, "must not be blank, or begin or end with a space", as for a plain space there. Or
  else the answer for one bread department: Carla displaces Femi by 4,722 days to 2,412, and Grace is
  laid off.
- *Did:* exit 0, and Carla is laid off while Femi keeps the bread oven, against rule 5 in NOTES.md.
  `lists` prints two lists for bread. A leading one, or a trailing U+3000, lays her off too. In a
  `name` cell it's refused, but as "worker 107 is Grace Lin, not Grace Lin".

### For the owner to decide

These follow the tickets, README.md or NOTES.md, but could hurt someone. The worst is first.

1. **`fill` can put a worker in another department while their own job stays open.** Qualify 105 and
   109 for bread-oven. `fill bun-oven bread-oven` sends Elena to the bread oven, which pays the same
   and is listed first. She has 0 days there, and loses all seniority if she holds out for her own
   job. The bun oven is "Still open" and Ines stays laid off, though filling the bun oven first places
   both. Should a worker's own job come first at equal pay?
2. **A worker is laid off beside a vacancy in their own home job.** Add `2026-12-01,106,bump,packer,,,`.
   `cut packer --vacant bread-oven` lays Femi off, since `upward` is false, though he's first to be
   called back there. `cut packer=1 --vacant bread-oven` lays Grace off, whom his return would have
   saved, and `fill bread-oven` then gives his packing to Elena. Should returns be made before a cut?
3. **Two slips turn a protected refusal into the loss of all seniority.** One is days in the wrong
   column, as in `2027-01-04,109,decline,packer,,,10`, where the 10 is an ignored `lot`. The other is a
   file that has `days` last, and is cut short after its last comma. Either way Ines drops off the
   order of recall, with exit 0. Ignoring any `lot`, as the first review's bug 2 asks, keeps this open.
4. **A refusal that's entered twice counts twice.** Set `others_allowed` to 1, and add
   `2027-01-04,109,decline,packer,,,` twice. Ines loses all seniority. Should the repeat be refused?
5. **A `transfer` into the job already held ends the right to return.** Add Femi's bump from 2, and
   then the same move as `2026-12-01,106,transfer,packer,,,`. `recall bread-oven` calls nobody, though
   he hasn't moved. A `bump` into the job already held is refused.
6. **Someone who has agreed to start next week is still treated as waiting.** Add
   `2027-01-11,105,accept,bun-oven,,,`. `cut bun-oven --vacant packer` keeps the vacancy for Elena, who
   is about to have her own job back, and lays Grace off.
7. **A mistyped department is a new one.** `Bread` for `bread` lays Carla off just as in the bug above.
   Should names that differ only by case be refused?
