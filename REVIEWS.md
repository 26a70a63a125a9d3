# Reviews

## 2027-01-09, at fa4a97f
One small bug, of a few units in a rare month. No water was lost or made in anything that I tried.

A party is given as (capacity, inflow share, initial storage). Unless a case says otherwise, there's
no reserve, inflow, request or borrowing, and the dam's outlet doesn't bind. The area is 100 at
every volume and `area_depth_per_volume` is 100, so a depth of -8 is a gain of 8.

### What I tried
- 6,000 drawn runs of 60 months, through the built command and a model of my own in exact
  arithmetic: up to eight parties, volumes up to 10^18, borrowing, narrow outlets, drought plans and
  wet months. Every cell of both sheets agreed, but for one month, which is the bug below. The
  summary's flows added up to the sheets'.
- 600 of those runs had no negative depth, and gave the same bytes as the program from before wet
  months. So did 32 odd names, such as formulas, quotes, line breaks and invisible characters.
- Odd spellings and the limits of numbers and dates, repeated rows, columns and fields, byte-order
  marks, other encodings, files that are empty, doubled or cut short, a pipe and a full disk.
- 20,000 parties that tie or fill one after another in wet months, and 96,000 months on a curve of
  100,000 points. Each took under 2 s.
- The library from another project, with statements skipped and repeated.

### Bug: the reserve can take more of a gain than it needs to stop a spill
**Input.** A (5, 1, 11) with a borrow limit of 20, B (5, 1, 1), C (4, 1, 3) and D (4, 1, 3), and an
empty reserve with a capacity of 50. The depth is -12, and C and D ask for 5 each.

**The right answer.** README.md and NOTES.md say that the reserve gains "just enough more to stop
the spill". That's 2. The parties then divide 10 as 6, 0, 2 and 2, nothing spills, and nobody is
short. The program itself gives the parties just that, with no reserve and a depth of -10.

**What it did.** The reserve gained 4, and the parties 5, 1, 1 and 1. C and D were each short by 1,
and each had a month short.

It also happens with large volumes: in the drawn month the reserve gained 560,387 where 560,385 was
enough. That was one of about 3,300 months that met this rule. The most that I saw in a search with
the model was 3 units too many.

### For the owner to decide
The program does each of these as its documents or contracts say, but each could hurt a user.
1. **A lender can give up its rain to save a borrower's water** (NOTES.md, question 2). A
   (100, 1, 150) has a borrow limit of 50, B is (100, 1, 50), an empty reserve has a capacity of 50,
   and the depth is -20. B's part by storage is 5, and it has room for it, but it gains nothing. The
   reserve takes all 20, and A keeps all that it borrowed. It happens to a party that's short, too.
   With A (100, 1, 100) free to borrow 200, B (100, 1, 100) asking for 300 and a depth of -220, B
   releases 200 and not 210, so that 10 of A's borrowed water won't spill. SPEC.md has each party
   save at its own risk. Should only the parties whose water would spill give up any gain?
2. **One stored unit can win the whole gain** (questions 1 and 3). A is (1000, 1, 0), B is
   (1000, 9, 0) and asks for 90, a reserve of 1,000 is full, and the depth is -100. A gains 10 and B
   90. If A starts with 1, then A gains all 100, and B gets nothing and is short by 90. Should the
   part that the reserve can't hold go by the inflow shares?
3. **A code for a missing reading now runs as rain.** A depth of -9999 used to be refused. With it
   in the demo's 2026-06, the total shortage falls from 15,437 to 2,540, with no warning.
4. **`months_in_stage(0)` panics,** though 0 is a stage that an `Account` reports. So a library
   caller's `tally.months_in_stage(account.stage)` stops at the first unrestricted month. Its
   contract asks for 1 or more, but README.md didn't say so.
5. **`Totals` accepts a skipped or repeated month whenever the storages match,** as they often do in
   a full reservoir. A flood's statement that was added twice doubled its spill. Leaving out a dry
   month and the one that refilled the reservoir hid a shortage of 200. The command isn't affected.
6. **A record that's cut off in a row's last number still runs.** A last request of 12, cut to 1
   with no line ending, was read as 1. A cut earlier in the row is refused.

I also tried the 10^18 limit on a gain, and a small share that never gets an odd unit. Both work as
described, and the owner has already chosen them.

## 2027-01-09, at 453c2ea
No new bug, but the one above can be larger than README.md says. The code hasn't changed since that
review, and cases are given as they are there.

### What I tried
- 6,000 drawn runs of 24 months, each run again with one thing changed: the order of the parties or
  the columns, a request, the inflow, the depth, the dam's outlet, a borrow limit, or the record
  split in two. I read samples of each odd kind of difference, and the rules explain them. The
  summary's counts, lowest storages and line on the environment always agreed with the sheets.
- About 70 odd values in the agreement, mostly in drought plans and areas. Each ran as it should, or
  was refused with a clear reason.
- Links, slow pipes, a closed output, a report piped back in, and CSV as spreadsheets mangle it.
- The slowest kind of month, in which the reserve has to stop a spill, in every month of a run.
  That's 15 to 40 times slower, but 2,000 parties for a century took under 6 s.
- From another project: `stet prove deps`, an agreement through JSON and back, and older callers.
  The command's code from before wet months, and from before drought plans, still compiles.

### The bug above grows with the number of parties
**Input.** Its four parties a hundred times each, with the As listed first, then the Bs, the Cs and
the Ds. The empty reserve has a capacity of 5,000, and the depth is -1200.

**The right answer.** The reserve gains 200, which is "just enough". With no reserve and a depth of
-1000, the program itself spills nothing and leaves nobody short.

**What it did.** The reserve gained 301, and the parties were short by 101. With a thousand of each,
they were short by 1,001. README.md says that it takes only "a few units too many".

### For the owner to decide
The program does each of these as its documents or contracts say, but each could hurt a user.
1. **A party can still go short in a flood, if the water that spills counts as borrowed.** A is
   (100, 99, 100), B is (100, 1, 0) and asks for 50, and the inflow is 1,000. B gets its 50, as the
   ticket on floods asked. But if A has a borrow limit of 1,000, then B gets 10 and ends empty while
   890 spills, with no outlet at its limit. Smaller limits do it too. Two parties of (100, 10, 100)
   may each borrow 100, C (100, 1, 0) asks for 50, and the inflow is 210. C is short by 40 while 100
   spills. Should borrowed water that's about to spill first be offered to a party that's short?
2. **Dead storage catches rain, but never evaporates.** NOTES.md says to allow for it by starting
   the curve with the area at the lowest outlet. A (1000, 1, 0) asks for 10 a month, and a year's
   depths alternate between 10 and -10, so they add up to nothing. A releases 60. With an inflow and
   a request of 50 and a depth of 20 in every month, nothing evaporates and A is never short, though
   such a lake would lose 240. Both make a drought look milder than it is, with no warning.
3. **The environment can be reported short while the dam spills.** A (100, 1, 100) asks for 20, the
   environment asks for 80, the dam's outlet limit is 50, and the inflow is 1,000. The environment
   is short by 30 and A releases nothing, though 950 spills. Should a spill count for the river?
4. **A trigger of 0 doesn't end a restriction.** A (100, 1, 5) asks for 5 a month. It has a lift
   margin of 10 and one stage, which cuts 100 percent, below 50 in January and 0 in the other
   months. From January it's cut all year, releases nothing, and is never counted as short.
5. **A run can't be continued from its closing storages,** since there's no way to give a party's
   stage. A (100, 1, 25) has README.md's plan and an inflow of 10, and in the next month asks for
   30. It's then at stage 2, and is cut by 5. Started afresh with its 35, it's at stage 1, and is
   cut by 2. Splitting the record changed 638 of the 6,000 runs, all with a lift margin.
6. **A library caller that doesn't move `month_of_year` on gets no warning,** as README.md says.
   A (100, 1, 50) asks for 4 a month, with a lift margin of 10 and a cut of 50 percent below 80 in
   December, 40 in January and 0 otherwise. A year from December cuts 4. Twelve Decembers cut 24.
7. **Drought plans broke one kind of older caller,** though their ticket says that callers keep
   working. A `match` that names each of `AgreementProblem`'s eight cases compiles against c403c26,
   and now fails with `match-gap`. The new refusal may be worth that, but README.md doesn't say so.
