# Reviews

## 2027-01-09, at fa4a97f
One small bug, of a few units in a rare month. No water was lost or made in anything that I tried.

A party is given as (capacity, inflow share, initial storage). Unless a case says otherwise, there's
no reserve, inflow, request or borrowing, and the dam's outlet doesn't bind. The area is 100 at
every volume and `area_depth_per_volume` is 100, so a depth of -8 is a gain of 8.

### What I tried
- 6,000 drawn runs of 60 months, through the built command and a model of my own in exact
  arithmetic: up to eight parties, volumes up to 10^18, borrowing, narrow outlets, drought plans and
  wet months. Every cell of both sheets agreed, but for one month, which is the bug below. The
  summary's flows added up to the sheets'.
- 600 of those runs had no negative depth, and gave the same bytes as the program from before wet
  months. So did 32 odd names, such as formulas, quotes, line breaks and invisible characters.
- Odd spellings and the limits of numbers and dates, repeated rows, columns and fields, byte-order
  marks, other encodings, files that are empty, doubled or cut short, a pipe and a full disk.
- 20,000 parties that tie or fill one after another in wet months, and 96,000 months on a curve of
  100,000 points. Each took under 2 s.
- The library from another project, with statements skipped and repeated.

### Bug: the reserve can take more of a gain than it needs to stop a spill
**Input.** A (5, 1, 11) with a borrow limit of 20, B (5, 1, 1), C (4, 1, 3) and D (4, 1, 3), and an
empty reserve with a capacity of 50. The depth is -12, and C and D ask for 5 each.

**The right answer.** README.md and NOTES.md say that the reserve gains "just enough more to stop
the spill". That's 2. The parties then divide 10 as 6, 0, 2 and 2, nothing spills, and nobody is
short. The program itself gives the parties just that, with no reserve and a depth of -10.

**What it did.** The reserve gained 4, and the parties 5, 1, 1 and 1. C and D were each short by 1,
and each had a month short.

It also happens with large volumes: in the drawn month the reserve gained 560,387 where 560,385 was
enough. That was one of about 3,300 months that met this rule. The most that I saw in a search with
the model was 3 units too many.

### For the owner to decide
The program does each of these as its documents or contracts say, but each could hurt a user.
1. **A lender can give up its rain to save a borrower's water** (NOTES.md, question 2). A
   (100, 1, 150) has a borrow limit of 50, B is (100, 1, 50), an empty reserve has a capacity of 50,
   and the depth is -20. B's part by storage is 5, and it has room for it, but it gains nothing. The
   reserve takes all 20, and A keeps all that it borrowed. It happens to a party that's short, too.
   With A (100, 1, 100) free to borrow 200, B (100, 1, 100) asking for 300 and a depth of -220, B
   releases 200 and not 210, so that 10 of A's borrowed water won't spill. SPEC.md has each party
   save at its own risk. Should only the parties whose water would spill give up any gain?
2. **One stored unit can win the whole gain** (questions 1 and 3). A is (1000, 1, 0), B is
   (1000, 9, 0) and asks for 90, a reserve of 1,000 is full, and the depth is -100. A gains 10 and B
   90. If A starts with 1, then A gains all 100, and B gets nothing and is short by 90. Should the
   part that the reserve can't hold go by the inflow shares?
3. **A code for a missing reading now runs as rain.** A depth of -9999 used to be refused. With it
   in the demo's 2026-06, the total shortage falls from 15,437 to 2,540, with no warning.
4. **`months_in_stage(0)` panics,** though 0 is a stage that an `Account` reports. So a library
   caller's `tally.months_in_stage(account.stage)` stops at the first unrestricted month. Its
   contract asks for 1 or more, but README.md didn't say so.
5. **`Totals` accepts a skipped or repeated month whenever the storages match,** as they often do in
   a full reservoir. A flood's statement that was added twice doubled its spill. Leaving out a dry
   month and the one that refilled the reservoir hid a shortage of 200. The command isn't affected.
6. **A record that's cut off in a row's last number still runs.** A last request of 12, cut to 1
   with no line ending, was read as 1. A cut earlier in the row is refused.

I also tried the 10^18 limit on a gain, and a small share that never gets an odd unit. Both work as
described, and the owner has already chosen them.
