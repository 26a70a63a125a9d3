# Shares in a Reservoir

This is a library, with a small command, for planners who want to test an agreement to share a
reservoir. Each *party* to the agreement, such as a town or a group of farms, has its own account of
water, and can save for a dry year at its own risk. You supply the agreement and a record of months,
and the program reports each party's stored water, releases, losses and shortages.

The agreement divides the reservoir like this:
- A **portion** is the part of the reservoir's capacity that one party owns. The party also owns a
  share of the inflow.
- The **reserve** is the part of the capacity that belongs to no party. Its water is kept for the
  *environmental release*, which goes to the river before any party is served.
- **Borrowed space** is empty space in other parties' portions. A party whose own portion is full
  may keep more water there, up to its *borrow limit*. That *borrowed water* is still its own, but
  is the first to *spill*, or be lost over the dam, when the reservoir fills.
- **Overflow** is what a party holds beyond both its portion and its borrow limit. It passes to the
  parties that can use it and becomes theirs, and it spills if there are none.

## Running a study
In the demo, a town, farms and orchards go through a flood and then a drought. From this folder,
build the command, and give it the agreement and the months:

    stet build
    tmp/main demo/agreement.json demo/months.csv

It prints this summary of the whole run:

```text
24 months, 2025-01 to 2026-12

                          Town  Farms  Orchards  Reserve   Total
Opening storage          20000  20000     12000    10000   62000
+ inflow                 39283  65469     26188    24760  155700
+ overflow received          0   4470         0        0    4470
- overflow given          1577      0      2893        0    4470
- evaporation             6701   6320      3059     3482   19562
- environmental release      0      0         0    23400   23400
- releases               24000  80746     23217        0  127963
- spills                 17496   2873      9019        0   29388
Closing storage           9509      0         0     7878   17387
  in borrowed space          0      0         0        0       0
Shortage                     0  15254       183        0   15437
  due to outlet limits       0   1200         0        0    1200
Months short                 0      6         1

The environment received 23400, and was never short.
```

Each column is one account, in the agreement's unit of volume, which here is megalitres. Start with
the opening storage, add the rows with a plus and take away those with a minus, and you get the
closing storage. The row below that says how much of it is in borrowed space.

A *shortage* is water that a party asked for and didn't get. The town always got what it asked for,
though it lost 17,496 in spills. The farms were short in 6 months, by 15,254 in all. They had the
water for 1,200 of that, but an outlet couldn't pass it, and for the rest they had run dry. The last
line shows that the river got all that it asked for.

To see each month, ask for a report in CSV. The first of these has a row for each party in each
month, and the second has a row for each month, on the whole reservoir:

    tmp/main demo/agreement.json demo/months.csv --report parties
    tmp/main demo/agreement.json demo/months.csv --report reservoir

The command exits with 1 for a mistake in a file, 2 for a wrong option or a file that it can't read,
and 3 if it can't write its output. A closed pipe, as after `| head`, ends it quietly with 141.

## A month
Every month takes the same eight steps. If a party has a [drought plan](#drought-plans), that may
first cut its request, and the steps run on what's left.

1. **Evaporation** is the month's depth times the surface area at the start of the month. The
   parties and the common reserve bear it in proportion to what they have stored. A negative depth
   is [a gain](#wet-months).
2. **Inflow** first covers the environmental release and refills the reserve. The parties divide the
   rest by their shares.
3. **The environmental release** comes from the reserve. If that runs out, the parties make up the
   rest in proportion to what they hold, so in a long drought it falls on those who saved.
4. **Each party's release** comes first from its own water. If the dam's outlet can't pass them all,
   the parties share it by their capacities, and what one doesn't need goes to the others.
5. **Overflow** is divided by inflow shares, and a party can take its empty room plus its *need*.
   That's the least of what it's still short, what its own outlet has left, and what the dam's has
   left.
6. **A second round of releases** lets each party release what it took, up to its need. They share
   what's left of the dam's outlet as in step 4. What a party can then neither release nor hold is
   handed back, and is divided once more, by inflow shares, among the parties with room.
7. **Borrowed water** stays its owner's while there's still empty space for it. When there isn't,
   it has to spill, and after it any overflow that nobody could take. Overflow has had the space
   first, so it can push out borrowed water, even its own giver's.
8. **Borrowed water that would spill** is first offered to the parties that are still short. Each
   one's need is worked out again, and the water is divided by inflow shares, up to those needs.
   They share what's left of the dam's outlet as in step 4. What isn't released spills, and none of
   it is stored. Each borrower has the same fraction of its would-be spill passed on.

In the reports, a party's release is the sum of steps 4, 6 and 8. Its overflow received includes
what it released, and not what it handed back. What's passed on at step 8 counts as overflow given
and received, so a party may give more than its inflow and gain.

## The input
Volumes are whole numbers from 0 to 10^18, in any one unit. Areas and depths may have three decimal
places, and only a depth may be negative. The agreement is JSON, as in
[demo/agreement.json](demo/agreement.json):

| Field | Meaning |
|-|-|
| `capacity` | The whole reservoir's. The portions and the reserve have to add up to it. |
| `reserve` | The common reserve's `capacity` and `initial_storage`. Both are 0 by default. |
| `parties` | For each: a `name`, a `capacity`, and an `inflow_share`, which is a whole-number weight. Optionally an `initial_storage` (0), a `borrow_limit` (0), a monthly `outlet_limit` of its own (none), and a `drought_plan` (none). |
| `curve` | Points with a `volume` and an `area`, from empty to at least full, joined by straight lines. The area may stay level as the volume rises, but can't fall. |
| `area_depth_per_volume` | How much area times depth makes a unit of volume: 1000 for m², mm and m³, 100 for hectares, mm and megalitres, or 12 for acres, inches and acre-feet. |

The months are CSV, as in [demo/months.csv](demo/months.csv), with a row for each month in order.
The columns are `month` (as in 2027-01), `inflow`, `evaporation_depth`, `outlet_limit` (the dam's),
`environmental_request`, and `request:NAME` for each party.

The command refuses a negative depth whose whole part is 999, 9999 or 99999, such as `-9999` or
`-999.9`, since it looks like a code for a missing reading. **No other code is recognized,** so a
depth of -99 runs as rain, and one of 9999 as evaporation. The library takes any depth.

**A record that's cut off inside its last number still runs.** If its last cell was 12 and only the
1 was copied, that's read as 1, with no warning. A cut earlier in a row is refused.

### Dead storage
All the water can be released. To allow for dead storage, measure volumes from the lowest outlet,
and start the curve with the area at that level.

**This understates shortages when the lake is nearly empty,** since water below the lowest outlet
never evaporates, though rain on it counts. If an empty lake's depths alternate between a loss and a
gain of 10 units, a party that asks for 10 a month releases 60 in a year, out of no net rain.

## Wet months
A depth is net of the rain on the lake, so a wet month's is negative. That's a gain of the depth
times the area at the start of the month, rounded as a loss is. It comes at step 1, so it can be
released that month, though a drought stage still goes by the opening storage. It's reported as
negative evaporation, as in `-6`, and never as inflow. The summary and the library's totals give the
net of the whole run, which may be negative.

A gain may be more than the reservoir holds. But with the month's inflow it's at most 10^18, and
**anything beyond that isn't counted.**

The parties and the reserve gain in proportion to what they have stored, except in three cases,
which [NOTES.md](NOTES.md) has examples of:
- The reserve gains no more than it has room for or passes to the environment that month. The
  parties divide the rest by what they have stored.
- If water would spill while the reserve has room, the reserve gains just enough more to stop the
  spill or to end the month full. Water that a short party can release at step 8 isn't a spill.
  Again the parties divide the rest, so a lender may give up gain so that a borrower's water doesn't
  spill.
- If no party has anything stored, the gain is divided as inflow is.

So **one stored unit can take all the gain that a full reserve can't hold.** Say that the reserve is
full, two empty parties have inflow shares of 1 and 9, and the gain is 100. They get 10 and 90. But
if the first has a single unit stored, it gets all 100.

## Drought plans
A plan cuts a party's requests in stages as its storage falls:

    "drought_plan": { "essential_use": 20, "lift_margin": 10, "stages": [
      { "below": 60, "cut_percent": 25 }, { "below": 30, "cut_percent": 50 } ] }

`essential_use` (monthly) and `lift_margin` are volumes, and 0 by default. Stages are numbered from
1, mildest first. A stage's trigger, `below`, is one volume, or a list of twelve for January to
December.

- **A stage applies** if the party's opening storage is below this month's trigger. If last month's
  stage was that one or a deeper one, it applies below the trigger plus the lift margin. The party's
  stage is the deepest that applies, or else 0, and holds for the whole month.
- **The cut** is the stage's percentage of what the request exceeds essential use by, rounded down.
  The water that it saves stays the party's.
- **A cut isn't a shortage.** Shortages and months short are measured against the request less the
  cut.

A plan needs at least one stage, and whole percentages that rise from stage to stage, within 1 to
100. In no month may a trigger be above the previous stage's, or a trigger plus the lift margin be
more than the party's capacity.

**A run can't be started at a drought stage,** since every party begins at stage 0. So a record
that's split in two may give other answers than the whole. With the plan above, a party that was at
stage 2 and opens with 35 stays there, and a request of 30 is cut by 5. In a new run that starts
with 35 it's at stage 1, and is cut by 2.

The parties' CSV always ends with `stage` and `cut`, and its `requested` is the whole request. If
any party has a plan, the summary gains these rows:

| Row | Meaning |
|-|-|
| Cut by drought plan | All the cuts together. |
| Months in stage 1, 2, … | A month counts only under its own stage, even if nothing was cut. |
| Times restricted | The unbroken runs of months at stage 1 or deeper, including an unfinished one. |
| Longest restriction | The longest such run, in months. |
| Lowest storage | The least of the initial storage and every closing storage. |

[demo/drought_plans.json](demo/drought_plans.json) is the demo's agreement with two plans added. The
town's triggers are the same all year, and it spares 600 a month. The farms' triggers follow their
season: highest in October and November, with the summer's watering ahead, and 0 from May to July,
when it's normal for them to be low. The orchards have no plan.

    tmp/main demo/drought_plans.json demo/months.csv

Without a plan the farms run dry twice, and are short by 15,254. With it they never do, and are
short by only the 1,200 that the dam's outlet held back. The price is 20,800 in cuts, and some of
what they saved is lost in the flood, where they spill 4,629 and not 2,873. The town is cut by 980,
though in these two years it wouldn't have gone short.

## The library
The library does no input or output. `Reservoir.advance` runs a month and returns its `Statement`,
and `Totals` adds statements up. [reservoir.stet](reservoir.stet) lists what it offers, and the code
is in src/reservoir/. Add it to your project with `stet add THIS_FOLDER basin/reservoir`, and then
use it like this:

```stet
import basin/reservoir { Agreement, Month, Party, Point, Reservoir }

test "the town saves in space that the farms aren't using" {
  var lake = Reservoir(Agreement {
    capacity: 1000,
    parties: [
      Party { name: "Town", capacity: 300, inflow_share: 1, borrow_limit: 100 },
      Party { name: "Farms", capacity: 700, inflow_share: 1 },
    ],
    curve: [Point { volume: 0, area: 0 }, Point { volume: 1000, area: 40 }],
    area_depth_per_volume: 100,
  })

  june = lake.advance(Month { inflow: 800, outlet_limit: 600, requests: [50, 450] })
  expect (june.parties[0].closing, june.parties[0].borrowed) == (350, 50)
  expect (june.parties[1].released, june.parties[1].shortage()) == (400, 50)
}
```

If some trigger is a list, give each `Month` its `month_of_year`, from 1 to 12. Otherwise `advance`
fails with a `RefusedMonth`, whose `reason()` says why. That type's older name, `WrongRequestCount`,
still works. An `Account` has the month's `stage` and `cut`, and a `Tally` has `cut`,
`months_in_stage(n)`, `times_restricted`, `longest_restriction` and `lowest_storage()`. A party's
`months_in_stage(0)` counts its unrestricted months, with or without a plan. Any number that was
never its stage gives 0, and so does every number for the reserve.

A `Depth` may be negative, and after such a month so may any `evaporated`.

`Totals` knows the next month only by its opening storages. So it can't tell if a caller skips or
repeats months that end with the storages that they began with, as when the reservoir stays full, or
empties and fills again. Nor does `advance` check that a caller's months of the year follow one
another.

## What's proved
The compiler proves these of the library, for every agreement that it accepts and every month that
it runs. Here, what a party "asked for" is its request less any cut by its drought plan.

1. **No water appears or vanishes.** The parties' holdings and the reserve always equal the
   reservoir's contents. Each account balances, and the accounts' flows add up to the reservoir's.
2. **The environment comes first.** It gets all that it asks for, unless that's more than the outlet
   can pass or the reservoir holds, and then no party gets a release. The parties pay for none of it
   while the reserve has water.
3. **No party's release draws on another's savings.** It comes out of the party's own water and the
   overflow that it received that month, and is no more than it asked for. That overflow may include
   borrowed water, but only water that would have spilled.
4. **Borrowed water spills first.** Only a full reservoir spills, and water in a party's own portion
   never does. Overflow spills only once no water is left in borrowed space.
5. **No party goes short while it has water, or while any water spills,** unless its own outlet or
   the dam's is at its limit. With that exception, a party that goes short ends the month empty, and
   has given away and spilled nothing.
6. **Every limit is kept.** Nobody holds more than their portion and their borrow limit, the
   reservoir holds no more than its capacity, and no outlet passes more than its limit.
7. **A drought plan is followed exactly,** in its stage and in its cut. It never cuts essential use,
   or a party that opens with a full portion. A party with no plan stays at stage 0 and isn't cut.
8. **Shortages are reported truly.** Each request is exactly its release, cut and shortage together,
   and the environment's shortage is what it asked for and didn't get. The part that's put down to
   the outlets is just what the party had the water for, counting the overflow that it received, and
   is 0 unless an outlet is at its limit.

The proofs stop at the library's edge, so reading the files and printing the reports are
[only tested](#whats-only-tested). The rest of this section has the finer guarantees and their
limits.

### How the water is divided
Evaporation is the depth times the exact area on the curve, rounded once to the nearest unit, with a
half going to the even one. A loss stops at what the reservoir holds, and a gain at 10^18 less the
inflow. No holder's part has the opposite sign to the whole.

In steps 1 to 3, each part is within a unit of the proportion that the step gives it. So it is in
the [three cases](#wet-months) where a gain is divided differently. The reserve gets less than its
proportion of a gain only if it can hold no more. It gets more only if the parties still end with
all their space full, and none is short unless an outlet is at its limit. That extra is at most what
would have spilled, plus what the parties would have paid for the environment.

In steps 4 to 8, any two parties' parts are in proportion, but for a unit of rounding each:

| What's divided | It goes by | When a party may get less |
|-|-|-|
| A busy outlet, at steps 4 and 6 | Capacities | It can release no more. |
| The overflow that's received | Inflow shares | It can take no more, or borrowed water was passed on and the other party ends the month empty. |
| The overflow that's given | Each giver's overflow | Never. |
| The loss of borrowed water | What each would have borrowed | Never. |
| The borrowed water that's given at step 8 | Each borrower's loss | Never. |
| The borrowed water that's received at step 8 | Inflow shares, or capacities if the dam's outlet is full | Its need is met. |

A party that's still short with no outlet at its limit has had its inflow share of overflow and
borrowed water together, but for two units each.

Less is proved in two kinds of month:
- If releases of overflow fill the dam's outlet and some party ends both short and full, overflow
  may have been handed back at step 6. Then what's received is in proportion but for two units each,
  and how that step shares the outlet is only tested.
- If the dam's outlet is full at step 8, it's only tested whether inflow shares or capacities apply.

### Giving and receiving
A party receives only overflow that it releases or has room for in its own portion. None is released
until each party has had as much of its own water as it asked for and its own outlet can pass.

A party gives away water within its borrow limit only in a month that ends with all the parties'
space taken, and its own portion stays full. That offer, at step 8, changes no closing storage and
lowers no release. Whatever else a party gives is no more than its inflow and gain that month,
though that can still push out what anyone had saved in borrowed space.

### What's accepted
An agreement is accepted exactly when all of these hold:
- It has at least one party, and each has a name of its own.
- The portions and the reserve add up to the capacity, and the initial water fits.
- The inflow shares add up to at most 10^18.
- The curve's volumes rise from empty to at least full, and its areas never fall.
- Every drought plan keeps the rules above for its stages, percentages and triggers.

Each holder then starts with its initial storage, and each party at stage 0. A month is refused
exactly when it has the wrong number of requests, or lacks its month of the year while some trigger
is a list, and then nothing changes. Making a reservoir and running a month never overflow or panic,
and a month always ends.

### The totals
The totals start from what's held. A statement is added exactly when it opens with the storages that
they close with, and otherwise nothing changes. So whichever of the library's statements are
offered, in whatever order, each holder's totals balance.

Adding one adds its flows, cuts and shortages, counts the month for those that went short, and
updates the closing and lowest storages. A party's month counts under its own stage alone, even if
that's 0, and asking for any stage never panics. The number of restrictions and the length of the
longest are kept as [the summary's rows](#drought-plans) describe them.

## What's only tested
- The proofs don't say who gets the odd units of a division. That's checked by examples, and against
  a plain model of whole runs. The model checks every statement, shortage and total, for small
  reservoirs with up to four parties, with and without drought plans. It also checks single floods
  among six or seven parties, through outlets so narrow that overflow is handed back, or that not
  all the borrowed water can be released.
- Reading the two files, taking the month of the year from a row's date, the reason that's given for
  a refusal, and the exit codes are tested by examples, and by reading generated months back.
- Examples also check that the command runs and adds up each month once, and prints each figure
  under the right heading. One script compares the demo's reports, and the summary above, with the
  files in test/expected/.
- Another script checks that the three reports agree, up to 120,000 months, 5,000 parties and the
  largest volumes. It works out each month's evaporation or gain afresh, and each stage and cut, for
  plans of up to 100 stages.
- A third adds the library to a new project, and runs the example above there, and a caller that was
  written before drought plans.

That the totals fit in 128 bits is checked as the program runs, and so are the command's own sums
and indexes. A bug there would stop the program instead of giving a wrong figure.

## Finding your way in the code
The command is in src/, and the library is in src/reservoir/. There, `of_month` in flows.stet takes
a month through the eight steps, and rules.stet states what's proved of them, in the same order. The
claims are on `Reservoir`, `Reservoir.new`, `Reservoir.advance` and the methods of `Totals`. Those
that compare a month with what would have happened are on the step itself, in offers.stet and
rain.stet. The tests share the helpers in samples.tests, and the plain model is in model.tests.

[NOTES.md](NOTES.md) has the rules that a change has to keep. To check a change, run
`stet prove --thorough` and then `stet test --thorough --scripts`.
