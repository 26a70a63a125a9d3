# Shares in a Reservoir

A library, with a small command, for testing an agreement in which each party owns part of a
reservoir's capacity and part of its inflow. It runs a record of months, and reports each party's
stored water, releases, losses and shortages.

    stet build
    tmp/main demo/agreement.json demo/months.csv                      # totals for the whole run
    tmp/main demo/agreement.json demo/months.csv --report parties     # CSV, by month and party
    tmp/main demo/agreement.json demo/months.csv --report reservoir   # CSV, by month
    tmp/main demo/drought_plans.json demo/months.csv                  # the same, with drought plans

The demo has a town, farms and orchards go through a flood and then a drought. The command exits
with 1 for a mistake in a file, 2 for a wrong option or a file that it can't read, and 3 if it can't
write its output. A closed pipe, as after `| head`, ends it quietly with 141.

## A month
A party's [drought plan](#drought-plans) may first cut its request. The steps run on what's left.

1. **Evaporation** is the month's depth times the surface area at the start of the month. The
   parties and the common reserve bear it in proportion to what they have stored. A negative depth
   is [a gain](#wet-months).
2. **Inflow** first covers the environmental release and refills the reserve. The parties divide the
   rest by their shares.
3. **The environmental release** comes from the reserve. If that runs out, the parties make up the
   rest in proportion to what they hold.
4. **Each party's release** comes first from its own water. If the dam's outlet can't pass them all,
   the parties share it by their capacities, and what one doesn't need goes to the others.
5. **Overflow** is what a party holds beyond its portion and its borrow limit. It's divided by
   inflow shares, and a party can take its empty room plus its *need*. That's the least of what it's
   still short, what its own outlet has left, and what the dam's has left.
6. **A second round of releases** lets each party release what it took, up to its need. They share
   what's left of the dam's outlet as in step 4. What a party can then neither release nor hold is
   handed back, and is divided once more, by inflow shares, among the parties with room.
7. **Borrowed water** stays its owner's while there's still empty space for it. When there isn't,
   it has to spill, and after it any overflow that nobody could take.
8. **Borrowed water that would spill** is first offered to the parties that are still short. Each
   one's need is worked out again, and the water is divided by inflow shares, up to those needs.
   They share what's left of the dam's outlet as in step 4. What isn't released spills, and none of
   it is stored. Each borrower has the same fraction of its would-be spill passed on.

In the reports, a party's release is the sum of steps 4, 6 and 8. Its overflow received includes
what it released, and not what it handed back. What's passed on at step 8 counts as overflow given
and received, so a party may give more than its inflow and gain.

## The input
Volumes are whole numbers from 0 to 10^18, in any one unit. Areas and depths may have three decimal
places, and only a depth may be negative. The agreement is JSON, as in
[demo/agreement.json](demo/agreement.json):

| Field | Meaning |
|-|-|
| `capacity` | The whole reservoir's. The portions and the reserve have to add up to it. |
| `reserve` | The common reserve's `capacity` and `initial_storage`. Both are 0 by default. |
| `parties` | For each: a `name`, a `capacity`, and an `inflow_share`, which is a whole-number weight. Optionally an `initial_storage` (0), a `borrow_limit` (0), a monthly `outlet_limit` of its own (none), and a `drought_plan` (none). |
| `curve` | Points with a `volume` and an `area`, from empty to at least full, joined by straight lines. The area may stay level as the volume rises, but can't fall. |
| `area_depth_per_volume` | How much area times depth makes a unit of volume: 1000 for m², mm and m³, 100 for hectares, mm and megalitres, or 12 for acres, inches and acre-feet. |

The months are CSV, as in [demo/months.csv](demo/months.csv), with a row for each month in order.
The columns are `month` (as in 2027-01), `inflow`, `evaporation_depth`, `outlet_limit` (the dam's),
`environmental_request`, and `request:NAME` for each party.

The command refuses a negative depth whose whole part is 999, 9999 or 99999, such as `-9999` or
`-999.9`, since it looks like a code for a missing reading. **No other code is recognized,** so a
depth of -99 runs as rain, and one of 9999 as evaporation. The library takes any depth.

### Dead storage
All the water can be released. To allow for dead storage, measure volumes from the lowest outlet,
and start the curve with the area at that level.

**This understates shortages when the lake is nearly empty,** since water below the lowest outlet
never evaporates, though rain on it counts. If an empty lake's depths alternate between a loss and a
gain of 10 units, a party that asks for 10 a month releases 60 in a year, out of no net rain.

## Wet months
A depth is net of the rain on the lake, so a wet month's is negative. That's a gain of the depth
times the area at the start of the month, rounded as a loss is. It comes at step 1, so it can be
released that month, though a drought stage still goes by the opening storage. It's reported as
negative evaporation, as in `-6`, and never as inflow. The summary and the library's totals give the
net of the whole run, which may be negative.

A gain may be more than the reservoir holds. But with the month's inflow it's at most 10^18, and
**anything beyond that isn't counted.**

The parties and the reserve gain in proportion to what they have stored, except in three cases,
which [NOTES.md](NOTES.md) has examples of:
- The reserve gains no more than it has room for or passes to the environment that month. The
  parties divide the rest by what they have stored.
- If water would spill while the reserve has room, the reserve gains just enough more to stop the
  spill or to end the month full. Water that a short party can release at step 8 isn't a spill.
  Again the parties divide the rest, so a lender may give up gain so that a borrower's water doesn't
  spill.
- If no party has anything stored, the gain is divided as inflow is.

## Drought plans
A plan cuts a party's requests in stages as its storage falls:

    "drought_plan": { "essential_use": 20, "lift_margin": 10, "stages": [
      { "below": 60, "cut_percent": 25 }, { "below": 30, "cut_percent": 50 } ] }

`essential_use` (monthly) and `lift_margin` are volumes, and 0 by default. Stages are numbered from
1, mildest first. A stage's trigger, `below`, is one volume, or a list of twelve for January to
December.

- **A stage applies** if the party's opening storage is below this month's trigger. If last month's
  stage was that one or a deeper one, it applies below the trigger plus the lift margin. The party's
  stage is the deepest that applies, or else 0, and holds for the whole month.
- **The cut** is the stage's percentage of what the request exceeds essential use by, rounded down.
  The water that it saves stays the party's.
- **A cut isn't a shortage.** Shortages and months short are measured against the request less the
  cut.

A plan needs at least one stage, and whole percentages that rise from stage to stage, within 1 to
100. In no month may a trigger be above the previous stage's, or a trigger plus the lift margin be
more than the party's capacity.

The parties' CSV always ends with `stage` and `cut`, and its `requested` is the whole request. If
any party has a plan, the summary gains these rows:

| Row | Meaning |
|-|-|
| Cut by drought plan | All the cuts together. |
| Months in stage 1, 2, … | A month counts only under its own stage, even if nothing was cut. |
| Times restricted | The unbroken runs of months at stage 1 or deeper, including an unfinished one. |
| Longest restriction | The longest such run, in months. |
| Lowest storage | The least of the initial storage and every closing storage. |

[demo/drought_plans.json](demo/drought_plans.json) is the demo's agreement with two plans added. The
town's triggers are the same all year, and it spares 600 a month. The farms' triggers follow their
season: highest in October and November, with the summer's watering ahead, and 0 from May to July,
when it's normal for them to be low. The orchards have no plan.

Without a plan the farms run dry twice, and are short by 15,254. With it they never do, and are
short by only the 1,200 that the dam's outlet held back. The price is 20,800 in cuts, and some of
what they saved is lost in the flood, where they spill 4,629 and not 2,873. The town is cut by 980,
though in these two years it wouldn't have gone short.

## The library
It does no input or output. `Reservoir.advance` runs a month and returns its `Statement`, and
`Totals` adds statements up. [reservoir.stet](reservoir.stet) lists what it offers, and the code is
in src/reservoir/. Add it to your project with `stet add THIS_FOLDER basin/reservoir`, and then:

```stet
import basin/reservoir { Agreement, Month, Party, Point, Reservoir }

test "the town saves in space that the farms aren't using" {
  var lake = Reservoir(Agreement {
    capacity: 1000,
    parties: [
      Party { name: "Town", capacity: 300, inflow_share: 1, borrow_limit: 100 },
      Party { name: "Farms", capacity: 700, inflow_share: 1 },
    ],
    curve: [Point { volume: 0, area: 0 }, Point { volume: 1000, area: 40 }],
    area_depth_per_volume: 100,
  })

  june = lake.advance(Month { inflow: 800, outlet_limit: 600, requests: [50, 450] })
  expect (june.parties[0].closing, june.parties[0].borrowed) == (350, 50)
  expect (june.parties[1].released, june.parties[1].shortage()) == (400, 50)
}
```

If some trigger is a list, give each `Month` its `month_of_year`, from 1 to 12. Otherwise `advance`
fails with a `RefusedMonth`, whose `reason()` says why. That type's older name, `WrongRequestCount`,
still works. An `Account` has the month's `stage` and `cut`, and a `Tally` has `cut`,
`months_in_stage(n)`, `times_restricted`, `longest_restriction` and `lowest_storage()`. A party's
`months_in_stage(0)` counts its unrestricted months, with or without a plan. Any number that was
never its stage gives 0, and so does every number for the reserve.

A `Depth` may be negative, and after such a month so may any `evaporated`.

## What's proved
The claims are on `Reservoir`, `Reservoir.new`, `Reservoir.advance` and the methods of `Totals`, and
src/reservoir/rules.stet spells out the monthly ones. Those that compare a month with what would
have happened are on the step itself, in spills.stet and rain.stet.

**At the start**
- An agreement is accepted exactly when all of these hold:
  - It has at least one party, and each has a name of its own.
  - The portions and the reserve add up to the capacity, and the initial water fits.
  - The inflow shares add up to at most 10^18.
  - The curve's volumes rise from empty to at least full, and its areas never fall.
  - Every drought plan keeps the rules above for its stages, percentages and triggers.
- Each party and the reserve start with the agreement's initial storage, and each party at stage 0.

**In every month**
- A party's stage is the deepest that applies, by its own plan, opening storage and previous stage
  and the month of the year. Its cut is exactly that stage's, rounded down. A party with no plan is
  at stage 0 and isn't cut, and the same goes for one that opens with a full portion.
- A cut never reaches essential use, and each request is exactly its release, cut and shortage
  together. In the rest of this list, what a party "asked for" is its request less its cut.
- The parties' holdings and the common reserve equal the reservoir's contents. Each account in a
  month's statement balances, and the accounts' flows add up to the reservoir's.
- Evaporation is the depth times the exact area on the agreement's curve, rounded once to the
  nearest unit, with a half going to the even one. A loss stops at what the reservoir holds, and a
  gain at 10^18 less the inflow. The parties' and the reserve's parts add up to it whatever its
  sign, and none of them has the opposite sign.
- A party's release comes out of its own water and the overflow that it received that month, and is
  no more than it asked for. No overflow is released until each party has had as much of its own
  water as it asked for and its own outlet can pass.
- A party gives away water within its borrow limit only in a month that ends with all the parties'
  space taken, and its own portion stays full. Whatever else it gives is never more than its inflow
  and gain that month. That can still push out what anyone had saved in borrowed space, the giver
  included.
- Offering borrowed water (step 8) changes no closing storage and lowers no release. What a party
  gives in that step comes out of what it would have spilled.
- A party receives only overflow that it releases or has room for in its own portion.
- The environment gets all that it asks for, unless that's more than the outlet can pass or the
  reservoir holds, and then no party gets a release. The parties pay for none of it while the
  reserve has water.
- Only a full reservoir spills, and water in a party's own portion never does. Overflow spills only
  once no water is left in borrowed space.
- Nobody holds more than their portion and their borrow limit, the reservoir holds no more than its
  capacity, and no outlet passes more than its limit.
- A party that goes short ends the month with no water, and has given away and spilled none, unless
  its own outlet or the dam's is at its limit.
- In a month that spills, no party is short, unless its own outlet or the dam's is at its limit.
- A shortage, a party's or the environment's, is what was asked for and not released. A party's
  outlet shortage is just the part that it had the water for, counting the overflow that it
  received, and is 0 unless an outlet is at its limit.

**How a month's water is divided**

Each party's part of these is within a unit of its exact proportion:
- The inflow that the reserve doesn't need goes by the inflow shares.
- A loss to evaporation goes by what the parties and the reserve had stored.
- What the reserve lacks for the environment comes from the parties by what they hold.
- A gain goes by what the parties and the reserve had stored, with three exceptions:
  - If no party had any water, it's divided as inflow is.
  - The reserve may get less than its proportion, but only if it can hold no more.
  - It may get more, but only the least that stops a spill or leaves it full. The parties still end
    with all their space full, and none is short unless an outlet is at its limit. The extra is no
    more than would have spilled, plus what the parties would have paid for the environment.

  In the last two, the parties divide the rest by what they had stored.

Any two parties' parts of these are in proportion, but for a unit of rounding each:
- At steps 4 and 6, a busy outlet is shared by capacities. A party gets less only if it can release
  no more.
- Overflow is received by inflow shares. A party gets less only if it can take no more, or if
  borrowed water was passed on and the other party ends the month empty.
- At step 8, borrowed water goes by inflow shares, or else the dam's outlet is full and it goes by
  capacities. A party gets less only if its need is met. Which of the two applies at a full outlet
  is only tested.
- Each party has the same fraction of its overflow passed on.
- Each borrower loses the same fraction of what it would have borrowed, and has the same fraction of
  that loss passed on.

A party that's still short with no outlet at its limit has had its inflow share of overflow and
borrowed water together, but for two units each.

Less is proved if releases of overflow fill the dam's outlet and some party ends both short and
full, since overflow may then have been handed back (step 6). In such a month, overflow received is
in proportion but for two units each, and how the second round shares the outlet is only tested.

**Over a run**
- The totals start from what's held. Adding a statement adds that month's flows, cuts and shortages,
  counts the month for those that went short, and updates the closing and lowest storages.
- A party's month is counted under its own stage alone, even if that's 0, and asking for any stage
  never panics. A month at stage 1 or deeper starts or lengthens a restriction, and one at stage 0
  ends it. The totals keep the number of restrictions and the length of the longest.
- A statement is added exactly when it opens with the storages that the totals close with, and if
  it's refused then nothing changes. So whichever of the library's statements are offered, in
  whatever order, each holder's totals balance.
- Making a reservoir and running a month never overflow or panic, and a month always ends. A month
  is refused exactly when it has the wrong number of requests, or lacks its month of the year while
  some trigger is a list, and then nothing changes.

## What's only tested
The proofs stop at the library's edge, and don't say who gets the odd units of a division.
- Who gets those units is checked by examples, and against a plain model of whole runs. The model
  checks every statement, shortage and total, for small reservoirs with up to four parties, with and
  without drought plans. It also checks single floods among six or seven parties, through outlets so
  narrow that overflow is handed back, or that not all the borrowed water can be released.
- Reading the two files, taking the month of the year from a row's date, the reason that's given for
  a refusal, and the exit codes are tested by examples, and by reading generated months back.
- Examples also check that the command runs and adds up each month once, and prints each figure
  under the right heading. A script checks that the three reports agree, up to 120,000 months, 5,000
  parties and the largest volumes. It works out each month's evaporation or gain afresh, and each
  stage and cut, for plans of up to 100 stages.
- Another script adds the library to a new project, and runs the example above there, and a
  caller that was written before drought plans.

## What's checked at run time
That the totals fit in 128 bits, and the command's own sums and indexes. A bug there would stop the
program instead of giving a wrong figure.

`Totals` knows the next month only by its opening storages. So it can't tell if a caller skips or
repeats months that end with the storages that they began with, as when the reservoir stays full, or
empties and fills again. Nor does `advance` check that a caller's months of the year follow one
another.
