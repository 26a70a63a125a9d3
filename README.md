# Shares in a Reservoir

A library, with a small command, for testing an agreement in which each party owns part of a
reservoir's capacity and part of its inflow. It runs a record of months, and reports each party's
stored water, releases, losses and shortages.

    stet build
    tmp/main demo/agreement.json demo/months.csv                      # totals for the whole run
    tmp/main demo/agreement.json demo/months.csv --report parties     # CSV, by month and party
    tmp/main demo/agreement.json demo/months.csv --report reservoir   # CSV, by month

The demo has a town, farms and orchards go through a flood and then a drought. The command exits
with 1 for a mistake in a file, 2 for a wrong option or a file that it can't read, and 3 if it can't
write its output.

## A month
1. **Evaporation** is the month's depth times the surface area at the start of the month. The
   parties and the common reserve bear it in proportion to what they have stored.
2. **Inflow** first covers the environmental release and refills the reserve. The parties divide the
   rest by their shares.
3. **The environmental release** comes from the reserve. If that runs out, the parties make up the
   rest in proportion to what they hold.
4. **Each party's release** comes from its own water. If the dam's outlet can't pass them all, the
   parties share it by their capacities, and what one doesn't need goes to the others.
5. **Overflow** is what a party holds beyond its portion and its borrow limit. It's given to the
   parties with room, by their inflow shares.
6. **Borrowed water** stays its owner's while there's still empty space for it. When there isn't,
   it spills, and after it any overflow that nobody had room for.

## The input
Volumes are whole numbers from 0 to 10^18, in any one unit. Areas and depths may have three decimal
places. The agreement is JSON, as in [demo/agreement.json](demo/agreement.json):

| Field | Meaning |
|-|-|
| `capacity` | The whole reservoir's. The portions and the reserve have to add up to it. |
| `reserve` | The common reserve's `capacity` and `initial_storage`. Both are 0 by default. |
| `parties` | For each: a `name`, a `capacity`, and an `inflow_share`, which is a whole-number weight. Optionally an `initial_storage` (0), a `borrow_limit` (0), and a monthly `outlet_limit` of its own (none). |
| `curve` | Points with a `volume` and an `area`, from empty to at least full, joined by straight lines. |
| `area_depth_per_volume` | How much area times depth makes a unit of volume: 1000 for m², mm and m³, 100 for hectares, mm and megalitres, or 12 for acres, inches and acre-feet. |

The months are CSV, as in [demo/months.csv](demo/months.csv), with a row for each month in order.
The columns are `month` (as in 2027-01), `inflow`, `evaporation_depth`, `outlet_limit` (the dam's),
`environmental_request`, and `request:NAME` for each party.

## The library
It's in src/reservoir/, and does no input or output. `Reservoir.advance` runs a month and returns
its `Statement`, and `Totals` adds statements up. From a file in src/:

```stet
import ./reservoir/agreement { Agreement, Party }
import ./reservoir/curve { Point }
import ./reservoir/reservoir { Month, Reservoir }

test "the town saves in space that the farms aren't using" {
  var lake = Reservoir(Agreement {
    capacity: 1000,
    parties: [
      Party { name: "Town", capacity: 300, inflow_share: 1, borrow_limit: 100 },
      Party { name: "Farms", capacity: 700, inflow_share: 1 },
    ],
    curve: [Point { volume: 0, area: 0 }, Point { volume: 1000, area: 40 }],
    area_depth_per_volume: 100,
  })

  june = lake.advance(Month { inflow: 800, outlet_limit: 600, requests: [50, 450] })
  expect (june.parties[0].closing, june.parties[0].borrowed) == (350, 50)
  expect (june.parties[1].released, june.parties[1].shortage()) == (400, 50)
}
```

## What's proved
These hold for every agreement that's accepted and every month that's run. The claims are on
`Reservoir` and `Reservoir.advance`, and src/reservoir/rules.stet spells them out.
- The parties' holdings and the common reserve equal the reservoir's contents. Each account in a
  month's statement balances, and the accounts' flows add up to the reservoir's.
- A party's release comes out of its own water, and is no more than it asked for. Overflow that goes
  to another party is never more than its giver's inflow that month, so savings never change hands.
- The environment gets all that it asks for, unless that's more than the outlet can pass or the
  reservoir holds, and then no party gets a release. The parties pay for none of it while the reserve
  has water.
- Only a full reservoir spills, and water in a party's own portion never does. Overflow spills only
  once no water is left in borrowed space.
- Nobody holds more than their portion and their borrow limit, the reservoir holds no more than its
  capacity, and no outlet passes more than its limit.
- A party goes short only if it has run out of water, or its own outlet or the dam's is at its limit.
- Inflow that the reserve doesn't need is divided by the shares, and each party bears evaporation in
  proportion to what it stored, both to within a unit.

## What's only tested
The amount that evaporates is checked by examples and against a plain model of whole runs. So are
the proportions in which the parties share a busy outlet, overflow, spills and the environmental
release. Refusing bad agreements, reading the files, the totals and the reports are tested too, up to
120,000 months and the largest volumes. Some sums and indexes are checked at run time, so a bug there
would stop the program instead of giving a wrong figure.
