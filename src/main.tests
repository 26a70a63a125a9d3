// These tests run the real main on a simulated machine.
import csv
import reservoir { Reserve }
import server/scenarios { CommandResult, run_command, write_file }

const terms = """
  \{"capacity": 100, "reserve": \{"capacity": 10, "initial_storage": 10},
   "parties": [
     \{"name": "Town", "capacity": 30, "inflow_share": 1, "initial_storage": 30, "borrow_limit": 10},
     \{"name": "Farms", "capacity": 60, "inflow_share": 1, "initial_storage": 10}],
   "curve": [\{"volume": 0, "area": 0}, \{"volume": 100, "area": 20}],
   "area_depth_per_volume": 100}
  """

const header =
  "month,inflow,evaporation_depth,outlet_limit,environmental_request,request:Town,request:Farms"

// The town borrows and overflows in a wet month, the outlet is shut down to 3, and then it floods.
const record = """
  {header}
  2027-01,46,50,100,5,0,40
  2027-02,0,0,3,5,4,0
  2027-03,100,0,100,0,0,0
  """

fn with_tool(scene: fn()) {
  scenarios.run(main, autostart: false, files: [("terms", terms), ("record", record)], scene)
}

// A party with a portion of 100 and an inflow share of 1. Its plan is JSON.
data Member { name: Text = "A", storage: Int, drought_plan: Text? = none }

fn Member.json(self) -> Text {
  var fields = """
    "name": "{@name}", "capacity": 100, "inflow_share": 1, "initial_storage": {@storage}
    """
  if @drought_plan is some(text) { fields.add(",\n \"drought_plan\": {text}") }
  "\{{fields}}"
}

// Replaces the two files. The lake's area is always 100, so each month's depth is the volume that
// evaporates.
fn write_study(members: [Member], rows: [Text], reserve: Reserve = Reserve {}) {
  capacity = 100 * members.size + reserve.capacity
  write_file(
    "terms",
    """
      \{"capacity": {capacity},
       "parties": [{members.map(member => member.json()).join(", ")}],
       "reserve": \{"capacity": {reserve.capacity}, "initial_storage": {reserve.initial_storage}},
       "curve": [\{"volume": 0, "area": 100}, \{"volume": {capacity}, "area": 100}],
       "area_depth_per_volume": 100}
      """,
  )

  columns = "month,inflow,evaporation_depth,outlet_limit,environmental_request"
  requests = members.map(member => "request:{member.name}").join(",")
  write_file("record", "{columns},{requests}\n{rows.join("\n")}")
}

fn refusal(exit_code: u8, message: Str) -> CommandResult {
  CommandResult { exit_code, stderr: "reservoir: {message}\n" }
}

test "the summary has each holder's account" with scenarios {
  expected = """
    3 months, 2027-01 to 2027-03

                             Town  Farms  Reserve  Total
    Opening storage            30     10       10     50
    + inflow                   69     68        9    146
    + overflow received         0     19        0     19
    - overflow given           19      0        0     19
    - evaporation               3      1        1      5
    - environmental release     0      0        8      8
    - releases                  0     36        0     36
    - spills                   47      0        0     47
    Closing storage            30     60       10    100
      in borrowed space         0      0        0      0
    Shortage                    4      4        0      8
      due to outlet limits      4      0        0      4
    Months short                1      1

    The environment received 8, and was short by 2 over 1 month.

    """
  with_tool(() => {
    expect run_command("terms record") == CommandResult { stdout: expected }
  })
}

test "the parties' sheet has each party's month" with scenarios {
  expected = """
    month,party,opening,evaporated,inflow,to_environment,released,overflow_given,overflow_received,spilled,closing,borrowed,requested,shortage,outlet_shortage,stage,cut
    2027-01,Town,30,3,20,0,0,7,0,0,40,10,0,0,0,0,0
    2027-01,Farms,10,1,20,0,36,0,7,0,0,0,40,4,0,0,0
    2027-02,Town,40,0,0,0,0,0,0,0,40,10,4,4,4,0,0
    2027-02,Farms,0,0,0,0,0,0,0,0,0,0,0,0,0,0,0
    2027-03,Town,40,0,49,0,0,12,0,47,30,0,0,0,0,0,0
    2027-03,Farms,0,0,48,0,0,0,12,0,60,0,0,0,0,0,0

    """
  with_tool(() => {
    expect run_command("terms record --report parties") == CommandResult { stdout: expected }
  })
}

test "the reservoir's sheet has each month" with scenarios {
  expected = """
    month,opening,evaporated,inflow,to_environment,released,spilled,closing,reserve,environmental_shortage
    2027-01,50,5,46,5,36,0,50,10,0
    2027-02,50,0,0,3,0,0,47,7,2
    2027-03,47,0,100,0,0,47,100,10,0

    """
  with_tool(() => {
    expect run_command("terms record --report reservoir") == CommandResult { stdout: expected }
  })
}

test "a drought's reports show who paid for the river, and what's still borrowed" with scenarios {
  summary = """
    1 month, 2027-01 to 2027-01

                             Town  Farms  Reserve  Total
    Opening storage            40     10       10     60
    + inflow                    0      0        0      0
    + overflow received         0      0        0      0
    - overflow given            0      0        0      0
    - evaporation               0      0        0      0
    - environmental release     4      1       10     15
    - releases                  0      3        0      3
    - spills                    0      0        0      0
    Closing storage            36      6        0     42
      in borrowed space         6      0        0      6
    Shortage                    0     17        0     17
      due to outlet limits      0      6        0      6
    Months short                0      1

    The environment received 15, and was never short.

    """
  with_tool(() => {
    write_file("terms", terms.replace(`"initial_storage": 30`, `"initial_storage": 40`))
    write_file("record", "{header}\n2027-01,0,0,18,15,0,20")
    expect run_command("terms record") == CommandResult { stdout: summary }
    sheet = run_command("terms record --report parties").stdout
    expect sheet.lines()[1..] == [
      "2027-01,Town,40,0,0,4,0,0,0,0,36,6,0,0,0,0,0",
      "2027-01,Farms,10,0,0,1,3,0,0,0,6,0,20,17,6,0,0",
    ]
  })
}

const wet_months: List<Text> = [
  "2027-01,0,-10,1000,0,0",
  "2027-02,0,4,1000,0,0",
  "2027-03,0,-0.4,1000,0,0",
]

test "a gain is negative evaporation in each report, and the summary has the net" with scenarios {
  with_tool(() => {
    write_study([Member { storage: 3 }], wet_months)
    expect run_command("terms record --report parties").stdout.lines()[1..] == [
      "2027-01,A,3,-10,0,0,0,0,0,0,13,0,0,0,0,0,0",
      "2027-02,A,13,4,0,0,0,0,0,0,9,0,0,0,0,0,0",
      "2027-03,A,9,0,0,0,0,0,0,0,9,0,0,0,0,0,0",
    ]
    expect run_command("terms record --report reservoir").stdout.lines()[1..] == [
      "2027-01,3,-10,0,0,0,0,13,0,0",
      "2027-02,13,4,0,0,0,0,9,0,0",
      "2027-03,9,0,0,0,0,0,9,0,0",
    ]
    expect run_command("terms record").stdout.lines()[2..8] == [
      "                          A  Reserve  Total",
      "Opening storage           3        0      3",
      "+ inflow                  0        0      0",
      "+ overflow received       0        0      0",
      "- overflow given          0        0      0",
      "- evaporation            -6        0     -6",
    ]
  })
}

test "a gain is still a number beside a name that's marked as text" with scenarios {
  with_tool(() => {
    write_study([Member { name: "-A", storage: 3 }], wet_months)
    sheet = csv.rows(run_command("terms record --report parties").stdout, ',')
    expect sheet[1][..4] == ["2027-01", "'-A", "3", "-10"]
  })
}

test "a gain is in quotes only if some name is marked as text" with scenarios {
  (name, first_row, second_row) = each(
    ("=A", `2027-01,"'=A","30","-6",`, `2027-01,B,10,"-2",`),
    ("A", "2027-01,A,30,-6,", "2027-01,B,10,-2,"),
  )

  with_tool(() => {
    members = [Member { name, storage: 30 }, Member { name: "B", storage: 10 }]
    write_study(members, ["2027-01,0,-8,1000,0,0,0"])
    rows = run_command("terms record --report parties").stdout.lines()
    expect rows[1].starts_with(first_row) and rows[2].starts_with(second_row)
  })
}

test "a party may be named like the summary's last columns, in any case" with scenarios {
  members = [
    Member { name: "Total", storage: 1 },
    Member { name: "total", storage: 2 },
    Member { name: "Reserve", storage: 3 },
  ]

  with_tool(() => {
    write_study(members, ["2027-01,0,0,1000,0,0,0,0"], Reserve { capacity: 10, initial_storage: 4 })
    expect run_command("terms record").stdout.lines()[2..4] == [
      "                         Total  total  Reserve  Reserve  Total",
      "Opening storage              1      2        3        4     10",
    ]
  })
}

test "a name that a spreadsheet would run is marked as text" with scenarios {
  name = each("=1+1", "+1+1", "-1+1", "@SUM(1)")
  with_tool(() => {
    write_file("terms", terms.replace("Town", name))
    write_file("record", record.replace("Town", name))
    sheet = csv.rows(run_command("terms record --report parties").stdout, ',')
    expect sheet[1][1] == "'{name}"
  })
}

test "a name with a comma stays in one cell" with scenarios {
  with_tool(() => {
    write_file("terms", terms.replace("Town", "Town, Upper"))
    write_file("record", record.replace("request:Town", `"request:Town, Upper"`))
    sheet = csv.rows(run_command("terms record --report parties").stdout, ',')
    expect sheet[1][..3] == ["2027-01", "Town, Upper", "30"]
  })
}

test "a record may have no months" with scenarios {
  with_tool(() => {
    write_file("record", header)
    summary = run_command("terms record").stdout
    expect summary.starts_with("No months\n") and summary.ends_with("was never short.\n")
  })
}

table Mistake   | right: Str                  | wrong: Str                   | message: Str {
  misspelled    | "borrow_limit"              | "borow_limit"                | `"parties[0]": line 3: borow_limit isn't allowed here. Did you mean borrow_limit?`
  negative      | `"capacity": 60`            | `"capacity": -60`            | `"parties[1].capacity": must be 1 to 1000000000000000000`
  too_small     | `"capacity": 60`            | `"capacity": 50`             | "the portions and the reserve add up to 90, but the capacity is 100"
  short_curve   | `"volume": 100`             | `"volume": 99`               | "the curve has to reach the reservoir's capacity"
  negative_area | `"area": 20`                | `"area": -20`                | `"curve[1].area": must be at least 0`
  negative_bed  | `"area": 0`                 | `"area": -1`                 | `"curve[0].area": must be at least 0`
  fine_area     | `"area": 20`                | `"area": 20.0004`            | `"curve[1].area": must have at most 3 digits after the point`
  high_curve    | `"volume": 0`               | `"volume": 1`                | "the curve has to start at a volume of 0"
  flat_curve    | `"volume": 100`             | `"volume": 0`                | "each point of the curve has to have a larger volume than the one before"
  falling_area  | `"area": 0`                 | `"area": 20.001`             | "the curve's area can't fall as its volume rises"
  blank_name    | "Farms"                     | " "                          | "each party has to have a name"
  same_name     | "Farms"                     | "Town"                       | "two parties are called Town"
  huge_shares   | `share": 1`                 | `share": 500000000000000001` | "the inflow shares add up to more than 1000000000000000000"
  full_reserve  | `10, "initial_storage": 10` | `10, "initial_storage": 11`  | "the reserve starts with more than its capacity"
  full_party    | `storage": 30`              | `storage": 41`               | "Town starts with more than its capacity and its borrow limit"
}

test "a mistake in the agreement is explained" with scenarios {
  mistake = each(Mistake.all)
  with_tool(() => {
    write_file("terms", terms.replace(mistake.right, mistake.wrong))
    expect run_command("terms record") == refusal(1, "terms: {mistake.message}")
  })
}

test "an agreement with no parties, or no space for what's borrowed, is explained" with scenarios {
  with_tool(() => {
    write_file("terms", `{"capacity": 0, "parties": [], "curve": [], "area_depth_per_volume": 1}`)
    expect run_command("terms record") == refusal(1, "terms: there has to be at least one party")

    write_file("terms", terms.replace(`storage": 30`, `storage": 31`).replace("10}]", "60}]"))
    expect run_command("terms record")
      == refusal(1, "terms: the parties start with more than their portions can hold together")
  })
}

table MonthsMistake | right: Str | wrong: Str    | message: Str {
  missing_column    | "Farms"    | "Farm"        | `there's no column "request:Farms"`
  extra_column      | "Farms"    | "Farms,notes" | `the column "notes" isn't known`
  bad_date          | "2027-02"  | "Feb-27"      | "line 3: month has to be a year and a month, such as 2027-01"
  bad_volume        | ",46,"     | ",4.6,"       | "line 2: inflow has to be a whole number from 0 to 1000000000000000000"
  negative_inflow   | ",46,"     | ",-1,"        | "line 2: inflow has to be a whole number from 0 to 1000000000000000000"
  bad_depth         | ",50,"     | ",-1.2345,"   | "line 2: evaporation_depth has to be a number with at most 3 decimal places"
  missing_depth     | ",50,"     | ",-9999,"     | "line 2: evaporation_depth looks like a code for a missing reading"
}

test "a mistake in the months is explained" with scenarios {
  mistake = each(MonthsMistake.all)
  with_tool(() => {
    write_file("record", record.replace(mistake.right, mistake.wrong))
    expect run_command("terms record") == refusal(1, "record: {mistake.message}")
  })
}

test "a mistake in the last month leaves no report" with scenarios {
  report = each(Report.all)
  with_tool(() => {
    write_file("record", record.replace("2027-03", "2027-04"))
    expect run_command("terms record --report {report.name}")
      == refusal(1, "record: line 4: 2027-04 isn't the month after 2027-02")
  })
}

test "a missing file or operand exits with 2" with scenarios {
  with_tool(() => {
    expect run_command("terms lost") == refusal(2, "lost: no such file or folder")
    expect run_command("terms").exit_code == 2
  })
}

const stages = `[{"below": 60, "cut_percent": 25}, {"below": 30, "cut_percent": 50}]`
const plan = `{"essential_use": 20, "lift_margin": 10, "stages": ` + stages + `}`

test "the parties' sheet has the whole request, and then the stage and the cut" with scenarios {
  with_tool(() => {
    write_study(
      [Member { storage: 60, drought_plan: plan }],
      ["2027-01,0,0,1000,0,40", "2027-02,0,0,1000,0,40"],
    )
    expect run_command("terms record --report parties").stdout.lines()[1..] == [
      "2027-01,A,60,0,0,0,40,0,0,0,20,0,40,0,0,0,0",
      "2027-02,A,20,0,0,0,20,0,0,0,0,0,40,10,0,2,10",
    ]
  })
}

test "each month's date picks its trigger from a list" with scenarios {
  winter =
    `{"lift_margin": 10, "stages": [{"below": [40,0,0,0,0,0,0,0,0,0,0,80], "cut_percent": 50}]}`
  dates = ["2026-11", "2026-12", "2027-01", "2027-02"]
  with_tool(() => {
    write_study(
      [Member { storage: 50, drought_plan: winter }],
      dates.map(date => "{date},0,0,1000,0,4"),
    )
    expect run_command("terms record --report parties").stdout.lines()[1..] == [
      "2026-11,A,50,0,0,0,4,0,0,0,46,0,4,0,0,0,0",
      "2026-12,A,46,0,0,0,2,0,0,0,44,0,4,0,0,1,2",
      "2027-01,A,44,0,0,0,2,0,0,0,42,0,4,0,0,1,2",
      "2027-02,A,42,0,0,0,4,0,0,0,38,0,4,0,0,0,0",
    ]
  })
}

test "with a plan, the summary has the restrictions of every party" with scenarios {
  expected = """
    Shortage                    4      1        0      5
      due to outlet limits      4      0        0      4
    Months short                1      1
    Cut by drought plan         0      3        0      3
    Months in stage 1           0      1
    Months in stage 2           0      2
    Months in stage 3           0      0
    Times restricted            0      1
    Longest restriction         0      3
    Lowest storage             30      0

    The environment received 8, and was short by 2 over 1 month.

    """
  planned = `10, "drought_plan": {"essential_use": 10, "stages": [{"below": 11, "cut_percent": 10}, {"below": 5, "cut_percent": 20}, {"below": 0, "cut_percent": 30}]}}]`
  with_tool(() => {
    write_file("terms", terms.replace("10}]", planned))
    expect run_command("terms record").stdout.lines()[13..] == expected.lines()
  })
}

// Returns the summary from "Shortage" to the end of its table, with one space between cells.
fn last_rows() -> List<Text> {
  lines = run_command("terms record").stdout.lines()
  lines[13..lines.size - 2].map(line => line.words().list().join(" "))
}

test "the summary keeps a cut apart from a shortage" with scenarios {
  with_tool(() => {
    write_study(
      [Member { storage: 60, drought_plan: plan }],
      ["2027-01,0,0,1000,0,40", "2027-02,0,0,1000,0,40"],
    )
    expect last_rows() == [
      "Shortage 10 0 10",
      "due to outlet limits 0 0 0",
      "Months short 1",
      "Cut by drought plan 10 0 10",
      "Months in stage 1 0",
      "Months in stage 2 1",
      "Times restricted 1",
      "Longest restriction 1",
      "Lowest storage 0",
    ]
  })
}

test "a plan has its rows in the summary even if there are no months" with scenarios {
  with_tool(() => {
    write_study([Member { storage: 29, drought_plan: plan }], [])
    expect last_rows()[3..] == [
      "Cut by drought plan 0 0 0",
      "Months in stage 1 0",
      "Months in stage 2 0",
      "Times restricted 0",
      "Longest restriction 0",
      "Lowest storage 29",
    ]
  })
}

const no_stages = "it has to have at least one stage"
const not_twelve = "a list of triggers has to have twelve, for January to December"
const not_rising = "the percentages have to rise from stage to stage, within 1 to 100"
const out_of_order = "a trigger can't be above the previous stage's in any month"
const too_high = "a trigger plus the lift margin can't be more than the party's capacity"

table PlanMistake | right: Str | wrong: Str                                 | reason: Str {
  empty_stages    | stages     | "[]"                                       | no_stages
  empty_plan      | plan       | `{}`                                       | no_stages
  no_triggers     | "30"       | "[]"                                       | not_twelve
  eleven          | "30"       | "[30,30,30,30,30,30,30,30,30,30,30]"       | not_twelve
  thirteen        | "30"       | "[30,30,30,30,30,30,30,30,30,30,30,30,30]" | not_twelve
  level_cuts      | "50"       | "25"                                       | not_rising
  falling_cuts    | "50"       | "24"                                       | not_rising
  no_cut          | "25"       | "0"                                        | not_rising
  over_100        | "50"       | "101"                                      | not_rising
  rises           | "30"       | "61"                                       | out_of_order
  rises_in_july   | "30"       | "[30,30,30,30,30,30,61,30,30,30,30,30]"    | out_of_order
  dips_in_january | "60"       | "[29,60,60,60,60,60,60,60,60,60,60,60]"    | out_of_order
  wide_margin     | "10"       | "41"                                       | too_high
  high_december   | "60"       | "[60,60,60,60,60,60,60,60,60,60,60,91]"    | too_high
}

test "a mistake in a drought plan is explained, with its party's name" with scenarios {
  mistake = each(PlanMistake.all)
  with_tool(() => {
    write_study(
      [Member { storage: 60, drought_plan: plan.replace(mistake.right, mistake.wrong) }],
      [],
    )
    expect run_command("terms record") == refusal(1, "terms: in A's drought plan, {mistake.reason}")
  })
}

table BadValue     | right: Str    | wrong: Str   | message: Str {
  fraction         | "25"          | "12.5"       | `.stages[0].cut_percent": must be a whole number`
  negative         | "30"          | "-30"        | `.stages[1].below": must be 0 to 1000000000000000000`
  negative_in_list | "30"          | "[30,-30]"   | `.stages[1].below[1]": must be 0 to 1000000000000000000`
  quoted           | "30"          | `"30"`       | `.stages[1].below": must be a number or a list`
  negative_use     | "20"          | "-20"        | `.essential_use": must be 0 to 1000000000000000000`
  misspelled       | "lift_margin" | "lift_margn" | `": line 3: lift_margn isn't allowed here. Did you mean lift_margin?`
}

test "a malformed value in a drought plan is refused as in other fields" with scenarios {
  bad = each(BadValue.all)
  with_tool(() => {
    write_study([Member { storage: 60, drought_plan: plan.replace(bad.right, bad.wrong) }], [])
    expect run_command("terms record")
      == refusal(1, `terms: "parties[0].drought_plan` + bad.message)
  })
}

test "a drought plan at the edge of each rule runs" with scenarios {
  edge = each(
    plan.replace("30", "60"),
    plan.replace("25", "1").replace("50", "100"),
    plan.replace("10", "40"),
    plan.replace("20", "500"),
  )

  with_tool(() => {
    write_study([Member { storage: 60, drought_plan: edge }], ["2027-01,0,0,1000,0,40"])
    ran = run_command("terms record")
    expect ran.exit_code == 0 and ran.stdout.starts_with("1 month")
  })
}

test "damaged input is run or refused" (is_terms: Bool, position: u16, new_byte: Ascii?)
    with scenarios {
  var damaged = copy (if is_terms { terms } else { record }).bytes
  index = Int(position) % damaged.size
  if new_byte is some(byte) { damaged[index] = byte } else { damaged.truncate(index) }
  with_tool(() => {
    write_file(if is_terms { "terms" } else { "record" }, damaged)
    ran = run_command("terms record")
    expect (ran.exit_code, ran.stdout.is_empty(), ran.stderr.is_empty()) is (0, false, true)
      | (1, true, false)
  })
}
