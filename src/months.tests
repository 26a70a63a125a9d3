const parties: List<Party> = [
  Party { name: "Town", capacity: 1, inflow_share: 1 },
  Party { name: "inflow", capacity: 1, inflow_share: 1 },
]

const header =
  "month,inflow,evaporation_depth,outlet_limit,environmental_request,request:Town,request:inflow"

fn parse_rows(rows: Str) -> List<DatedMonth> { parse("{header}\n{rows}", parties) }

test "columns are found by name, in a file as a spreadsheet saves it" {
  text = "\u{feff}request:inflow, request:Town,environmental_request,outlet_limit,evaporation_depth,inflow,month\r\n"
    + "6, 5,4,3,2.5,\"1\",2026-12\r\n"
  month = Month {
    inflow: 1,
    evaporation_depth: 2.5,
    outlet_limit: 3,
    environmental_request: 4,
    requests: [5, 6],
    month_of_year: 12,
  }

  expect parse(text, parties) == [DatedMonth { date: YearMonth { year: 2026, month: 12 }, month }]
}

// This goes by how a depth is printed, which is always with three decimal places.
fn is_printed_as_code(depth: Depth) -> Bool {
  ["-999.", "-9999.", "-99999."].any(code => "{depth}".starts_with(code))
}

// Returns the reason if the rows are refused.
fn refusal(rows: Str) -> Text? {
  _ = parse_rows(rows) catch e { return "{e}" }
  none
}

test "every month that's written is read back, unless its depth is a code" (
  volumes: [Volume; 5],
  depth: Depth,
  is_padded: Bool,
) {
  [inflow, outlet_limit, environmental_request, first, second] = volumes
  row = "2027-01,{inflow},{depth},{outlet_limit},{environmental_request},{first},{second}"
  text = if is_padded { row.replace(",", " , ") } else { row }
  expect (refusal(text) is not none) == is_printed_as_code(depth)
  if is_printed_as_code(depth) { return }

  expect parse_rows(text).map(dated => dated.month) == [
    Month {
      inflow,
      evaporation_depth: depth,
      outlet_limit,
      environmental_request,
      requests: [first, second],
      month_of_year: 1,
    },
  ]
}

test "spaces of any kind around a name don't hide its column" {
  space = each(" ", "\u{a0}", "\u{3000}")
  padded: List<Party> = [Party { ..parties[0], name: "{space}Town{space}" }, parties[1]]
  expect parse(header, padded).is_empty()
  expect parse(header.replace("Town", "Town{space}"), each(parties, padded)).is_empty()
}

test "the columns have to match the agreement" {
  expect parse("", parties) fails Problem.missing_column("month")
  expect parse(header.replace("Town", "town"), parties) fails Problem.missing_column("request:Town")
  expect parse("{header},request:Mine", parties) fails Problem.unknown_column("request:Mine")
  expect parse("{header}, inflow", parties) fails csv.ParseError { kind: :duplicate_column, .. }
}

test "months follow one another" {
  expect parse_rows("").is_empty()
  expect parse_rows("2026-12,0,0,0,0,0,0\n2027-01,0,0,0,0,0,0").size == 2
  next = each("2026-11", "2026-12", "2027-02")
  expect parse_rows("2026-12,0,0,0,0,0,0\n{next},0,0,0,0,0,0") fails Problem.out_of_order(3, _, _)
}

test "a volume is a whole number in range" {
  cell = each("", "-1", "1.5", "many", "1000000000000000001", "99999999999999999999")
  expect parse_rows("2027-01,0,0,0,0,{cell},0") fails Problem.bad_cell(2, "request:Town", _)
}

test "a depth may be negative, but is never rounded" {
  expect parse_rows("2027-01,0,-0.5,0,0,0,0")[0].month.evaporation_depth == -0.5
  cell = each("", "-", "0.0001", "-1.2345", "99999999999999999999", "-99999999999999999999")
  expect parse_rows("2027-01,0,{cell},0,0,0,0") fails Problem.bad_cell(2, "evaporation_depth", _)
}

type Thousandths = Int where -2000 <= it <= 2000

// Drawn depths are seldom near a code. So these are within two of each power of ten, on either side
// of zero, and are spelled in several ways.
test "a depth is refused exactly when it's a code, however it's spelled" (offset: Thousandths) {
  for digits in 1..=7 {
    for sign in [-1, 1] {
      depth = Depth.units(sign * (1000 * 10.pow(digits) + offset))
      for cell in ["{depth}", " {depth}00 ", "{depth.units}e-3", "{depth}".replace("-", "-00")] {
        rows = "2026-12,0,0,0,0,0,0\n2027-01,0,{cell},0,0,0,0"
        if is_printed_as_code(depth) {
          expect refusal(rows)
            == "line 3: evaporation_depth looks like a code for a missing reading"
        } else {
          expect parse_rows(rows)[1].month.evaporation_depth == depth
        }
      }
    }
  }
}

test "a bad date or a short row is refused" {
  expect parse_rows("2027-13,0,0,0,0,0,0") fails Problem.bad_cell(2, "month", _)
  expect parse_rows("2027-01,0,0") fails csv.ParseError { line: 2, kind: :wrong_cell_count }
}

// This is README.md's warning about a record that's cut off.
test "a row that's cut inside its last number is read, and one that's cut earlier is refused" {
  row = "2027-01,0,0,0,0,5,12"
  expect parse_rows(row[..row.size - 1])[0].month.requests == [5, 1]
  expect refusal(row[..each(1..row.size - 1)]) is not none
}
