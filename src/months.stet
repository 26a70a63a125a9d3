// Reads the months of a study from CSV: a row for each month, and a request column for each party.
import csv
import reservoir { Depth, Month, Party, Volume, max_volume }
import time { YearMonth }
import unicode

pub data DatedMonth { date: YearMonth, month: Month }

pub type Problem =
  | missing_column(Text)
  | unknown_column(Text)
  | bad_cell(line: Int, column: Text, expected: Text)
  | missing_reading(line: Int, column: Text)
  | out_of_order(line: Int, date: YearMonth, previous: YearMonth)

pub Problem is Shown {
  fn text(self) -> Text {
    match self {
      :missing_column(name) => "there's no column \"{name}\""
      :unknown_column(name) => "the column \"{name}\" isn't known"
      :bad_cell(line, column, expected) => "line {line}: {column} has to be {expected}"
      :missing_reading(line, column) =>
        "line {line}: {column} looks like a code for a missing reading"
      :out_of_order(line, date, previous) => "line {line}: {date} isn't the month after {previous}"
    }
  }
}

// The position of each column in a row.
type Columns {
  date: Int,
  inflow: Int,
  evaporation_depth: Int,
  outlet_limit: Int,
  environmental_request: Int,
  requests: List<Int>,
}

// Fails with a Problem, or with a `csv.ParseError` if the text isn't CSV.
pub fn parse(text: Str, parties: [Party]) -> List<DatedMonth> {
  var reader = csv.named_reader(text, ',')
  reader.rename_columns(name => unicode.trim(name))
  columns = find_columns(reader.names, parties)

  var months = List<DatedMonth>()
  while reader.next() {
    date = YearMonth.parse(reader.row[columns.date].trim())
      else fail bad_cell(reader, columns.date, "a year and a month, such as 2027-01")

    // A gap would silently leave out that month's evaporation and requests.
    if months.last() is some(last) and last.date.months_until(date) != 1 {
      fail Problem.out_of_order(reader.line, date, last.date)
    }

    month = Month {
      inflow: read_volume(reader, columns.inflow),
      evaporation_depth: read_depth(reader, columns.evaporation_depth),
      outlet_limit: read_volume(reader, columns.outlet_limit),
      environmental_request: read_volume(reader, columns.environmental_request),
      requests: columns.requests.map(column => read_volume(reader, column)),
      month_of_year: date.month,
    }

    months.push(DatedMonth { date, month })
  }

  months
}

// A column that's left over is refused, since it may be the requests of a party that the agreement
// leaves out.
fn find_columns(names: [Text], parties: [Party]) -> Columns {
  var unused = Map<Text, Int>()
  for position, name in names { unused[name] = position }

  columns = Columns {
    date: take_column(edit unused, "month"),
    inflow: take_column(edit unused, "inflow"),
    evaporation_depth: take_column(edit unused, "evaporation_depth"),
    outlet_limit: take_column(edit unused, "outlet_limit"),
    environmental_request: take_column(edit unused, "environmental_request"),
    requests: parties.map(party => take_column(edit unused, "request:{unicode.trim(party.name)}")),
  }

  if unused.keys().first() is some(name) { fail Problem.unknown_column(name) }
  columns
}

fn take_column(edit unused: Map<Text, Int>, name: Str) -> Int {
  unused.swap_remove(name) else fail Problem.missing_column(name)
}

fn read_volume(reader: csv.Reader, column: Int) -> Volume {
  if reader.row[column].trim().to_int() is some(number) and Volume.of(number) is some(volume) {
    return volume
  }

  fail bad_cell(reader, column, "a whole number from 0 to {max_volume}")
}

// Records often mark a missing depth with one of these, which would run as a month of heavy rain.
const missing_reading_codes = [-999, -9999, -99999]

fn read_depth(reader: csv.Reader, column: Int) -> Depth {
  depth = Depth.read(reader.row[column].trim())
    else fail bad_cell(reader, column, "a number with at most 3 decimal places")
  if missing_reading_codes.has(depth.to_int(:down)) {
    fail Problem.missing_reading(reader.line, reader.names[column])
  }

  depth
}

fn bad_cell(reader: csv.Reader, column: Int, take expected: Text) -> Problem {
  :bad_cell(reader.line, reader.names[column], expected)
}
