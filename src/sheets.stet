// The reports for spreadsheets, as CSV with the figures for every month. They can be long, so each
// month is printed as soon as it has been run.
import csv
import io
import reservoir { Account, Reservoir, Statement }
import ./months { DatedMonth }

// Prints a row for each party in each month.
pub fn of_parties(take lake: Reservoir, months: [DatedMonth], print: fn([u8]) fails io.Error) {
  var sheet = writer_for(lake.agreement.parties.map(party => party.name))
  write_headings(edit sheet, ["month", "party"], PartyColumn.all.map(column => column.name))
  print(sheet.take_text())
  for dated in months {
    for i, account in lake.advance(dated.month).parties {
      sheet.write_cell("{dated.date}")
      sheet.write_cell(lake.agreement.parties[i].name)
      for column in PartyColumn.all { sheet.write_cell("{party_cell(column, account)}") }
      sheet.end_row()
    }

    print(sheet.take_text())
  }
}

// Prints a row for each month, on the whole reservoir and its common reserve.
pub fn of_reservoir(take lake: Reservoir, months: [DatedMonth], print: fn([u8]) fails io.Error) {
  var sheet = writer_for([])
  write_headings(edit sheet, ["month"], ReservoirColumn.all.map(column => column.name))
  print(sheet.take_text())
  for dated in months {
    statement = lake.advance(dated.month)
    sheet.write_cell("{dated.date}")
    for column in ReservoirColumn.all { sheet.write_cell("{reservoir_cell(column, statement)}") }
    sheet.end_row()
    print(sheet.take_text())
  }
}

// A writer for people keeps a spreadsheet from running a name as a formula, but also quotes a
// negative figure and the rest of its row. So it's used only if it would change some name's row.
fn writer_for(names: [Text]) -> csv.Writer {
  guarded = csv.Writer.for_people(',', line_ending: :lf)
  plain = csv.Writer.for_programs(',', line_ending: :lf)
  is_harmless = sample_rows(copy guarded, names) == sample_rows(copy plain, names)
  if is_harmless { plain } else { guarded }
}

fn sample_rows(take sheet: csv.Writer, names: [Text]) -> Text {
  for name in names {
    sheet.write_cell("2027-01")
    sheet.write_cell(name)
    sheet.write_cell("0")
    sheet.end_row()
  }

  sheet.take_text()
}

fn write_headings(edit sheet: csv.Writer, labels: [Str], figures: [Str]) {
  for name in labels + figures { sheet.write_cell(name) }
  sheet.end_row()
}

type PartyColumn =
  | opening
  | evaporated
  | inflow
  | to_environment
  | released
  | overflow_given
  | overflow_received
  | spilled
  | closing
  | borrowed
  | requested
  | shortage
  | outlet_shortage
  | stage
  | cut

fn party_cell(column: PartyColumn, account: Account) -> Int {
  match column {
    :opening => account.opening
    :evaporated => account.evaporated
    :inflow => account.inflow
    :to_environment => account.to_environment
    :released => account.released
    :overflow_given => account.overflow_given
    :overflow_received => account.overflow_received
    :spilled => account.spilled
    :closing => account.closing
    :borrowed => account.borrowed
    :requested => account.requested
    :shortage => account.shortage()
    :outlet_shortage => account.outlet_shortage()
    :stage => account.stage
    :cut => account.cut
  }
}

type ReservoirColumn =
  | opening
  | evaporated
  | inflow
  | to_environment
  | released
  | spilled
  | closing
  | reserve
  | environmental_shortage

fn reservoir_cell(column: ReservoirColumn, statement: Statement) -> Int {
  match column {
    :opening => statement.opening
    :evaporated => statement.evaporated
    :inflow => statement.inflow
    :to_environment => statement.to_environment
    :released => statement.released
    :spilled => statement.spilled
    :closing => statement.closing
    :reserve => statement.reserve.closing
    :environmental_shortage => statement.environmental_shortage()
  }
}
