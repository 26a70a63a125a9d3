// Runs an agreement through a record of months, and prints what happens to each party's water.
import cli
import io
import json
import reservoir { Agreement, Party, Reservoir }
import system
import ./months { DatedMonth }
import ./sheets
import ./summary

// Tests an agreement to share a reservoir against a record of months.
data Options {
  agreement: cli.File,        // the reservoir and its parties, as JSON
  months: cli.File,           // each month's inflow, evaporation, outlet limit and requests, as CSV
  report: Report = :summary,  // the totals, or CSV with every month of the parties or the reservoir
}

type Report = summary | parties | reservoir

Options is cli.Cli {
  agreement as "AGREEMENT", months as "MONTHS", report as "--report"
}

data Failure { exit_code: u8, message: Text }

fn read_file(file: cli.File) -> Text {
  io.read_text(file.path()) catch e { fail Failure { exit_code: 2, message: "{e.unquoted()}" } }
}

fn read_reservoir(file: cli.File) -> Reservoir {
  text = read_file(file)
  Reservoir(json.decode_strict<Agreement>(text)) catch e {
    fail Failure { exit_code: 1, message: "{file.text()}: {e}" }
  }
}

fn read_months(file: cli.File, parties: [Party]) -> List<DatedMonth> {
  text = read_file(file)
  months.parse(text, parties) catch e {
    fail Failure { exit_code: 1, message: "{file.text()}: {e}" }
  }
}

// All the input is checked before anything is printed, so a mistake never leaves half a report.
fn run(options: Options) {
  lake = read_reservoir(options.agreement)
  record = read_months(options.months, lake.agreement.parties)
  io.with_stdout(print => match options.report {
    :summary => print(summary.report(lake, record))
    :parties => sheets.of_parties(lake, record, print)
    :reservoir => sheets.of_reservoir(lake, record, print)
  }) catch e {
    match e {
      io.Error(reason) => fail Failure {
        exit_code: 3,
        message: "the output is incomplete: {reason}",
      }
      reservoir.RefusedMonth(_) =>
        panic("each month was read with its date and a request for each party")
      reservoir.NotNextMonth(_) =>
        panic("each month is added to the totals as soon as it has been run")
    }
  }
}

fn main() -> u8 {
  options = cli.read<Options>("reservoir") catch e { return cli.report(e) }
  run(options) catch failure {
    return io.report(failure.exit_code, "reservoir: {system.unquoted_line(failure.message)}")
  }

  0
}
