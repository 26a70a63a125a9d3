// The report for people: each holder's account over the whole run.
import reservoir { Party, Reservoir, Tally, Totals }
import unicode { Align }
import ./months { DatedMonth }

pub fn report(take lake: Reservoir, months: [DatedMonth]) -> Text {
  var totals = Totals(lake)
  for dated in months { totals.add(lake.advance(dated.month)) }

  "{period(months)}\n\n{accounts(lake.agreement.parties, totals)}\n{environment(totals)}\n"
}

fn period(months: [DatedMonth]) -> Text {
  first = months.first() else return "No months"
  "{months.size.with_noun("month", "months")}, {first.date} to {months[months.size - 1].date}"
}

fn accounts(parties: [Party], totals: Totals) -> Text {
  names: List<Text> = parties.map(party => party.name)
  holders = totals.parties + [totals.reserve]
  heading: List<Text> = [""] + names + ["Reserve", "Total"]
  var rows: List<List<Text>> = [
    heading,
    row("Opening storage", holders, tally => tally.opening),
    row("+ inflow", holders, tally => tally.inflow),
    row("+ overflow received", holders, tally => tally.overflow_received),
    row("- overflow given", holders, tally => tally.overflow_given),
    row("- evaporation", holders, tally => tally.evaporated),
    row("- environmental release", holders, tally => tally.to_environment),
    row("- releases", holders, tally => tally.released),
    row("- spills", holders, tally => tally.spilled),
    row("Closing storage", holders, tally => tally.closing),
    row("  in borrowed space", holders, tally => tally.borrowed),
    row("Shortage", holders, tally => tally.shortage),
    row("  due to outlet limits", holders, tally => tally.outlet_shortage),
    parties_row("Months short", totals, tally => tally.months_short),
  ]

  if parties.filter_map(party => party.drought_plan?.stages.size).max() is some(most_stages) {
    rows.push(row("Cut by drought plan", holders, tally => tally.cut))
    for stage in 1..=most_stages {
      rows.push(
        parties_row("Months in stage {stage}", totals, tally => tally.months_in_stage(stage))
      )
    }

    rows.push(parties_row("Times restricted", totals, tally => tally.times_restricted))
    rows.push(parties_row("Longest restriction", totals, tally => tally.longest_restriction))
    rows.push(parties_row("Lowest storage", totals, tally => tally.lowest_storage()))
  }

  unicode.format_table(rows, [Align.left] + List.filled(heading.size - 1, Align.right))
}

fn row(label: Str, holders: [Tally], amount: fn(Tally) -> i128) -> List<Text> {
  var cells: List<Text> = [label]
  for tally in holders { cells.push("{amount(tally)}") }
  cells.push("{holders.sum(amount)}")
  cells
}

// A row with no figures for the reserve or the total.
fn parties_row(label: Str, totals: Totals, figure: fn(Tally) -> Int) -> List<Text> {
  var cells: List<Text> = [label]
  for tally in totals.parties { cells.push("{figure(tally)}") }
  cells
}

fn environment(totals: Totals) -> Text {
  received = "The environment received {totals.environmental_release}"
  if totals.environmental_months_short == 0 { return "{received}, and was never short." }

  months_short = totals.environmental_months_short.with_noun("month", "months")
  "{received}, and was short by {totals.environmental_shortage} over {months_short}."
}
