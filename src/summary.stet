// The report for people: each holder's account over the whole run.
import reservoir { Reservoir, Tally, Totals }
import unicode { Align }
import ./months { DatedMonth }

pub fn report(take lake: Reservoir, months: [DatedMonth]) -> Text {
  var totals = Totals(lake)
  for dated in months { totals.add(lake.advance(dated.month)) }

  names: List<Text> = lake.agreement.parties.map(party => party.name)
  "{period(months)}\n\n{accounts(names, totals)}\n{environment(totals)}\n"
}

fn period(months: [DatedMonth]) -> Text {
  first = months.first() else return "No months"
  "{months.size.with_noun("month", "months")}, {first.date} to {months[months.size - 1].date}"
}

fn accounts(names: [Text], totals: Totals) -> Text {
  holders = totals.parties + [totals.reserve]
  heading: List<Text> = [""] + names + ["Reserve", "Total"]
  rows: List<List<Text>> = [
    heading,
    row("Opening storage", holders, tally => tally.opening),
    row("+ inflow", holders, tally => tally.inflow),
    row("+ overflow received", holders, tally => tally.overflow_received),
    row("- overflow given", holders, tally => tally.overflow_given),
    row("- evaporation", holders, tally => tally.evaporated),
    row("- environmental release", holders, tally => tally.to_environment),
    row("- releases", holders, tally => tally.released),
    row("- spills", holders, tally => tally.spilled),
    row("Closing storage", holders, tally => tally.closing),
    row("  in borrowed space", holders, tally => tally.borrowed),
    row("Shortage", holders, tally => tally.shortage),
    row("  due to outlet limits", holders, tally => tally.outlet_shortage),
    ["Months short"] + totals.parties.map(tally => "{tally.months_short}"),
  ]

  unicode.format_table(rows, [Align.left] + List.filled(heading.size - 1, Align.right))
}

fn row(label: Str, holders: [Tally], amount: fn(Tally) -> i128) -> List<Text> {
  var cells: List<Text> = [label]
  for tally in holders { cells.push("{amount(tally)}") }
  cells.push("{holders.sum(amount)}")
  cells
}

fn environment(totals: Totals) -> Text {
  received = "The environment received {totals.environmental_release}"
  if totals.environmental_months_short == 0 { return "{received}, and was never short." }

  months_short = totals.environmental_months_short.with_noun("month", "months")
  "{received}, and was short by {totals.environmental_shortage} over {months_short}."
}
