fn rows(take sheet: csv.Writer, names: [Text], figure: Int) -> Text {
  for name in names {
    for cell in ["0000-12", name[..], "{figure}"[..], "0"] { sheet.write_cell(cell) }
    sheet.end_row()
  }

  sheet.take_text()
}

test "with no negative figure, any names are written as a writer for people would" (
  names: List<Text>,
  figure: reservoir.Volume,
) {
  for_people = csv.Writer.for_people(',', line_ending: :lf)
  expect rows(writer_for(names), names, figure) == rows(for_people, names, figure)
}
