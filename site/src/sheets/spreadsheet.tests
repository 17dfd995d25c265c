import ../rules/samples { budget_of, expense, usual }

fn exported_row(name: Str) -> List<Text> {
  text = spreadsheet_text(budget_of(usual, [expense(name, :partner, 30_000, 0, 0)]))
  csv.rows(text.trim_prefix("\u{feff}"), ',').first_where(row => row.has("Partner")) else []
}

test "a name's commas and quotes don't move its figures to other columns" {
  name = `University of California, "Davis"`
  expect exported_row(name) == [name, "Partner", "", "", "30000", "25000", "12500", "42500"]
}

test "a name isn't exported as a formula" {
  cell = exported_row("=1+1")[0]
  expect cell.ends_with("=1+1") and not cell.starts_with("=")
}
