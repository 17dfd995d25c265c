import ../rules/budget { Budget }
import ../rules/totals { grand_total }
import ./samples { saved_by_first_version }

test "the second version's budget keeps its figures, and marks each name that's now blank or repeated" {
  first = saved_by_first_version(["Acme, Inc.", "Acme Inc", "?", "Harbor (check this name)"])
  budget = json.decode<Budget>(`{"stet_version":2,` + first[1..])
  expect budget.lines.map(line => "{line.name}") == [
    "Acme, Inc.",
    "Acme Inc (check this name)",
    "? (check this name)",
    "Harbor (check this name)",
  ]
  expect grand_total(budget) == 6_200
  expect json.try_decode<Budget>(json.encode(budget)) == budget
}
