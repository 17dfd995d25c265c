import ../rules/budget { Budget }
import ../rules/totals { grand_total }
import ./samples { saved_by_first_version }

test "an old budget keeps its figures, and marks each name that's now blank or repeated" {
  text =
    saved_by_first_version(["Lake State", "LakeState", "Lake\u{200b} State", "\u{200b}", "Harbor"])
  budget = json.decode<Budget>(text)
  expect budget.lines.map(line => "{line.name}") == [
    "Lake State",
    "LakeState (check this name)",
    "Lake\u{200b} State (check this name) (check this name)",
    "\u{200b} (check this name)",
    "Harbor",
  ]
  expect grand_total(budget) == 7_750
  expect json.try_decode<Budget>(json.encode(budget)) == budget
}

test "an old budget that the first version refused is still refused" {
  expect json.try_decode<Budget>(saved_by_first_version(["Ada", each("ADA", " ")])) is none
}
