import ./budget { Budget }
import ./totals { grand_total }

// What the first version saved for a budget of partners, who each get $1,000 in the first year.
pub fn saved_by_first_version(names: [Str]) -> Text {
  item = `{"expense":{"kind":"partner","amounts":[1000,0,0,0,0]}}`
  lines = List.filled_by(
    names.size,
    id => "\{\"id\":{id},\"name\":{json.quote(names[id])},\"item\":{item}}",
  )
  `{"heading":{"title":"Old"},"terms":{"start":"2027-07"},"next_id":9,"lines":[`
    + lines.join(",")
    + "]}"
}

test "an old budget keeps its figures, and marks each name that's now blank or repeated" {
  text =
    saved_by_first_version(["Lake State", "LakeState", "Lake\u{200b} State", "\u{200b}", "Harbor"])
  budget = json.decode<Budget>(text)
  expect budget.lines.map(line => "{line.name}") == [
    "Lake State",
    "LakeState (check this name)",
    "Lake\u{200b} State (check this name) (check this name)",
    "\u{200b} (check this name)",
    "Harbor",
  ]
  expect grand_total(budget) == 7_750
  expect json.try_decode<Budget>(json.encode(budget)) == budget
}

test "an old budget that the first version refused is still refused" {
  expect json.try_decode<Budget>(saved_by_first_version(["Ada", each("ADA", " ")])) is none
}
