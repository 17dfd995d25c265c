import ./budget { Budget }
import ./totals { grand_total }

// What the first version saved for a budget of partners, who each get $1,000 in the first year.
pub fn saved_by_first_version(names: [Str]) -> Text {
  item = `{"expense":{"kind":"partner","amounts":[1000,0,0,0,0]}}`
  lines = List.filled_by(
    names.size,
    id => "\{\"id\":{id},\"name\":{json.quote(names[id])},\"item\":{item}}",
  )
  terms = `{"start":"2027-07","year_count":3,"cap":500000,"cap_basis":"total","yearly_raise":3.00,`
    + `"benefit_rates":{"faculty":30.00,"postdoc":24.00,"staff":35.00,"student":8.00},`
    + `"overhead_rate":55.00,"skipped":["equipment","tuition"],"partner_threshold":50000}`
  `{"heading":{"title":"Old"},"terms":` + terms + `,"next_id":9,"lines":[` + lines.join(",") + "]}"
}

test "an old budget keeps its figures, and marks each name that's now blank or repeated" {
  text =
    saved_by_first_version(["Lake State", "LakeState", "Lake\u{200b} State", "\u{200b}", "Harbor"])
  budget = json.decode<Budget>(text)
  expect budget.lines.map(line => "{line.name}") == [
    "Lake State",
    "LakeState (check this name)",
    "Lake\u{200b} State (check this name) (check this name)",
    "\u{200b} (check this name)",
    "Harbor",
  ]
  expect grand_total(budget) == 7_750
  expect json.try_decode<Budget>(json.encode(budget)) == budget
}

test "an old budget that the first version refused is still refused" {
  expect json.try_decode<Budget>(saved_by_first_version(["Ada", each("ADA", " ")])) is none
}
