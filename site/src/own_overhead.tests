// A partner's own overhead, wherever the page takes it or shows it.
import test_tabs { css, open_tab, role }
import ./helpers/editing { enter, go_to, leave_out_own_overhead, set_caps, set_own_rate }
import ./helpers/reading { answer, example_headline, figures, headline, request, rooms, rows }
import ./helpers/saving { exported }

with test_tabs

const lakeshore = "Lakeshore State University"
const field = "Its own overhead rate (%)"

test "a partner's own overhead is a direct cost, and uses its threshold" {
  tab = open_tab("/")
  set_own_rate(tab, lakeshore, each("50", "50%"))
  expect headline(tab) == ["$740,171", "$295,389", "$1,035,560", "$35,560"]
  expect rows(tab, ".working") == [
    "Its direct costs $35,000 $45,000 $30,000",
    "Its own overhead, 50% $17,500 $22,500 $15,000",
    "Our direct cost $52,500 $67,500 $45,000",
    "Overhead base $50,000 $0 $0",
    "Overhead, 55% $27,500 $0 $0",
    "Total $80,000 $67,500 $45,000",
  ]
  expect tab.has_text(css(".threshold"), "runs out in year 1, after $50,000 of the year's $52,500.")
  expect tab.value("{lakeshore}, dollars in year 1") == "35,000"
  expect tab.is_visible("Partner, plus its own 50%")
}

test "the yearly budgets and the spreadsheet show both parts of a partner's cost" {
  tab = open_tab("/")
  set_own_rate(tab, lakeshore, "50")
  go_to(tab, "Yearly budgets")
  expect rows(tab, "#year-2")[6..] == [
    "Lakeshore State University Partner $67,500 $0 $0 $67,500",
    "Of which its direct costs $45,000",
    "Of which its own overhead at 50% $22,500",
    "Northern Water Institute Partner $18,000 $18,000 $9,900 $27,900",
    "Year 2 total $116,390 $22,927 $254,517 $168,317 $92,574 $347,091",
  ]
  lines = exported(tab)
  expect lines.has("Of which its direct costs,,,,45000,,,")
  expect lines.has("Of which its own overhead at 50%,,,,22500,,,")
}

test "the advice changes the dollars that are entered, and the partner's overhead follows" {
  tab = open_tab("/")
  set_own_rate(tab, lakeshore, "50")
  if each(true, false) { leave_out_own_overhead(tab) }

  // A cap on the total counts it either way.
  expect headline(tab)[2..] == ["$1,035,560", "$35,560"] and tab.is_visible("Partners $207,000")
  tab.click(role(:button, "Year 3"))
  expect answer(tab)[0] == "Cut $23,707 in year 3" and figures(tab)[2] == "$30,000 → $6,293"
  tab.click("Make this change")
  expect request(tab) == "$1,000,000"
}

test "a partner's rate is 0% at first, is saved, and is one step of Undo" {
  tab = open_tab("/")
  tab.click("Add partner")
  expect tab.value(field) == "0"
  tab.click("Cancel")

  set_own_rate(tab, lakeshore, "26.5")
  tab.click("Undo")
  expect headline(tab) == example_headline and tab.is_disabled("Undo")
  tab.click("Redo")
  tab.reload()
  tab.click(lakeshore)
  tab.click("Edit")
  expect tab.value(field) == "26.5"
}

test "a partner's rate that's refused says what it takes, and changes nothing" {
  tab = open_tab("/")
  set_own_rate(tab, lakeshore, each("", "100.01", "-1", "5.125", "half"))
  expect tab.texts(css(".field-error"))
    == ["Enter a percentage from 0 to 100, with at most two decimals."]
  expect headline(tab) == example_headline
}

test "only a partner has an overhead rate of its own" {
  tab = open_tab("/")
  set_own_rate(tab, lakeshore, "50")
  tab.click("Edit")
  tab.type("Kind", "Equipment")
  expect not tab.is_visible(field)
  tab.click("Save")
  expect headline(tab)[0] == "$685,171"

  tab.click("Edit")
  tab.type("Kind", "Partner")
  enter(tab, field, "10")
  expect headline(tab)[0] == "$696,171"
}

test "a yearly cap counts a partner's own overhead, until the terms leave that out" {
  tab = open_tab("/")
  set_own_rate(tab, lakeshore, "50")
  set_caps(tab, yearly: "250,000", project: "")
  expect rooms(tab)[1..] == ["Year 2: over by $4,517", "Year 3: over by $13,584"]
  expect figures(tab) == ["$35,000", "$45,000 → $41,988", "$30,000 → $20,944"]

  leave_out_own_overhead(tab)
  expect request(tab) == "$1,035,560" and tab.is_visible("Partners' direct costs $54,000")
  expect rooms(tab) == ["Year 1: $45,430 left", "Year 2: $17,983 left", "Year 3: $1,416 left"]
  tab.click(role(:button, "Year 3"))
  expect figures(tab)[2] == "$30,000 → $31,416"
  tab.click("Make this change")
  expect request(tab) == "$1,037,684"
}

test "with partners' own overhead left out, the totals and the spreadsheet have the costs that count" {
  tab = open_tab("/")
  set_own_rate(tab, lakeshore, "50")
  leave_out_own_overhead(tab)
  go_to(tab, "Totals")
  expect rows(tab, ".counted") == [
    "Direct costs $222,070 $254,517 $263,584 $740,171",
    "Less partners' own overhead −$17,500 −$22,500 −$15,000 −$55,000",
    "Direct costs that count $204,570 $232,017 $248,584 $685,171",
  ]
  lines = exported(tab)
  expect lines[lines.size - 2..] == [
    "Less partners' own overhead,,-17500,-22500,-15000,-55000",
    "Direct costs that count,,204570,232017,248584,685171",
  ]

  tab.click("Undo")
  expect tab.count(css(".counted")) == 0
}
