import test_tabs { css, open_blank_tab, open_tab }
import ../example { example_budget }
import ../helpers/editing { enter, go_to, open_terms }
import ../helpers/reading { example_headline, headline, request }
import ../helpers/saving { has_stored, store_budget }

with test_tabs

const dollars = "whole dollars from 0 to 99,999,999"
const months = "months from 0 to 12, with at most two decimals"
const rate = "a percentage from 0 to 100, with at most two decimals"

// Each kind of field outside a form: where it is, what it takes, and some texts that it refuses.
const refusals: List<(Text, Text, Text, List<Text>)> = [
  ("Lines", "Lab supplies, dollars in year 1", dollars, ["41,250.75"]),
  ("Lines", "Sensor buoys, dollars in year 1", dollars, ["lots", "-1", "1.005"]),
  ("Lines", "Amara Okafor, months in year 1", months, ["1%", "13", "0.125", "lots", "-1", "1.005"]),
  ("Terms", "Project cap", dollars, ["100,000,000", "100000000", "-1"]),
  ("Terms", "Yearly cap", dollars, ["-1"]),
  ("Terms", "Salary limit", dollars, ["184,000.50"]),
  ("Terms", "Yearly raise, from year 2", rate, ["-1"]),
  ("Terms", "Faculty benefits", rate, ["100.01"]),
  ("Terms", "Postdoc benefits", rate, ["24.125"]),
  ("Terms", "Staff benefits", rate, ["%35"]),
  ("Terms", "Student benefits", rate, ["%"]),
  ("Terms", "Overhead rate", rate, ["", "-1", "101", "100000000", "54.5%%"]),
  ("Terms", "Partner threshold", dollars, ["none"]),
]

test "a refused figure says what its field takes, and changes nothing even once the field is left" {
  (part, field, wanted, texts) = refusals[each(0..refusals.size)]
  tab = open_tab("/")
  go_to(tab, part)
  enter(tab, field, texts[each(0..texts.size)])
  expect tab.is_visible("{field}: Enter {wanted}.") and headline(tab) == example_headline
  go_to(tab, "Totals")
  expect headline(tab) == example_headline and tab.is_disabled("Undo")
}

type WayToEnd = enter | tab | print_key | print_button

test "however its entry ends, any refused figure is named once, with what its field takes" {
  (part, field, wanted, texts) = refusals[each(0..refusals.size)]
  text = texts[0]
  tab = open_tab("/")
  go_to(tab, part)
  before = tab.value(field)
  tab.type(field, text)

  ending = each(WayToEnd.enter, :tab, :print_key, :print_button)
  match ending {
    :enter => tab.press("enter")
    :tab => tab.press("tab")
    :print_key => tab.press("ctrl+p")
    :print_button => tab.click("Print")
  }

  outcome = if ending is :print_key | :print_button { " Nothing was printed." } else { "" }
  expect tab.is_visible("{field}: Enter {wanted}.{outcome}") and tab.count(css(".toast")) == 1
  expect headline(tab) == example_headline and tab.count(css(".year")) == 0

  // The text stays to be put right, until the field is left.
  expect tab.is_focused(field) == (ending != :tab)
  expect tab.value(field) == if ending == :tab { before } else { text }
  enter(tab, field, "2")
  tab.press("ctrl+p")
  expect tab.count(css(".year")) == 3
}

// The first month is typed in parts, so month_field.tests has its refusals.
test "every figure in the terms is tried with a text that it refuses" {
  tab = open_tab("/")
  go_to(tab, "Terms")
  expect tab.count(css(".terms [inputmode]:not([type=month])"))
    == refusals.count(it => it.0 == "Terms")
}

test "months and rates can have the reader's own digits and decimal mark, but dollars have commas" {
  tab = open_blank_tab()
  tab.set_language("de")
  tab.visit("/")
  text = each("2,5", " 2.50 ", "２．５", "٢٫٥")
  enter(tab, "Amara Okafor, months in year 1", text)
  enter(tab, "Lab supplies, dollars in year 1", "2,500")
  go_to(tab, "Terms")
  enter(tab, "Overhead rate", text)

  tab.reload()
  expect tab.value("Amara Okafor, months in year 1") == "2.50"
  expect tab.value("Lab supplies, dollars in year 1") == "2,500"
  go_to(tab, "Terms")
  expect tab.value("Overhead rate") == "2.50"
}

test "an amount with a stray comma is refused in the table, in a form and in the terms" {
  (tab, text) = (open_tab("/"), each(",500", "0,500", "1234,567"))
  enter(tab, "Lab supplies, dollars in year 1", text)
  expect tab.is_visible("Lab supplies, dollars in year 1: Enter {dollars}.")

  tab.click("Edit")
  enter(tab, "Year 1 ($)", text)
  expect tab.has_text(css("#line-form"), "whole dollars")
  tab.click("Cancel")

  go_to(tab, "Terms")
  enter(tab, "Salary limit", text)
  expect tab.is_visible("Salary limit: Enter {dollars}.")
  expect headline(tab) == example_headline and tab.is_disabled("Undo")
}

test "an amount is taken with its commas or without" {
  tab = open_tab("/")
  enter(tab, "Lab supplies, dollars in year 1", each("7500", "7,500", "$7,500.00"))
  expect request(tab) == "$981,335"
}

test "nothing is being typed any more once another tab has taken the field away" {
  tab = open_terms()
  tab.type("Partner threshold", "1")
  var theirs = example_budget()
  theirs.terms.set_charged(:partners, false)
  store_budget(tab, theirs)
  tab.reload()
  expect tab.browser_messages().is_empty() and has_stored(tab, theirs)
}
