// The page opens what its earlier versions saved, from the browser or from a file.
import json
import test_tabs { css, open_blank_tab, open_tab }
import time
import ../example { example_budget }
import ../helpers/editing { enter, go_to }
import ../helpers/reading { dates, example_dates, example_headline, headline, request, rooms }
import ../helpers/saving { another_proposal, open_text, store_text }
import ./samples { saved_by_first_version, third_version_file }

with test_tabs

test "a budget that was saved with a partner's name spaced two ways still opens" {
  saved = saved_by_first_version(["Lake State", "LakeState"])
  tab = open_tab("/")
  if each(true, false) {
    store_text(tab, :local, saved)
  } else {
    tab.add_file("old.json", "application/json", saved.bytes)
    tab.type("Budget file", "old.json")
  }

  tab.reload()
  expect tab.texts(css(".line-name button")) == ["Lake State", "LakeState (check this name)"]
}

test "an earlier budget opens with its one cap, no salary limit and partners' rates of 0%" {
  (tab, saved) = (open_tab("/"), third_version_file.utf8_lossy())
  if each(true, false) { open_text(tab, saved) } else { store_text(tab, :unsent, saved) }
  expect request(tab) == "$980,560"
  expect rooms(tab) == ["Year 1: $20,430 left", "Year 2: over by $7,017", "Year 3: over by $23,584"]

  go_to(tab, "Terms")
  expect ["Project cap", "Yearly cap", "Salary limit"].map(field => tab.value(field))
    == ["", "225,000", ""]
  go_to(tab, "Lines")
  tab.type("Amara Okafor, months in year 1", "4")
  tab.click("Print")
  expect tab.has_text(css(".toast"), "3 months available") and tab.count(css(".year")) == 0

  tab.click("Lakeshore State University")
  tab.click("Edit")
  expect tab.value("Its own overhead rate (%)") == "0"
}

test "work goes on from what an earlier version of the page saved" {
  tab = open_blank_tab()
  store_text(tab, :local, json.encode(another_proposal()))
  tab.visit("/")
  enter(tab, "Other 4, dollars in year 2", "440")
  tab.click("Undo")
  expect tab.value("Other 4, dollars in year 2") == "0"
  tab.click("Redo")
  tab.reload()
  expect tab.value("Other 4, dollars in year 2") == "440"
}

test "a budget that was saved with a half-typed year still opens, and can be put right" {
  var saved = example_budget()
  saved.terms.start = time.YearMonth { year: 202, month: 7 }
  tab = open_tab("/")
  open_text(tab, json.encode(saved))
  tab.reload()
  expect dates(tab) == "Jul 202 – Jun 205" and headline(tab) == example_headline

  go_to(tab, "Terms")
  enter(tab, "First month", "2027-07")
  expect dates(tab) == example_dates
}
