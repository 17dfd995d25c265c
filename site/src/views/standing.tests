import test_tabs { css, open_tab }
import ../helpers/editing { set_caps }
import ../helpers/reading { example_headline, headline, rooms, widths }

with test_tabs

test "the totals, and each category's share of the cap" {
  tab = open_tab("/")
  expect headline(tab) == example_headline
  expect tab.texts(css(".standing li")) == [
    "Salaries $341,685",
    "Benefits $68,386",
    "Equipment $32,000",
    "Travel $20,000",
    "Tuition $56,100",
    "Supplies $15,000",
    "Partners $152,000",
    "Overhead $295,389",
  ]
  expect widths(tab, ".cap-bar .bar")
    == ["34.17%", "6.84%", "3.2%", "2%", "5.61%", "1.5%", "15.2%", "29.54%"]
  expect tab.is_visible("Left under the cap") and tab.is_visible("Cap: $1,000,000 in all")
}

test "a yearly cap shows what each year has left, and heads that with the costliest" {
  tab = open_tab("/")
  expect tab.count(css(".each-room")) == 0

  set_caps(tab, yearly: "225,000", project: "")
  expect rooms(tab) == ["Year 1: $20,430 left", "Year 2: over by $7,017", "Year 3: over by $23,584"]
  expect tab.is_visible("Over the cap by") and headline(tab)[3] == "$23,584"

  set_caps(tab, yearly: "232,017", project: "")
  expect rooms(tab) == ["Year 1: $27,447 left", "Year 2: $0 left", "Year 3: over by $16,567"]
  expect tab.count(css(".each-room .is-over")) == 1
}
