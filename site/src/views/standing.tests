import test_tabs { css, open_tab }
import ../reading { example_headline, headline, widths }

with test_tabs

test "the totals, and each category's share of the cap" {
  tab = open_tab("/")
  expect headline(tab) == example_headline
  expect tab.texts(css(".standing li")) == [
    "Salaries $341,685",
    "Benefits $68,386",
    "Equipment $32,000",
    "Travel $20,000",
    "Tuition $56,100",
    "Supplies $15,000",
    "Partners $152,000",
    "Overhead $295,389",
  ]
  expect widths(tab, ".cap-bar .bar")
    == ["34.17%", "6.84%", "3.2%", "2%", "5.61%", "1.5%", "15.2%", "29.54%"]
  expect tab.is_visible("Left under the cap") and tab.is_visible("Cap: $1,000,000 in all")
}
