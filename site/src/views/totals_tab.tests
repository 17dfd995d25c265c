import test_tabs { css, open_tab, role }
import ../helpers/editing { go_to }
import ../helpers/reading { rows, widths }

with test_tabs

test "the totals by category and by year meet at the grand total" {
  tab = open_tab("/")
  go_to(tab, "Totals")
  expect rows(tab, ".categories") == [
    "Salaries $89,500 $116,390 $135,795 $341,685",
    "Benefits $17,070 $22,927 $28,389 $68,386",
    "Equipment $32,000 $0 $0 $32,000",
    "Travel $6,000 $6,000 $8,000 $20,000",
    "Tuition $18,000 $18,700 $19,400 $56,100",
    "Supplies $7,000 $5,000 $3,000 $15,000",
    "Partners $35,000 $63,000 $54,000 $152,000",
    "Direct costs $204,570 $232,017 $248,584 $685,171",
    "Overhead $85,014 $100,824 $109,551 $295,389",
    "Total request $289,584 $332,841 $358,135 $980,560",
  ]
  expect tab.texts(css(".year-bars b")) == ["$289,584", "$332,841", "$358,135"]
  expect widths(tab, "li:first-child .bar")
    == ["24.99%", "4.77%", "8.94%", "1.68%", "5.03%", "1.95%", "9.77%", "23.74%"]
}

test "everything that overhead skips is accounted for" {
  tab = open_tab("/")
  go_to(tab, "Totals")
  expect rows(tab, ".overhead") == [
    "Direct costs $204,570 $232,017 $248,584 $685,171",
    "Less equipment −$32,000 $0 $0 −$32,000",
    "Less tuition −$18,000 −$18,700 −$19,400 −$56,100",
    "Less Lakeshore State University, past $50,000 $0 −$30,000 −$30,000 −$60,000",
    "Less Northern Water Institute, past $50,000 $0 $0 $0 $0",
    "Overhead base $154,570 $183,317 $199,184 $537,071",
    "Overhead at 55% $85,014 $100,824 $109,551 $295,389",
  ]
}

test "partners that are skipped altogether are taken off only once" {
  tab = open_tab("/")
  go_to(tab, "Terms")
  tab.click(role(:checkbox, "Partners"))
  go_to(tab, "Totals")
  expect rows(tab, ".overhead")[3..5] == [
    "Less partners −$35,000 −$63,000 −$54,000 −$152,000",
    "Overhead base $119,570 $150,317 $175,184 $445,071",
  ]
}
