import test_tabs { css, open_tab, role }
import ../helpers/editing { go_to }
import ../helpers/reading { request, rows }

with test_tabs

test "a year's budget lists just the lines that it uses, and adds them up" {
  tab = open_tab("/")
  go_to(tab, "Yearly budgets")
  expect tab.texts(css(".year h2"))
    == ["Year 1 Jul 2027 – Jun 2028", "Year 2 Jul 2028 – Jun 2029", "Year 3 Jul 2029 – Jun 2030"]
  expect tab.texts(css("#year-2 th"))
    == ["Line", "Pay", "Benefits", "Direct cost", "Overhead base", "Overhead", "Total"]
  expect rows(tab, "#year-2") == [
    "Amara Okafor Faculty, 1 month $15,450 $4,635 $20,085 $20,085 $11,047 $31,132",
    "Postdoctoral researcher Postdoc, 12 months $63,860 $15,326 $79,186 $79,186 $43,552 $122,738",
    "Graduate assistant Student, 12 months $37,080 $2,966 $40,046 $40,046 $22,025 $62,071",
    "Fieldwork and conferences Travel $6,000 $6,000 $3,300 $9,300",
    "Graduate tuition Tuition $18,700 $0 $0 $18,700",
    "Lab supplies Supplies $5,000 $5,000 $2,750 $7,750",
    "Lakeshore State University Partner $45,000 $15,000 $8,250 $53,250",
    "Northern Water Institute Partner $18,000 $18,000 $9,900 $27,900",
    "Year 2 total $116,390 $22,927 $232,017 $183,317 $100,824 $332,841",
  ]
  expect tab.texts(css("#year-2 .footnote")) == [
    "Salaries rise by 3% a year. Overhead is 55% of the base. The base leaves out equipment and tuition. "
      + "It counts only the first $50,000 of each partner's total.",
  ]
  expect tab.texts(css("#year-2 .limits")) == ["The project's total cost is capped at $1,000,000."]
}

test "each year's footnote lists all that overhead skips, and has no threshold if it skips partners" {
  tab = open_tab("/")
  go_to(tab, "Terms")
  for category in ["Travel", "Partners"] { tab.click(role(:checkbox, category)) }

  go_to(tab, "Yearly budgets")
  footnote: Text = "Salaries rise by 3% a year. Overhead is 55% of the base. "
    + "The base leaves out equipment, travel, tuition, and partners."
  expect request(tab) == "$918,960"
    and tab.texts(css(".year .footnote")) == List.filled(3, footnote)
}

test "Print puts the totals and every year on paper, from any tab, without the controls" {
  tab = open_tab("/")
  if each(true, false) { tab.click("Print") } else { tab.press("ctrl+p") }
  expect not tab.is_visible("By category and year")

  tab.set_printing(true)
  expect tab.is_visible("By category and year") and tab.count(css(".year")) == 3
  expect not tab.is_visible("Print") and not tab.is_visible("Terms")
}

test "a figure that's still being typed is in the printout" {
  tab = open_tab("/")
  tab.type("Sensor buoys, dollars in year 1", "33,000")
  tab.press("ctrl+p")
  expect rows(tab, "#year-1")[3] == "Sensor buoys Equipment $33,000 $0 $0 $33,000"
}

test "a figure that can't be read isn't left out of the printout in silence" {
  tab = open_tab("/")
  (part, field, text) = each(
    ("Lines", "Sensor buoys, dollars in year 1", "33,000.50"),
    ("Lines", "Amara Okafor, months in year 1", "13"),
    ("Terms", "Project cap", "1m"),
    ("Terms", "Overhead rate", "52%%"),
  )
  go_to(tab, part)
  tab.type(field, text)
  if each(true, false) { tab.click("Print") } else { tab.press("ctrl+p") }
  expect tab.has_text(css("body"), "{field}: ")

  go_to(tab, part)
  tab.type(field, "2")
  tab.press("ctrl+p")
  expect tab.count(css(".year")) == 3
}

test "months beyond a person's available time stop a print, and all of that time doesn't" {
  (tab, field) = (open_tab("/"), "Amara Okafor, months in year 1")
  tab.type(field, each("4", "3.01"))
  if each(true, false) { tab.click("Print") } else { tab.press("ctrl+p") }
  expect tab.is_visible(
    "Amara Okafor: That's more than the 3 months available in year 1. Press Edit to change that. "
      + "Nothing was printed."
  )
  expect tab.count(css(".toast")) == 1 and tab.count(css(".year")) == 0 and tab.is_focused(field)

  tab.type(field, "3")
  tab.press("ctrl+p")
  expect rows(tab, "#year-1")[0].starts_with("Amara Okafor Faculty, 3 months $45,000")
}
