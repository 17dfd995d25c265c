// The example in README.md, step by step. If a figure or a label changes here, change it there too.
import test_tabs { css, open_tab, role }
import ./helpers/reading { answer, entered, headline, request, rows }

with test_tabs

test "README.md's example costs a line, grows it to the cap and prints, as it's shown" {
  tab = open_tab("/")
  expect request(tab) == "$980,560" and headline(tab)[3] == "$19,440"

  tab.click("Add person")
  tab.type("Name", "Technician")
  tab.type("Role", "Staff, with 35% benefits")
  tab.type("Salary in year 1 ($)", "48,000")
  tab.type("Months in year 2", "1")
  tab.click("Save")
  expect rows(tab, ".working") == [
    "12-month salary $48,000 $49,440 $50,923",
    "Months used 0 of 12 1 of 12 0 of 12",
    "Pay $0 $4,120 $0",
    "Benefits, 35% $0 $1,442 $0",
    "Overhead base $0 $5,562 $0",
    "Overhead, 55% $0 $3,059 $0",
    "Total $0 $8,621 $0",
  ]
  expect request(tab) == "$989,181"

  tab.click(role(:button, "Year 2"))
  expect answer(tab) == [
    "Add 1.25 months in year 2",
    "That adds $6,953 of direct costs and $3,825 of overhead, and leaves $41 under the cap. "
      + "Another 0.01 months in year 2 wouldn't fit.",
  ]

  tab.click("Make this change")
  expect entered(tab, "Technician", "months") == ["0.00", "2.25", "0.00"]
  expect request(tab) == "$999,959"

  tab.click("Print")
  tab.set_printing(true)
  expect rows(tab, ".categories").last() == "Total request $289,584 $352,240 $358,135 $999,959"
  expect tab.count(css(".year")) == 3
}
