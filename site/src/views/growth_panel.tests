// What the panel shows for the example's lines under a project cap alone.
import test_tabs { open_tab, role }
import ../helpers/editing { enter, go_to, open_capped, set_length }
import ../helpers/reading {
  answer, entered, figures, headline, number_in, proposed_numbers, request, widths,
}

with test_tabs

test "a person's room to grow counts raises, benefits and overhead" {
  tab = open_tab("/")
  expect answer(tab) == [
    "Add 0.2 months in every year",
    "That adds $12,055 of direct costs and $6,631 of overhead, and leaves $754 under the cap. "
      + "Another 0.01 months in every year wouldn't fit.",
  ]
  expect figures(tab)
    == ["1.5 months → 1.7 months", "1 month → 1.2 months", "2 months → 2.2 months"]
  expect widths(tab, ".growth li:nth-child(2) .bar") == ["45.45%", "9.09%"]

  tab.double_click("Make this change")
  expect headline(tab) == ["$697,226", "$302,020", "$999,246", "$754"]
  expect tab.value("Amara Okafor, months in year 3") == "2.20"
  expect answer(tab)[0] == "No room to grow" and not tab.is_visible("Make this change")
}

test "a partner grows past its threshold, right up to the cap" {
  tab = open_tab("/")
  tab.click("Northern Water Institute")
  tab.click(role(:button, "Year 3"))

  // The first $8,000 bears $4,400 of overhead, and the rest none.
  expect answer(tab)[0] == "Add $15,040 in year 3"
  expect figures(tab) == ["$0", "$18,000", "$24,000 → $39,040"]
  tab.click("Make this change")
  expect headline(tab) == ["$700,211", "$299,789", "$1,000,000", "$0"]
  expect tab.is_visible("Left under the cap")
}

test "a person's time can run out before the money does" {
  tab = open_tab("/")
  tab.click("Graduate assistant")
  expect answer(tab) == ["No room to grow", "They have no more time available."]

  enter(tab, "Lakeshore State University, dollars in year 2", "0")
  tab.click("Postdoctoral researcher")
  expect answer(tab)[0] == "Add 6 months in year 1"
  expect answer(tab)[1].ends_with("leaves $4,858 under the cap. They have no more time available.")
  expect figures(tab) == ["6 months → 12 months", "12 months", "12 months"]
}

test "over the cap, the advice says how much to cut, or that no cut is enough" {
  tab = open_tab("/")
  enter(tab, "Sensor buoys, dollars in year 1", "72,000")
  tab.click("Lab supplies")
  tab.click(role(:button, "Year 1"))
  expect answer(tab) == [
    "Cutting this isn't enough",
    "With nothing here in year 1, the budget is still $9,710 over the cap.",
  ]

  tab.click("Every year")
  expect answer(tab)[0] == "Cut up to $5,264 in every year"
  expect answer(tab)[1]
    == "That saves $13,264 of direct costs and $7,296 of overhead, and leaves $0 under the cap. A smaller cut wouldn't be enough."
  tab.click("Make this change")
  expect headline(tab) == ["$711,907", "$288,093", "$1,000,000", "$0"]
}

test "a year that Undo takes away is no longer the one that's grown" {
  tab = open_tab("/")
  set_length(tab, "4 years")
  tab.click(role(:button, "Year 4"))
  expect answer(tab)[0] == "Add 0.58 months in year 4"
  tab.click("Undo")
  expect answer(tab)[0] == "Add 0.2 months in every year"
}

test "the figures that the panel shows are the ones that the fields get" {
  tab = open_tab("/")
  enter(tab, "Sensor buoys, dollars in year 1", each("32,000", "62,000"))
  (name, unit) =
    each(("Postdoctoral researcher", "months"), ("Lakeshore State University", "dollars"))
  tab.click(name)
  tab.click(role(:button, each("Every year", "Year 1")))

  shown = proposed_numbers(tab)
  tab.click("Make this change")
  expect entered(tab, name, unit).map(number_in) == shown
}

test "an addition names just the years that have time left" {
  tab = open_tab("/")
  tab.click("Postdoctoral researcher")
  expect answer(tab)[0] == "Add 1.95 months in year 1"
  expect answer(tab)[1].ends_with("Another 0.01 months in year 1 wouldn't fit.")
}

test "in a one-year project, the advice names the year as it was chosen" {
  tab = open_capped(project: "300,000", line: "Lab supplies")
  set_length(tab, "1 year")
  (choice, years) = each(("Every year", "in every year"), ("Year 1", "in year 1"))
  tab.click(role(:button, choice))
  expect request(tab) == "$289,584"
  expect answer(tab) == [
    "Add $6,720 {years}",
    "That adds $6,720 of direct costs and $3,696 of overhead, and leaves $0 under the cap. "
      + "Another $1 {years} wouldn't fit.",
  ]
}

test "under a cap on direct costs, a line fills the room, and its overhead comes on top" {
  tab = open_capped(project: "700,000", line: "Fieldwork and conferences")
  go_to(tab, "Terms")
  tab.click("Direct costs, over the whole project")
  go_to(tab, "Lines")
  expect answer(tab)[0] == "Add $4,943 in every year"
  expect answer(tab)[1].starts_with("That adds $14,829 of direct costs and $8,156 of overhead,")
  tab.click("Make this change")
  expect headline(tab) == ["$700,000", "$303,545", "$1,003,545", "$0"]
}
