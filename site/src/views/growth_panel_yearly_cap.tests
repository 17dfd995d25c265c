// What the panel shows for the example's lines under a yearly cap alone.
import test_tabs { css, open_tab, role }
import ../helpers/editing { enter, open_capped, set_caps }
import ../helpers/reading { answer, entered, figures, request, rooms }

with test_tabs

test "under a yearly cap, each year that's over gets its own cut, in one step of Undo" {
  tab = open_capped(yearly: "225,000", project: "", line: "Lakeshore State University")
  expect figures(tab) == ["$35,000", "$45,000 → $37,983", "$30,000 → $6,416"]
  expect answer(tab) == [
    "Cut up to $23,584 in years 2 and 3",
    "That saves $30,601 of direct costs and $0 of overhead, and leaves $0 in year 2 and $0 in year 3 "
      + "under the cap. A smaller cut wouldn't be enough.",
  ]

  tab.click("Make this change")
  expect request(tab) == "$949,959"
  expect rooms(tab) == ["Year 1: $20,430 left", "Year 2: $0 left", "Year 3: $0 left"]
  tab.click("Undo")
  expect request(tab) == "$980,560"
}

test "under a yearly cap, a chosen year is judged by itself" {
  tab = open_capped(yearly: "225,000", project: "", line: "Lakeshore State University")
  tab.click(role(:button, "Year 1"))
  expect figures(tab) == ["$35,000 → $55,430", "$45,000", "$30,000"]
  expect answer(tab) == [
    "Add $20,430 in year 1",
    "That adds $20,430 of direct costs and $0 of overhead, and leaves $0 in year 1 under the cap. "
      + "Another $1 in year 1 wouldn't fit. Years 2 and 3 are still over the cap.",
  ]
  expect tab.is_visible("How far could it grow?") and tab.count(css(".growth.over")) == 0

  tab.click(role(:button, "Year 2"))
  expect figures(tab) == ["$35,000", "$45,000 → $37,983", "$30,000"]
  expect answer(tab)[0] == "Cut $7,017 in year 2"
  expect answer(tab)[1].ends_with("wouldn't be enough. Year 3 is still over the cap.")
  expect tab.is_visible("How much of it fits under the cap?")
    and tab.count(css(".growth.over")) == 1

  tab.click("Make this change")
  expect answer(tab)
    == ["No room to grow", "Another $1 in year 2 wouldn't fit. Year 3 is still over the cap."]
}

test "under a yearly cap, a year that the line can't bring under is named and left alone" {
  tab = open_capped(yearly: "225,000", project: "", line: "Graduate tuition")
  expect figures(tab) == ["$18,000", "$18,700 → $11,683", "$19,400"]
  expect answer(tab)[0] == "Cut $7,017 in year 2"
  expect answer(tab)[1].ends_with("With nothing here, year 3 is still $4,184 over the cap.")
  tab.click("Make this change")
  expect entered(tab, "Graduate tuition", "dollars") == ["18,000", "11,683", "19,400"]
}

test "under a yearly cap, no change is offered if the line can bring no year under" {
  tab = open_capped(yearly: "225,000", project: "", line: "Lab supplies")
  expect answer(tab) == [
    "Cutting this isn't enough",
    "With nothing here, year 2 is still $2,017 over and year 3 is still $20,584 over the cap.",
  ]
  expect not tab.is_visible("Make this change")

  tab.click(role(:button, "Year 3"))
  expect answer(tab)[1]
    == "With nothing here, year 3 is still $20,584 over the cap. Year 2 is still over the cap."
  expect not tab.is_visible("Make this change")
}

test "under a yearly cap that no year is over, each year grows by its own most" {
  tab = open_capped(yearly: "250,000", project: "", line: "Lab supplies")
  expect figures(tab) == ["$7,000 → $52,430", "$5,000 → $22,983", "$3,000 → $4,416"]
  expect answer(tab)[0] == "Add up to $45,430 in every year"
  expect answer(tab)[1].starts_with("That adds $64,829 of direct costs and $35,656 of overhead,")

  tab.click("Amara Okafor")
  expect figures(tab)
    == ["1.5 months → 3 months", "1 month → 1.89 months", "2 months → 2.06 months"]
  expect answer(tab)[1]
    == "That adds $48,368 of direct costs and $26,602 of overhead, and leaves $16,180 in year 1, "
      + "$107 in year 2 and $174 in year 3 under the cap. Another 0.01 months in year 2 or 3 "
      + "wouldn't fit. They have no more time available in year 1."

  tab.click("Postdoctoral researcher")
  expect answer(tab)[0] == "Add 6 months in year 1"
}

test "under a yearly cap, a line stops at the largest amount that can be entered" {
  tab = open_tab("/")
  tab.click("Start your own")
  set_caps(tab, yearly: "99,999,999", project: "")
  tab.click("Add expense")
  tab.type("Name", "Telescope")
  enter(tab, "Year 1 ($)", "99,999,999")
  expect answer(tab)[0] == "Add $99,999,999 in years 2 and 3"
  expect answer(tab)[1].ends_with("No more can be entered in years 1, 2 and 3.")

  tab.click("Make this change")
  expect request(tab) == "$299,999,997"
  expect answer(tab) == ["No room to grow", "No more can be entered in years 1, 2 and 3."]
}
