// What the panel shows for the example's lines under a project cap and a yearly one together.
import test_tabs { css, role }
import ../helpers/editing { open_capped, set_term }
import ../helpers/reading { answer, figures, request, rooms }

with test_tabs

const lakeshore = "Lakeshore State University"

test "under both caps, the years grow together, and one stops at its ceiling as the others go on" {
  tab = open_capped(yearly: "250,000", line: "Lab supplies")
  expect figures(tab) == ["$7,000 → $12,563", "$5,000 → $10,563", "$3,000 → $4,416"]
  expect answer(tab) == [
    "Add up to $5,563 in every year",
    "That adds $12,542 of direct costs and $6,898 of overhead, and leaves $0 under the project cap, "
      + "and $39,867 in year 1, $12,420 in year 2 and $0 in year 3 under the yearly cap. "
      + "The project cap stops it in years 1 and 2. The yearly cap stops it in year 3.",
  ]

  tab.click("Make this change")
  expect request(tab) == "$1,000,000" and answer(tab)[0] == "No room to grow"
  expect rooms(tab)
    == ["Project: $0 left", "Year 1: $39,867 left", "Year 2: $12,420 left", "Year 3: $0 left"]
  tab.click("Undo")
  expect request(tab) == "$980,560"

  tab.click("Amara Okafor")
  expect figures(tab)
    == ["1.5 months → 1.78 months", "1 month → 1.28 months", "2 months → 2.06 months"]
  expect answer(tab)[1].contains("leaves $334 under the project cap")
}

test "under both caps, while the project fits, only the years that are over are cut" {
  tab = open_capped(yearly: "225,000", line: lakeshore)
  expect figures(tab) == ["$35,000", "$45,000 → $37,983", "$30,000 → $6,416"]
  expect answer(tab)[0] == "Cut up to $23,584 in years 2 and 3"
  expect answer(tab)[1].ends_with("The yearly cap calls for the cut in years 2 and 3.")

  tab.click(role(:button, "Year 1"))
  expect answer(tab) == [
    "Add $19,440 in year 1",
    "That adds $19,440 of direct costs and $0 of overhead, and leaves $0 under the project cap, "
      + "and $990 in year 1 under the yearly cap. The project cap stops it in year 1. "
      + "Years 2 and 3 are still over the yearly cap.",
  ]
}

test "over both caps, the years are cut together, and each to no more than its ceiling" {
  tab = open_capped(yearly: "225,000", project: "940,000", line: lakeshore)
  expect figures(tab) == ["$35,000 → $26,512", "$45,000 → $36,512", "$30,000 → $6,416"]
  expect answer(tab)[1].ends_with(
    "The project cap calls for the cut in years 1 and 2. The yearly cap calls for the cut in year 3."
  )
  tab.click("Make this change")
  expect request(tab) == "$940,000"

  tab.click("Undo")
  tab.click("Graduate tuition")
  expect figures(tab) == ["$18,000 → $4,480", "$18,700 → $5,180", "$19,400 → $5,880"]
  expect answer(tab)[0] == "Cut $13,520 in every year"
  expect answer(tab)[1].ends_with(
    "Year 3 is still over the yearly cap. Even with nothing here, year 3 would be $4,184 over."
  )
}

test "under both caps, no change is offered if emptying the chosen years leaves the project over" {
  tab = open_capped(yearly: "225,000", project: "940,000", line: lakeshore)
  tab.click(role(:button, "Year 1"))
  expect answer(tab) == [
    "Cutting this isn't enough",
    "With nothing here in year 1, the project is still $5,560 over its cap. As it is, the budget has "
      + "$20,430 in year 1 under the yearly cap. Years 2 and 3 are still over the yearly cap.",
  ]
  expect not tab.is_visible("Make this change") and tab.count(css(".growth.over")) == 1
}

test "with or without a yearly cap, a cut names just the years that have something to cut" {
  yearly = each("300,000", "")
  tab = open_capped(yearly: yearly, project: "970,000")
  for (line, amount, years) in [
    ("Sensor buoys", "$10,560", "year 1"),
    ("Northern Water Institute", "$3,407", "years 2 and 3"),
  ] {
    tab.click(line)
    expect answer(tab)[0] == "Cut {amount} in {years}"
    expect yearly == "" or answer(tab)[1].ends_with("The project cap calls for the cut in {years}.")
  }

  tab.click("Lab supplies")
  expect answer(tab)[0] == "Cut $2,271 in every year"
}

test "a line that's too small to mend the project cap gets no cut, with or without a yearly cap" {
  tab = open_capped(project: "900,000", line: "Lab supplies")
  expect answer(tab) == [
    "Cutting this isn't enough",
    "With nothing here in every year, the budget is still $57,310 over the cap.",
  ]

  set_term(tab, "Yearly cap", "250,000")
  expect answer(tab) == [
    "Cutting this isn't enough",
    "With nothing here, the project is still $57,310 over its cap. As it is, the budget has "
      + "$45,430 in year 1, $17,983 in year 2 and $1,416 in year 3 under the yearly cap.",
  ]
}
