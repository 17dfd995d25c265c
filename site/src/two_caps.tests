import test_tabs { BrowserTab, css, open_tab, role }
import ./helpers/editing { go_to, open_capped, set_term }
import ./helpers/reading { answer, figures, request, rooms, widths }

with test_tabs

const lakeshore = "Lakeshore State University"

fn headline_room(tab: BrowserTab) -> List<Text> { tab.texts(css(".room :is(dt, dd), .cap-label")) }

test "with both caps, each one's room is shown, and the headline and the bar are for the least" {
  tab = open_capped(yearly: "250,000")
  expect rooms(tab) == [
    "Project: $19,440 left",
    "Year 1: $45,430 left",
    "Year 2: $17,983 left",
    "Year 3: $1,416 left",
  ]
  expect headline_room(tab) == [
    "Left under year 3's cap",
    "$1,416",
    "Yearly cap: $250,000 of direct costs a year. This is year 3, the costliest.",
  ]
  expect widths(tab, ".cap-bar .bar") == ["54.32%", "11.36%", "3.2%", "7.76%", "1.2%", "21.6%"]

  set_term(tab, "Yearly cap", "225,000")
  expect headline_room(tab)[..2] == ["Over year 3's cap by", "$23,584"]
  set_term(tab, "Project cap", "940,000")
  expect headline_room(tab)
    == ["Over the project cap by", "$40,560", "Project cap: $940,000 in all"]
  expect tab.texts(css(".legend li")).last() == "Overhead $295,389"
}

test "on a tie, the headline is the project's" {
  expect headline_room(open_capped(yearly: "268,024"))[..2]
    == ["Left under the project cap", "$19,440"]
}

test "the years grow together, and one is held at its ceiling while the others go on" {
  tab = open_capped(yearly: "250,000")
  tab.click("Lab supplies")
  expect figures(tab) == ["$7,000 → $12,563", "$5,000 → $10,563", "$3,000 → $4,416"]
  expect answer(tab) == [
    "Add up to $5,563 in every year",
    "That adds $12,542 of direct costs and $6,898 of overhead, and leaves $0 under the project cap, "
      + "and $39,867 in year 1, $12,420 in year 2 and $0 in year 3 under the yearly cap. "
      + "The project cap stops it in years 1 and 2. The yearly cap stops it in year 3.",
  ]

  tab.click("Make this change")
  expect request(tab) == "$1,000,000" and answer(tab)[0] == "No room to grow"
  expect rooms(tab)
    == ["Project: $0 left", "Year 1: $39,867 left", "Year 2: $12,420 left", "Year 3: $0 left"]
  tab.click("Undo")
  expect request(tab) == "$980,560"

  tab.click("Amara Okafor")
  expect figures(tab)
    == ["1.5 months → 1.78 months", "1 month → 1.28 months", "2 months → 2.06 months"]
  expect answer(tab)[1].contains("leaves $334 under the project cap")
}

test "while the project fits, only the years that are over are cut" {
  tab = open_capped(yearly: "225,000")
  tab.click(lakeshore)
  expect figures(tab) == ["$35,000", "$45,000 → $37,983", "$30,000 → $6,416"]
  expect answer(tab)[0] == "Cut up to $23,584 in years 2 and 3"
  expect answer(tab)[1].ends_with("The yearly cap calls for the cut in years 2 and 3.")

  tab.click(role(:button, "Year 1"))
  expect answer(tab) == [
    "Add $19,440 in year 1",
    "That adds $19,440 of direct costs and $0 of overhead, and leaves $0 under the project cap, "
      + "and $990 in year 1 under the yearly cap. The project cap stops it in year 1. "
      + "Years 2 and 3 are still over the yearly cap.",
  ]
}

test "over both caps, the years are cut together, and each to no more than its ceiling" {
  tab = open_capped(yearly: "225,000", project: "940,000")
  tab.click(lakeshore)
  expect figures(tab) == ["$35,000 → $26,512", "$45,000 → $36,512", "$30,000 → $6,416"]
  expect answer(tab)[1].ends_with(
    "The project cap calls for the cut in years 1 and 2. The yearly cap calls for the cut in year 3."
  )
  tab.click("Make this change")
  expect request(tab) == "$940,000"

  tab.click("Undo")
  tab.click("Graduate tuition")
  expect figures(tab) == ["$18,000 → $4,480", "$18,700 → $5,180", "$19,400 → $5,880"]
  expect answer(tab)[0] == "Cut $13,520 in every year"
  expect answer(tab)[1].ends_with(
    "Year 3 is still over the yearly cap. Even with nothing here, year 3 would be $4,184 over."
  )
}

test "no change is offered if emptying the chosen years leaves the project over" {
  tab = open_capped(yearly: "225,000", project: "940,000")
  tab.click(lakeshore)
  tab.click(role(:button, "Year 1"))
  expect answer(tab) == [
    "Cutting this isn't enough",
    "With nothing here in year 1, the project is still $5,560 over its cap. As it is, the budget has "
      + "$20,430 in year 1 under the yearly cap. Years 2 and 3 are still over the yearly cap.",
  ]
  expect not tab.is_visible("Make this change") and tab.count(css(".growth.over")) == 1
}

test "on a wide screen, the click that enters a yearly cap still reaches its target" {
  tab = open_tab("/")
  tab.resize(1280, 800)
  go_to(tab, "Terms")
  before = tab.bounding_box("Yearly cap")
  tab.type("Yearly cap", each("250,000", "300,000", "225,000"))
  tab.point_at(role(:checkbox, "Tuition"), 8.0, 8.0)
  tab.pointer_down()
  expect tab.bounding_box("Yearly cap").y == before.y
  tab.pointer_up()
  expect rooms(tab).size == 4 and tab.is_checked(role(:checkbox, "Tuition"))
}

test "the headline moves on when its year is dropped, or its cap is turned off" {
  tab = open_capped(yearly: "225,000")
  go_to(tab, "Terms")
  tab.type("Length", "2 years")
  expect headline_room(tab)[..2] == ["Over year 2's cap by", "$7,017"] and rooms(tab).size == 3
  set_term(tab, "Yearly cap", "")
  expect headline_room(tab) == ["Left under the cap", "$377,575", "Cap: $1,000,000 in all"]
  expect rooms(tab).is_empty()
}

test "with or without a yearly cap, a cut names just the years that have something to cut" {
  yearly = each("300,000", "")
  tab = open_capped(yearly: yearly, project: "970,000")
  for (line, amount, years) in [
    ("Sensor buoys", "$10,560", "year 1"),
    ("Northern Water Institute", "$3,407", "years 2 and 3"),
  ] {
    tab.click(line)
    expect answer(tab)[0] == "Cut {amount} in {years}"
    expect yearly == "" or answer(tab)[1].ends_with("The project cap calls for the cut in {years}.")
  }

  tab.click("Lab supplies")
  expect answer(tab)[0] == "Cut $2,271 in every year"
}

test "an addition names just the years that have time left" {
  tab = open_tab("/")
  tab.click("Postdoctoral researcher")
  expect answer(tab)[0] == "Add 1.95 months in year 1"
  expect answer(tab)[1].ends_with("Another 0.01 months in year 1 wouldn't fit.")
}
