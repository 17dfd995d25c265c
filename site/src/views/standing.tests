import test_tabs { BrowserTab, css, open_tab }
import ../helpers/editing { enter, go_to, open_capped, set_caps, set_term }
import ../helpers/reading { example_headline, headline, request, rooms, widths }

with test_tabs

test "the totals, and each category's share of the cap" {
  tab = open_tab("/")
  expect headline(tab) == example_headline
  expect tab.texts(css(".standing li")) == [
    "Salaries $341,685",
    "Benefits $68,386",
    "Equipment $32,000",
    "Travel $20,000",
    "Tuition $56,100",
    "Supplies $15,000",
    "Partners $152,000",
    "Overhead $295,389",
  ]
  expect widths(tab, ".cap-bar .bar")
    == ["34.17%", "6.84%", "3.2%", "2%", "5.61%", "1.5%", "15.2%", "29.54%"]
  expect tab.is_visible("Left under the cap") and tab.is_visible("Cap: $1,000,000 in all")
}

test "a yearly cap shows what each year has left, and heads that with the costliest" {
  tab = open_tab("/")
  expect tab.count(css(".each-room")) == 0

  set_caps(tab, yearly: "225,000", project: "")
  expect rooms(tab) == ["Year 1: $20,430 left", "Year 2: over by $7,017", "Year 3: over by $23,584"]
  expect tab.is_visible("Over the cap by") and headline(tab)[3] == "$23,584"

  set_caps(tab, yearly: "232,017", project: "")
  expect rooms(tab) == ["Year 1: $27,447 left", "Year 2: $0 left", "Year 3: over by $16,567"]
  expect tab.count(css(".each-room .is-over")) == 1
}

fn headline_room(tab: BrowserTab) -> List<Text> { tab.texts(css(".room :is(dt, dd), .cap-label")) }

test "with both caps, each one's room is shown, and the headline and the bar are for the least" {
  tab = open_capped(yearly: "250,000")
  expect rooms(tab) == [
    "Project: $19,440 left",
    "Year 1: $45,430 left",
    "Year 2: $17,983 left",
    "Year 3: $1,416 left",
  ]
  expect headline_room(tab) == [
    "Left under year 3's cap",
    "$1,416",
    "Yearly cap: $250,000 of direct costs a year. This is year 3, the costliest.",
  ]
  expect widths(tab, ".cap-bar .bar") == ["54.32%", "11.36%", "3.2%", "7.76%", "1.2%", "21.6%"]

  set_term(tab, "Yearly cap", "225,000")
  expect headline_room(tab)[..2] == ["Over year 3's cap by", "$23,584"]
  set_term(tab, "Project cap", "940,000")
  expect headline_room(tab)
    == ["Over the project cap by", "$40,560", "Project cap: $940,000 in all"]
  expect tab.texts(css(".legend li")).last() == "Overhead $295,389"
}

test "on a tie between the caps, the headline is the project's" {
  expect headline_room(open_capped(yearly: "268,024"))[..2]
    == ["Left under the project cap", "$19,440"]
}

test "on a tie between two years, the headline is the earlier one's" {
  tab = open_capped(yearly: "250,000")
  enter(tab, "Sensor buoys, dollars in year 2", "16567")
  expect request(tab) == "$997,127"
  expect rooms(tab) == [
    "Project: $2,873 left",
    "Year 1: $45,430 left",
    "Year 2: $1,416 left",
    "Year 3: $1,416 left",
  ]
  expect headline_room(tab)[..2] == ["Left under year 2's cap", "$1,416"]
}

test "the headline moves on when its year is dropped, or its cap is turned off" {
  tab = open_capped(yearly: "225,000")
  go_to(tab, "Terms")
  tab.type("Length", "2 years")
  expect headline_room(tab)[..2] == ["Over year 2's cap by", "$7,017"] and rooms(tab).size == 3
  set_term(tab, "Yearly cap", "")
  expect headline_room(tab) == ["Left under the cap", "$377,575", "Cap: $1,000,000 in all"]
  expect rooms(tab).is_empty()
}
