import random
import test_tabs { BrowserTab, css, open_tab, role }
import ../example { example_budget }
import ../helpers/editing { enter, go_to }
import ../helpers/reading { dates, example_dates, example_headline, headline, request }
import ../helpers/saving { has_stored, store_budget }

with test_tabs

fn open_terms() -> BrowserTab {
  tab = open_tab("/")
  go_to(tab, "Terms")
  tab
}

test "each term changes the total as it should" {
  (field, text, total) = each(
    ("Yearly raise, from year 2", "0", "$959,665"),
    ("Postdoc benefits", "20", "$970,602"),
    ("Overhead rate", "52.5", "$967,133"),
    ("Partner threshold", "25,000", "$957,460"),
  )
  tab = open_terms()
  enter(tab, field, text)
  expect request(tab) == total
}

test "overhead is charged on just the categories that are ticked" {
  tab = open_terms()
  tab.click(role(:checkbox, "Tuition"))
  tab.click(role(:checkbox, "Travel"))
  expect request(tab) == "$1,000,415"
}

test "a rate can have a percent sign after it" {
  tab = open_terms()
  enter(tab, "Overhead rate", "54.5%")
  expect headline(tab)[1..3] == ["$292,704", "$977,875"]
}

test "a cap can limit direct costs, in all or in each year" {
  tab = open_terms()
  tab.click("Direct costs, over the whole project")
  expect headline(tab)[3] == "$314,829"

  enter(tab, "Yearly cap", "250,000")
  enter(tab, "Project cap", "")
  expect headline(tab)[3] == "$1,416"
  expect tab.has_text(css(".cap-label"), "This is year 3, the costliest.")
  expect tab.texts(css(".standing li b"))
    == ["$135,795", "$28,389", "$8,000", "$19,400", "$3,000", "$54,000"]
}

const no_cap_left = "A budget needs a project cap or a yearly cap, so they can't both be off."

test "the only cap can't be emptied" {
  tab = open_terms()
  enter(tab, "Project cap", "")
  go_to(tab, "Lines")
  expect tab.is_visible("Project cap: {no_cap_left}") and headline(tab) == example_headline
}

test "either cap can be off, but not both" {
  tab = open_terms()
  enter(tab, "Yearly cap", "250,000")
  (first, second, kept) =
    each(("Project cap", "Yearly cap", "250,000"), ("Yearly cap", "Project cap", "1,000,000"))
  enter(tab, first, "")

  tab.type(second, "")
  tab.press("ctrl+p")
  expect tab.is_visible("{second}: {no_cap_left} Nothing was printed.")
  tab.press("enter")
  expect tab.is_visible("{second}: {no_cap_left}")
  expect tab.value(first) == "" and tab.value(second) == kept
}

test "two tabs can't each turn one of the caps off" {
  tab = open_terms()
  enter(tab, "Yearly cap", "250,000")
  var theirs = example_budget()
  theirs.set_caps(:off, :dollars(250_000))
  store_budget(tab, theirs, is_heard: false)

  enter(tab, "Yearly cap", "")
  expect tab.is_visible("Yearly cap: {no_cap_left}")
  expect has_stored(tab, theirs)
}

test "a year that's dropped keeps its figures until it's brought back" {
  tab = open_terms()
  tab.type("Length", "2 years")
  expect request(tab) == "$622,425"

  go_to(tab, "Lines")
  tab.click(each("Amara Okafor", "Lab supplies"))
  tab.click("Edit")
  tab.click("Save")
  go_to(tab, "Terms")
  tab.type("Length", "3 years")
  expect headline(tab) == example_headline
}

test "the project's details head the page, even one that's left without pressing Enter" {
  tab = open_terms()
  enter(tab, "First month", "2028-01")
  enter(tab, "Investigator", "Dr. Lin")
  enter(tab, "Sponsor", "")
  tab.type("Title", "Tides")
  go_to(tab, "Lines")
  expect tab.texts(css("h1")) == ["Tides"] and tab.is_visible("Dr. Lin · Jan 2028 – Dec 2030")
}

test "each role keeps a benefit rate of its own" {
  tab = open_terms()
  fields = ["Faculty benefits", "Postdoc benefits", "Staff benefits", "Student benefits"]
  for index, field in fields { enter(tab, field, "{index + 1}") }

  tab.reload()
  go_to(tab, "Terms")
  expect fields.map(field => tab.value(field)) == ["1.00", "2.00", "3.00", "4.00"]
}

const month_problem = "First month: Enter a month in the years 2000 to 2099."

// Types a key at a time over the year, and stays in the field.
fn type_year(tab: BrowserTab, year: Str) {
  tab.press_in("Sponsor", "tab")
  tab.press("right")
  for digit in year.chars { tab.press("{digit}") }
}

test "typing a year over the first month's is one step of Undo" {
  tab = open_terms()
  type_year(tab, "2028")
  tab.click("Sponsor")
  expect dates(tab) == "Jul 2028 – Jun 2031"
  tab.click("Undo")
  expect dates(tab) == example_dates and tab.is_disabled("Undo")
}

test "a first month outside 2000 to 2099 stops a print, and is refused" {
  tab = open_terms()
  type_year(tab, each("28", "1999", "2100"))
  if each(true, false) { tab.click("Print") } else { tab.press("ctrl+p") }
  expect tab.is_visible("{month_problem} Nothing was printed.") and tab.count(css(".year")) == 0

  tab.click("Sponsor")
  expect tab.is_visible(month_problem) and tab.value("First month") == "2027-07"
  expect dates(tab) == example_dates and tab.is_disabled("Undo")
}

test "a first month that Enter refuses is named once, and stays to be put right" {
  tab = open_terms()
  type_year(tab, "28")
  tab.press("enter")
  expect tab.is_visible(month_problem) and tab.value("First month") == "0028-07"
  tab.click("Sponsor")
  expect tab.count(css(".toast")) == 1 and tab.value("First month") == "2027-07"
}

test "the first month can be in 2000 or 2099, and a print has a year that's still being typed" {
  (tab, year) = (open_terms(), each(2000, 2099))
  type_year(tab, "{year}")
  tab.press("ctrl+p")
  expect tab.texts(css(".year h2"))[0] == "Year 1 Jul {year} – Jun {year + 1}"
}

const month_keys: List<Text> = [
  "0", "1", "2", "9", "2 0", "2 0 3 1", "up", "down", "left", "right", "backspace",
]

test "whatever keys edit the first month, the budget gets only the finished date, in one step" {
  set_time_limit(120s)
  var draws = random.new(each(1, 2, 3))
  tab = open_terms()
  for _ in 0..8 {
    type_year(tab, "")
    for _ in 0..=draws.below(4) {
      for key in month_keys[draws.below(month_keys.size)].words() {
        tab.press(key)
        expect dates(tab) == example_dates
      }
    }

    typed = tab.value("First month")
    if draws.below(2) == 0 { tab.press("enter") }
    tab.click("Sponsor")
    if typed.size == 7 and typed.starts_with("20") and typed != "2027-07" {
      expect tab.value("First month") == typed and dates(tab).contains("{typed[..4]} –")
      tab.click("Undo")
    }

    expect tab.value("First month") == "2027-07" and dates(tab) == example_dates
    expect tab.is_disabled("Undo")
  }
}
