import random
import test_tabs { BrowserTab, css, open_tab }
import ../helpers/editing { go_to, open_terms }
import ../helpers/reading { dates, example_dates }

with test_tabs

const month_problem = "First month: Enter a month in the years 2000 to 2099."

// Types a key at a time over the year, and stays in the field.
fn type_year(tab: BrowserTab, year: Str) {
  tab.press_in("Sponsor", "tab")
  tab.press("right")
  for digit in year.chars { tab.press("{digit}") }
}

test "typing a year over the first month's is one step of Undo" {
  tab = open_terms()
  type_year(tab, "2028")
  tab.click("Sponsor")
  expect dates(tab) == "Jul 2028 – Jun 2031"
  tab.click("Undo")
  expect dates(tab) == example_dates and tab.is_disabled("Undo")
}

test "a first month outside 2000 to 2099 stops a print, and is refused" {
  tab = open_terms()
  type_year(tab, each("28", "1999", "2100"))
  if each(true, false) { tab.click("Print") } else { tab.press("ctrl+p") }
  expect tab.is_visible("{month_problem} Nothing was printed.") and tab.count(css(".year")) == 0

  tab.click("Sponsor")
  expect tab.is_visible(month_problem) and tab.value("First month") == "2027-07"
  expect dates(tab) == example_dates and tab.is_disabled("Undo")
}

test "a first month that Enter refuses is named once, and stays to be put right" {
  tab = open_terms()
  type_year(tab, "28")
  tab.press("enter")
  expect tab.is_visible(month_problem) and tab.value("First month") == "0028-07"
  tab.click("Sponsor")
  expect tab.count(css(".toast")) == 1 and tab.value("First month") == "2027-07"
}

test "the first month can be in 2000 or 2099, and a print has a year that's still being typed" {
  (tab, year) = (open_terms(), each(2000, 2099))
  type_year(tab, "{year}")
  tab.press("ctrl+p")
  expect tab.texts(css(".year h2"))[0] == "Year 1 Jul {year} – Jun {year + 1}"
}

const month_keys: List<Text> = [
  "0", "1", "2", "9", "2 0", "2 0 3 1", "up", "down", "left", "right", "backspace",
]

test "whatever keys edit the first month, the budget gets only the finished date, in one step" {
  set_time_limit(120s)
  var draws = random.new(each(1, 2, 3))
  tab = open_terms()
  for _ in 0..8 {
    type_year(tab, "")
    for _ in 0..=draws.below(4) {
      for key in month_keys[draws.below(month_keys.size)].words() {
        tab.press(key)
        expect dates(tab) == example_dates
      }
    }

    typed = tab.value("First month")
    if draws.below(2) == 0 { tab.press("enter") }
    tab.click("Sponsor")
    if typed.size == 7 and typed.starts_with("20") and typed != "2027-07" {
      expect tab.value("First month") == typed and dates(tab).contains("{typed[..4]} –")
      tab.click("Undo")
    }

    expect tab.value("First month") == "2027-07" and dates(tab) == example_dates
    expect tab.is_disabled("Undo")
  }
}

test "a first month that's half typed stops a print" {
  tab = open_tab("/")
  go_to(tab, "Terms")
  tab.type("First month", "2028-01")
  tab.press("backspace")
  tab.press("ctrl+p")
  expect tab.is_visible(
    "First month: Enter a month in the years 2000 to 2099. Nothing was printed."
  )
  expect tab.count(css(".year")) == 0
}
