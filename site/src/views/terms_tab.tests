import test_tabs { css, role }
import ../example { example_budget }
import ../helpers/editing { enter, go_to, open_terms }
import ../helpers/reading { example_headline, headline, request }
import ../helpers/saving { has_stored, store_budget }

with test_tabs

test "each term changes the total as it should" {
  (field, text, total) = each(
    ("Yearly raise, from year 2", "0", "$959,665"),
    ("Postdoc benefits", "20", "$970,602"),
    ("Overhead rate", "52.5", "$967,133"),
    ("Partner threshold", "25,000", "$957,460"),
  )
  tab = open_terms()
  enter(tab, field, text)
  expect request(tab) == total
}

test "overhead is charged on just the categories that are ticked" {
  tab = open_terms()
  tab.click(role(:checkbox, "Tuition"))
  tab.click(role(:checkbox, "Travel"))
  expect request(tab) == "$1,000,415"
}

test "a rate can have a percent sign after it" {
  tab = open_terms()
  enter(tab, "Overhead rate", "54.5%")
  expect headline(tab)[1..3] == ["$292,704", "$977,875"]
}

test "a cap can limit direct costs, in all or in each year" {
  tab = open_terms()
  tab.click("Direct costs, over the whole project")
  expect headline(tab)[3] == "$314,829"

  enter(tab, "Yearly cap", "250,000")
  enter(tab, "Project cap", "")
  expect headline(tab)[3] == "$1,416"
  expect tab.has_text(css(".cap-label"), "This is year 3, the costliest.")
  expect tab.texts(css(".standing li b"))
    == ["$135,795", "$28,389", "$8,000", "$19,400", "$3,000", "$54,000"]
}

const no_cap_left = "A budget needs a project cap or a yearly cap, so they can't both be off."

test "the only cap can't be emptied" {
  tab = open_terms()
  enter(tab, "Project cap", "")
  go_to(tab, "Lines")
  expect tab.is_visible("Project cap: {no_cap_left}") and headline(tab) == example_headline
}

test "either cap can be off, but not both" {
  tab = open_terms()
  enter(tab, "Yearly cap", "250,000")
  (first, second, kept) =
    each(("Project cap", "Yearly cap", "250,000"), ("Yearly cap", "Project cap", "1,000,000"))
  enter(tab, first, "")

  tab.type(second, "")
  tab.press("ctrl+p")
  expect tab.is_visible("{second}: {no_cap_left} Nothing was printed.")
  tab.press("enter")
  expect tab.is_visible("{second}: {no_cap_left}")
  expect tab.value(first) == "" and tab.value(second) == kept
}

test "two tabs can't each turn one of the caps off" {
  tab = open_terms()
  enter(tab, "Yearly cap", "250,000")
  var theirs = example_budget()
  theirs.set_caps(:off, :dollars(250_000))
  store_budget(tab, theirs, is_heard: false)

  enter(tab, "Yearly cap", "")
  expect tab.is_visible("Yearly cap: {no_cap_left}")
  expect has_stored(tab, theirs)
}

test "a year that's dropped keeps its figures until it's brought back" {
  tab = open_terms()
  tab.type("Length", "2 years")
  expect request(tab) == "$622,425"

  go_to(tab, "Lines")
  tab.click(each("Amara Okafor", "Lab supplies"))
  tab.click("Edit")
  tab.click("Save")
  go_to(tab, "Terms")
  tab.type("Length", "3 years")
  expect headline(tab) == example_headline
}

test "the project's details head the page, even one that's left without pressing Enter" {
  tab = open_terms()
  enter(tab, "First month", "2028-01")
  enter(tab, "Investigator", "Dr. Lin")
  enter(tab, "Sponsor", "")
  tab.type("Title", "Tides")
  go_to(tab, "Lines")
  expect tab.texts(css("h1")) == ["Tides"] and tab.is_visible("Dr. Lin · Jan 2028 – Dec 2030")
}

test "each role keeps a benefit rate of its own" {
  tab = open_terms()
  fields = ["Faculty benefits", "Postdoc benefits", "Staff benefits", "Student benefits"]
  for index, field in fields { enter(tab, field, "{index + 1}") }

  tab.reload()
  go_to(tab, "Terms")
  expect fields.map(field => tab.value(field)) == ["1.00", "2.00", "3.00", "4.00"]
}
