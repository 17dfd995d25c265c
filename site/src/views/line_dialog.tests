import test_tabs { BrowserTab, css, open_tab }
import ../helpers/editing { enter, go_to, set_length }
import ../helpers/reading { example_headline, headline, rows }
import ../helpers/saving { store_budget }
import ../rules/budget { max_lines }
import ../rules/samples { budget_of, expense, professor, usual }

with test_tabs

fn begin_technician() -> BrowserTab {
  tab = open_tab("/")
  tab.click("Add person")
  tab.type("Name", "Technician")
  tab.type("Role", "Staff, with 35% benefits")
  tab.type("Salary in year 1 ($)", "$48,000")
  tab.type("Months in year 2", "2.5")
  tab
}

fn problems(tab: BrowserTab) -> List<Text> { tab.texts(css(".field-error, .form-error")) }

test "a new person is costed, listed with the people, and chosen" {
  tab = begin_technician()
  tab.click("Save")
  expect tab.texts(css(".line-name button"))[3] == "Technician"
  expect rows(tab, ".working")[1..4]
    == ["Months used 0 of 12 2.5 of 12 0 of 12", "Pay $0 $10,300 $0", "Benefits, 35% $0 $3,605 $0"]
  expect headline(tab) == ["$699,076", "$303,037", "$1,002,113", "$2,113"]
}

test "the form refuses more months than are available, and keeps what was typed" {
  tab = begin_technician()
  tab.type("Months available in year 2", "2")
  tab.click("Save")
  expect problems(tab) == ["That's more than the 2 months available in year 2."]

  tab.type("Months available in year 2", "2.5")
  tab.click("Save")
  expect headline(tab)[0] == "$699,076"
}

test "a person's form refuses a salary with cents, and more than twelve months" {
  tab = open_tab("/")
  tab.click("Edit")
  enter(tab, "Salary in year 1 ($)", "135,000.50")
  expect problems(tab) == ["This must be whole dollars, from 0 to 99,999,999."]

  tab.type("Salary in year 1 ($)", "135,000")
  enter(tab, "Months in year 1", "13")
  expect problems(tab) == ["Enter from 0 to 12 months."]
  tab.click("Cancel")
  expect headline(tab) == example_headline and tab.is_disabled("Undo")
}

test "available time can't be cut below what's already budgeted" {
  tab = open_tab("/")
  tab.click("Edit")
  tab.type("Months available in year 3", "1")
  tab.click("Save")
  expect problems(tab) == ["That's more than the 1 month available in year 3."]
  tab.click("Cancel")
  expect rows(tab, ".working")[1] == "Months used 1.5 of 3 1 of 3 2 of 3"
}

test "a form that's abandoned leaves nothing behind, and an empty one isn't saved" {
  tab = begin_technician()
  tab.press("escape")
  expect headline(tab) == example_headline
  tab.click("Add person")
  tab.click("Save")
  expect problems(tab).size == 2
}

test "a partner can't get a second threshold by being added again" {
  tab = open_tab("/")
  tab.click("Add partner")
  tab.type(
    "Name",
    each(
      "lakeshore  state university",
      "Lakeshore\u{200b} State University",
      "LakeshoreState University",
    ),
  )
  tab.type("Year 3 ($)", "60,000")
  tab.click("Save")
  expect problems(tab)[0].starts_with("Another line has that name.")

  tab.type("Name", "Harbor College")
  tab.click("Save")
  expect rows(tab, ".working")[1] == "Overhead base $0 $0 $50,000"
}

test "saving a line unchanged changes nothing" {
  tab = open_tab("/")
  tab.click(
    each("Amara Okafor", "Graduate assistant", "Graduate tuition", "Northern Water Institute")
  )
  before = tab.screen()
  tab.click("Edit")
  tab.click("Save")
  expect tab.screen() == before
}

test "equipment that's changed to supplies starts to bear overhead" {
  tab = open_tab("/")
  tab.click("Sensor buoys")
  tab.click("Edit")
  tab.type("Kind", "Supplies")
  tab.click("Save")
  expect headline(tab)[1] == "$312,989"
}

test "a form that was left open doesn't undo another tab's edit" {
  (first, second) = (open_tab("/"), open_tab("/"))
  first.click("Edit")
  enter(second, "Amara Okafor, months in year 1", "2")
  first.click("Save")
  expect problems(first) == ["That line has been changed or removed in another tab."]
  first.click("Cancel")
  expect first.value("Amara Okafor, months in year 1") == "2.00"
}

test "a new person has no time in a year that's added later, until it's entered" {
  tab = begin_technician()
  tab.click("Save")
  set_length(tab, "4 years")
  enter(tab, "Technician, months in year 4", "1")
  expect tab.has_text(css(".toast"), "0 months available in year 4. Press Edit to change that.")

  tab.click("Edit")
  enter(tab, "Months available in year 4", "6")
  enter(tab, "Technician, months in year 4", "1")
  expect rows(tab, ".working")[1] == "Months used 0 of 12 2.5 of 12 0 of 12 1 of 6"
}

test "the browser asks before a half-filled form is lost" {
  tab = begin_technician()
  tab.reload()
  expect tab.browser_messages() == ["Leave site?"]
}

test "the browser doesn't ask about a half-filled form that has been canceled" {
  tab = begin_technician()
  tab.click("Cancel")
  tab.reload()
  expect tab.browser_messages().is_empty()
}

fn listed(tab: BrowserTab) -> List<Text> { tab.texts(css(".listed :is(p, li)")) }

const listed_partners: List<Text> = [
  "Each partner belongs on one line. The budget already has:",
  "Lakeshore State University",
  "Northern Water Institute",
]

test "the forms that add a partner or a person list those that the budget has" {
  tab = open_tab("/")
  tab.click("Add partner")
  expect listed(tab) == listed_partners and tab.is_focused("Name")

  tab.click("Cancel")
  tab.click("Add person")
  expect listed(tab) == [
    "Each person belongs on one line. The budget already has:",
    "Amara Okafor",
    "Postdoctoral researcher",
    "Graduate assistant",
  ]
}

test "the form for an expense lists the budget's partners while its kind is a partner" {
  tab = open_tab("/")
  tab.click("Add expense")
  expect listed(tab).is_empty()
  tab.type("Kind", "Partner")
  expect listed(tab) == listed_partners and tab.value("Kind") == "partner"
  tab.type("Kind", "Travel")
  expect listed(tab).is_empty()
}

test "in a new budget, the forms that add a partner or a person list nobody" {
  tab = open_tab("/")
  tab.click("Start your own")
  go_to(tab, "Lines")
  tab.click(each("Add partner", "Add person"))
  expect tab.is_visible("Save") and listed(tab).is_empty()
}

test "Save stays on the screen however long the list is" {
  set_time_limit(120s)
  is_person = each(true, false)
  lines = List.filled_by(max_lines - 1, number => {
    name = "{"Llanfairpwllgwyngyll".repeat(4)} {number}"
    if is_person { professor(name, 0) } else { expense(name, :partner, 0, 0, 0) }
  })

  tab = open_tab("/")
  tab.resize(375, 600)
  store_budget(tab, budget_of(Terms { ..usual, year_count: 5 }, lines))
  tab.click(if is_person { "Add person" } else { "Add partner" })
  save = tab.bounding_box("Save")
  expect 0.0 <= save.y and save.y + save.height <= 600.0
  expect tab.count(css(".listed li")) == lines.size
    and not tab.overflows_horizontally(css(".listed ul"))
}
