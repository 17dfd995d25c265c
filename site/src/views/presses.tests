// A click or a tap that ends some typing enters it, and still reaches what was pressed.
import test_tabs { BrowserTab, css, open_blank_tab, open_tab, role, wait }
import ../helpers/editing { go_to }
import ../helpers/reading { answer, entered, request, rooms }
import ../helpers/saving { store_text, stored_text }

with test_tabs

const long_title =
  "Collaborative Research: Forecasting Harmful Algal Blooms in the Great Lakes with Sensor Buoys"

const supplies = "Lab supplies, dollars in year 1"
const postdoc = "Postdoctoral researcher, months in year 1"

fn open_wide(browser: Str = "tab") -> BrowserTab {
  tab = open_tab("/", browser: browser)
  tab.resize(1400, 900)
  tab
}

fn scroll_to_foot(tab: BrowserTab) {
  tab.scroll_by(css("html"), 0.0, 2000.0)
  wait(1s)
}

test "at the foot of the page, the click that ends the typing moves the line" {
  tab = open_wide()
  if each(false, true) { tab.resize(1920, 1000) }
  tab.click(postdoc)
  scroll_to_foot(tab)
  tab.type(postdoc, "8")
  tab.click("A year later")
  expect entered(tab, "Postdoctoral researcher", "months") == ["0.00", "8.00", "12.00"]
  expect request(tab) == "$880,066"
  expect tab.has_text(css(".toast"), "year 3's 12 months were dropped")
}

test "at the foot of the page, the click that ends the typing still reaches its target" {
  tab = open_blank_tab()
  if each(false, true) { tab.add_touch_screen() }
  tab.visit("/")
  tab.resize(1280, 800)
  tab.click("Lab supplies")
  tab.scroll_by(css("html"), 0.0, 1000.0)
  wait(1s)
  before = tab.bounding_box(css("aside"))
  tab.type("Lab supplies, dollars in year 3", "9000000000000000")
  expect tab.bounding_box(css("aside")) == before
  tab.click(role(:button, "Year 2"))
  expect answer(tab)[0].ends_with("in year 2")
}

test "on a wide screen, the click that enters a yearly cap still reaches its target" {
  tab = open_tab("/")
  tab.resize(1280, 800)
  go_to(tab, "Terms")
  before = tab.bounding_box("Yearly cap")
  tab.type("Yearly cap", each("250,000", "300,000", "225,000"))
  tab.point_at(role(:checkbox, "Tuition"), 8.0, 8.0)
  tab.pointer_down()
  expect tab.bounding_box("Yearly cap").y == before.y
  tab.pointer_up()
  expect rooms(tab).size == 4 and tab.is_checked(role(:checkbox, "Tuition"))
}

test "the click that ends a title that wraps unticks Travel" {
  tab = open_wide()
  go_to(tab, "Terms")
  tab.type("Title", long_title)
  tab.click(role(:checkbox, "Travel"))
  expect tab.texts(css("h1")) == [long_title] and not tab.is_checked(role(:checkbox, "Travel"))
  expect request(tab) == "$969,560"
}

test "the click that ends the typing in a sorted table chooses the line that was pressed" {
  tab = open_wide()
  tab.click(role(:button, "Total"))
  tab.type(supplies, "70000")
  tab.click("Sensor buoys")
  expect tab.texts(css("aside h2")) == ["Sensor buoys"] and request(tab) == "$1,078,210"
}

test "a click on an Undo that's grayed out enters the figure, and doesn't take it back" {
  tab = open_wide()
  tab.type(supplies, "70000")
  expect tab.is_disabled("Undo")
  (undo, top) = (tab.bounding_box("Undo"), tab.bounding_box(css(".masthead")))
  tab.point_at(css(".masthead"), undo.x - top.x + 10.0, undo.y - top.y + 10.0)
  tab.pointer_down()
  tab.pointer_up()
  wait(1s)
  expect request(tab) == "$1,078,210"
}

test "the click that ends the typing can rescue the save that the figure replaces" {
  tab = open_wide()
  store_text(tab, each(:unsent, :local), "damaged")
  tab.reload()
  tab.type(supplies, "70000")
  tab.click("Save it to a file")
  expect tab.downloads().map(file => file.text()) == ["damaged"]
  expect request(tab) == "$1,078,210"
}

const terms_fields: List<Text> = [
  "Title", "Investigator", "Sponsor", "Project cap", "Yearly cap", "Salary limit",
  "Yearly raise, from year 2", "Faculty benefits", "Postdoc benefits", "Staff benefits",
  "Student benefits", "Overhead rate", "Partner threshold",
]

test "every text field in the terms is tried while the pointer is down" {
  tab = open_tab("/")
  go_to(tab, "Terms")
  expect tab.count(css(".terms input:not([type])")) == terms_fields.size
}

test "whatever field is being typed in, nothing changes while the pointer is down" {
  set_time_limit(120s)
  tab = open_wide()
  (part, text) = (each("Lines", "Terms"), each("2", "far too many"))
  go_to(tab, part)
  fields: List<Text> = if part == "Lines" { [postdoc, supplies] } else { terms_fields }
  for field in fields {
    tab.type(field, text)
    tab.hover(css("h1"))
    before = (tab.screen(), tab.bounding_boxes(css("button, input")))
    tab.pointer_down()
    wait(1s)
    expect (tab.screen(), tab.bounding_boxes(css("button, input"))) == before
    tab.pointer_up()
    expect tab.screen() != before.0

    // A refusal's message would otherwise fade during a later press.
    wait(6s)
  }
}

// Ways of typing whose entry shifts the page, or takes a control away.
type Typing = title_that_wraps | in_a_sorted_table | at_the_foot | refused_in_a_low_window

fn Typing.begin(self, tab: BrowserTab) {
  match self {
    :title_that_wraps => {
      go_to(tab, "Terms")
      tab.type("Title", long_title)
    }
    :in_a_sorted_table => {
      tab.click(role(:button, "Total"))
      tab.type(supplies, "70000")
    }
    :at_the_foot => {
      tab.click(postdoc)
      scroll_to_foot(tab)
      tab.type(postdoc, "8")
    }
    :refused_in_a_low_window => {
      tab.resize(1400, 560)
      tab.type(postdoc, "lots and lots")
    }
  }
}

fn Typing.controls(self) -> List<Text> {
  match self {
    :title_that_wraps => [
      role(:checkbox, "Tuition"), css("label", text: "Partners"),
      "Direct costs, over the whole project", "Overhead rate", role(:tab, "Lines"), "File", "Print",
    ]
    :in_a_sorted_table => [
      "Graduate tuition",
      "Sensor buoys, dollars in year 2",
      role(:button, "Overhead"),
      "Add partner",
    ]
    :at_the_foot => [
      "A year earlier", "Edit", role(:button, "Remove this line"), role(:button, "Year 2"),
    ]
    :refused_in_a_low_window => [role(:button, "Year 3"), "A year later"]
  }
}

test "a click or a tap that ends the typing does just what it would after Enter" {
  set_time_limit(120s)
  typing = each(Typing.title_that_wraps, :in_a_sorted_table, :at_the_foot, :refused_in_a_low_window)
  control = typing.controls()[each(0..typing.controls().size)]
  patient = open_wide(browser: "patient")
  typing.begin(patient)
  patient.press("enter")
  patient.focus(control)
  patient.click(control)
  expected = (patient.screen(), stored_text(patient))
  patient.close()

  for pointer in ["mouse", "finger"] {
    hasty = open_wide(browser: pointer)
    typing.begin(hasty)
    if pointer == "mouse" { hasty.click(control) } else { hasty.tap(control) }
    expect (hasty.screen(), stored_text(hasty)) == expected
    hasty.close()
  }
}

test "a click on a link that the entry takes away still counts" {
  tab = open_wide()
  tab.type(supplies, "70000")
  if each(true, false) { tab.click("Start your own") } else { tab.tap("Start your own") }
  expect tab.is_visible("Start a new budget?") and request(tab) == "$1,078,210"
}
