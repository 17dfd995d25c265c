import test_tabs { BrowserTab, css, open_tab, role, wait }
import ../reading { go_to, headline }

with test_tabs

const long_title =
  "Collaborative Research: Forecasting Harmful Algal Blooms in the Great Lakes with Sensor Buoys"

const supplies = "Lab supplies, dollars in year 1"
const postdoc = "Postdoctoral researcher, months in year 1"

fn open_wide(browser: Str = "tab") -> BrowserTab {
  tab = open_tab("/", browser: browser)
  tab.resize(1400, 900)
  tab
}

fn scroll_to_foot(tab: BrowserTab) {
  tab.scroll_by(css("html"), 0.0, 2000.0)
  wait(1s)
}

test "at the foot of the page, the click that ends the typing moves the line" {
  tab = open_wide()
  if each(false, true) { tab.resize(1920, 1000) }
  tab.click(postdoc)
  scroll_to_foot(tab)
  tab.type(postdoc, "8")
  tab.click("A year later")
  expect [1, 2, 3].map(year => tab.value("Postdoctoral researcher, months in year {year}"))
    == ["0.00", "8.00", "12.00"]
  expect headline(tab)[2] == "$880,066"
  expect tab.has_text(css(".toast"), "year 3's 12 months were dropped")
}

test "the click that ends a title that wraps unticks Travel" {
  tab = open_wide()
  go_to(tab, "Terms")
  tab.type("Title", long_title)
  tab.click(role(:checkbox, "Travel"))
  expect tab.texts(css("h1")) == [long_title] and not tab.is_checked(role(:checkbox, "Travel"))
  expect headline(tab)[2] == "$969,560"
}

test "the click that ends the typing in a sorted table chooses the line that was pressed" {
  tab = open_wide()
  tab.click(role(:button, "Total"))
  tab.type(supplies, "70000")
  tab.click("Sensor buoys")
  expect tab.texts(css("aside h2")) == ["Sensor buoys"] and headline(tab)[2] == "$1,078,210"
}

test "a click on an Undo that's grayed out enters the figure, and doesn't take it back" {
  tab = open_wide()
  tab.type(supplies, "70000")
  expect tab.is_disabled("Undo")
  (undo, top) = (tab.bounding_box("Undo"), tab.bounding_box(css(".masthead")))
  tab.point_at(css(".masthead"), undo.x - top.x + 10.0, undo.y - top.y + 10.0)
  tab.pointer_down()
  tab.pointer_up()
  wait(1s)
  expect headline(tab)[2] == "$1,078,210"
}

test "the click that ends the typing can rescue the save that the figure replaces" {
  tab = open_wide()
  tab.store(each(:unsent, :local), "grant-budget", "damaged")
  tab.reload()
  tab.type(supplies, "70000")
  tab.click("Save it to a file")
  expect tab.downloads().map(file => file.text()) == ["damaged"]
  expect headline(tab)[2] == "$1,078,210"
}
