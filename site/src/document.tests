// Undo, saving in the browser, and two tabs at once.
import test_tabs { BrowserTab, css, open_tab }
import ./helpers/editing { enter }
import ./helpers/reading { example_headline, headline, request }
import ./helpers/saving { another_proposal, has_stored, store_budget }

with test_tabs

test "a double click removes one line, and Undo brings it back" {
  tab = open_tab("/")
  tab.click("Lab supplies")
  tab.double_click("Remove this line")
  tab.click("Remove")
  expect request(tab) == "$957,310"
  expect tab.texts(css("aside h2")) == ["Amara Okafor"]

  tab.click("Undo")
  expect headline(tab) == example_headline and tab.is_disabled("Undo")
  tab.click("Redo")
  expect request(tab) == "$957,310"
}

test "the keys undo and redo a line's growth" {
  tab = open_tab("/")
  tab.click("Make this change")
  tab.press("ctrl+z")
  expect headline(tab) == example_headline
  tab.press("ctrl+shift+z")
  expect headline(tab)[3] == "$754"
}

test "an edit that's refused, or changes nothing, leaves nothing to undo" {
  tab = open_tab("/")
  enter(tab, "Amara Okafor, months in year 1", "4")
  tab.click("Edit")
  tab.click("Save")
  expect tab.is_disabled("Undo")
}

test "Undo can't erase what another tab has saved" {
  (first, second) = (open_tab("/"), open_tab("/"))
  enter(first, "Lab supplies, dollars in year 1", "1")
  expect first.is_enabled("Undo")
  enter(second, "Lab supplies, dollars in year 2", "2")
  expect first.is_disabled("Undo")
}

test "Undo and Redo can't erase a save that this tab slept through" {
  (tab, button) = (open_tab("/"), each("Undo", "Redo"))
  enter(tab, "Lab supplies, dollars in year 1", "1")
  if button == "Redo" { tab.click("Undo") }

  var theirs = example_budget()
  theirs.heading.title = "Their work"
  store_budget(tab, theirs, is_heard: false)
  tab.click(button)
  tab.reload()
  expect tab.texts(css("h1")) == ["Their work"]
}

test "Undo and Redo still work when the browser can't save" {
  tab = open_tab("/")
  tab.set_storage_full(true)
  enter(tab, "Sensor buoys, dollars in year 2", "400")
  enter(tab, "Sensor buoys, dollars in year 3", "40")
  tab.click("Undo")
  expect request(tab) == "$980,960"
  tab.click("Redo")
  expect request(tab) == "$981,000"
}

test "agreeing to remove one person doesn't remove another proposal's" {
  tab = open_tab("/")
  tab.click("Remove this line")
  store_budget(tab, another_proposal())
  expect tab.is_visible("Remove Amara Okafor?")
  tab.click("Remove")
  expect tab.texts(css(".line-name button"))[0] == "Other 1"
  expect tab.is_visible("That line has been changed or removed in another tab.")
}

type LineEdit = months | dollars | growth | move | form | removal

// Takes every step of the edit but the last.
fn LineEdit.begin(self, tab: BrowserTab) {
  match self {
    :months => tab.type("Amara Okafor, months in year 1", "2")
    :dollars => tab.type("Sensor buoys, dollars in year 2", "900")
    :growth => tab.focus("Make this change")
    :move => tab.focus("A year later")
    :form => {
      tab.click("Edit")
      tab.type("Months in year 1", "2")
    }
    :removal => {
      tab.click("Remove this line")
      tab.focus("Remove")
    }
  }
}

test "no edit that was begun on one line lands on another" {
  tab = open_tab("/")
  each(LineEdit.months, :dollars, :growth, :move, :form, :removal).begin(tab)
  theirs = another_proposal()
  store_budget(tab, theirs, is_heard: each(true, false))
  tab.press("enter")
  expect has_stored(tab, theirs)
}

// A test can't kill the browser, but only this area outlasts that.
test "a change is saved where a crash can't take it" {
  tab = open_tab("/")
  enter(tab, "Lab supplies, dollars in year 1", "1")
  var edited = example_budget()
  edited.set_amount(7, 0, 1)
  expect has_stored(tab, edited)
}

test "edits in two tabs are both kept, and outlast a reload" {
  (first, second) = (open_tab("/"), open_tab("/"))
  first.type("Sensor buoys, dollars in year 2", "$1,000")
  enter(second, "Sensor buoys, dollars in year 3", "200")
  first.press_in("Sensor buoys, dollars in year 2", "enter")
  second.reload()
  expect request(first) == "$981,760" and request(second) == "$981,760"
}
