// Advice that some typing, or another tab's save, has put out of date is never taken.
import test_tabs { css, open_tab, role, wait }
import ../example { example_budget }
import ../helpers/editing { go_to, open_capped }
import ../helpers/reading { answer, example_headline, headline, request }
import ../helpers/saving { has_stored, store_budget }

with test_tabs

test "a figure that's still being typed is counted, so the change doesn't go over the cap" {
  tab = open_tab("/")
  tab.click("Sensor buoys")
  tab.click(role(:button, "Year 1"))
  expect answer(tab)[0] == "Add $19,440 in year 1"
  tab.type("Sensor buoys, dollars in year 2", "440")
  tab.click(css("small", text: "Press Enter to count the figure that you're typing."))
  expect answer(tab)[0] == "Add $19,000 in year 1"
  tab.click("Make this change")
  expect tab.value("Sensor buoys, dollars in year 1") == "51,000"
  expect request(tab) == "$1,000,000"
}

test "a year that another tab has dropped isn't grown" {
  tab = open_tab("/")
  tab.click("Sensor buoys")
  tab.click(role(:button, "Year 3"))
  var shorter = example_budget()
  shorter.terms.year_count = 2
  store_budget(tab, shorter, is_heard: false)
  tab.click("Make this change")

  go_to(tab, "Terms")
  tab.type("Length", "3 years")
  expect headline(tab) == example_headline
}

test "a press under advice to add doesn't cut the line" {
  tab = open_tab("/")
  tab.click("Sensor buoys")
  tab.click(role(:button, "Year 1"))
  tab.type("Sensor buoys, dollars in year 2", "40,000")
  expect answer(tab)[0] == "Add $19,440 in year 1"
  tab.click(css(".growth > :last-child"))
  expect tab.value("Sensor buoys, dollars in year 1") == "32,000"
  expect answer(tab)[0] == "Cut $20,560 in year 1"
}

type Meanwhile = typed_here | typed_on_another_line | saved_elsewhere

test "whatever has made the advice stale, a click or a tap makes no change that wasn't shown" {
  tab = open_tab("/")
  tab.click("Sensor buoys")
  tab.click(role(:button, "Year 1"))
  match each(Meanwhile.typed_here, :typed_on_another_line, :saved_elsewhere) {
    :typed_here => tab.type("Sensor buoys, dollars in year 2", "440")
    :typed_on_another_line => tab.type("Lab supplies, dollars in year 2", "0")
    :saved_elsewhere => {
      var tighter = example_budget()
      tighter.set_caps(:dollars(970_000), :off)
      store_budget(tab, tighter, is_heard: false)
    }
  }

  foot = css(".growth > :last-child")
  if each(true, false) { tab.click(foot) } else { tab.tap(foot) }
  expect tab.value("Sensor buoys, dollars in year 1") == "32,000"
  expect tab.value("Lab supplies, dollars in year 1") == "7,000"

  // The advice is now up to date, and a later click takes it.
  wait(1s)
  tab.click("Make this change")
  expect headline(tab)[3] == "$0"
}

test "Make this change comes back however the typing ends" {
  tab = open_tab("/")
  tab.type("Lab supplies, dollars in year 1", each("7,000", "7,001", "lots"))
  expect not tab.is_visible("Make this change")
  if each(some("enter"), some("tab"), none) is some(key) {
    tab.press(key)
  } else {
    var without = example_budget()
    without.remove(7)
    store_budget(tab, without)
  }

  expect tab.is_visible("Make this change")
}

test "Make this change comes back even if the browser's own undo has typed in another field" {
  tab = open_tab("/")
  tab.type("Amara Okafor, months in year 1", "2028")
  tab.click("Lab supplies, dollars in year 1")

  // The undo does this to the field that was left, and the focus stays where it is.
  tab.fire_event("Amara Okafor, months in year 1", "input")
  expect not tab.is_visible("Make this change")
  tab.press(each("enter", "tab"))
  expect tab.is_visible("Make this change")
}

test "under a yearly cap, a change isn't made if another tab has put a different year over" {
  tab = open_capped(yearly: "240,000", project: "", line: "Graduate tuition")
  expect answer(tab)[0] == "Cut $8,584 in year 3"

  var theirs = example_budget()
  theirs.set_caps(:off, :dollars(240_000))
  theirs.set_amount(7, 1, 15_000)
  store_budget(tab, theirs, is_heard: false)
  tab.click("Make this change")
  expect tab.is_visible("The budget has changed, so that advice no longer holds.")
  expect has_stored(tab, theirs)
}
