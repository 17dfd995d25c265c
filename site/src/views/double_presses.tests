// Two quick presses take only the advice that was read.
import test_tabs { BrowserTab, css, open_tab, wait }
import ../example { example_budget }
import ../helpers/editing { open_capped }
import ../helpers/reading { entered, number_in, proposed_numbers, request }
import ../helpers/saving { has_stored, store_budget }

with test_tabs

test "a double click makes the cut, and doesn't go on to add to another year" {
  (line, unit, expected, total) = each(
    ("Lakeshore State University", "dollars", "35,000 37,983 6,416", "$949,959"),
    ("Postdoctoral researcher", "months", "6.00 10.93 8.53", "$933,060"),
  )
  tab = open_capped(yearly: "225,000", line: line)
  tab.resize(1400, 900)
  tab.double_click("Make this change")
  expect entered(tab, line, unit).join(" ") == expected and request(tab) == total
  tab.click("Undo")
  expect request(tab) == "$980,560"
}

test "after a double click on Make this change, a later click takes the next advice" {
  tab = open_capped(yearly: "225,000", line: "Lakeshore State University")
  tab.resize(1400, 900)
  tab.double_click("Make this change")
  wait(2s)
  tab.click("Make this change")
  expect entered(tab, "Lakeshore State University", "dollars") == ["55,430", "37,983", "6,416"]
  expect request(tab) == "$970,389"
}

test "two quick clicks count as a double click, even if the hand moves between them" {
  tab = open_capped(yearly: "225,000", line: "Lakeshore State University")
  tab.resize(1400, 900)
  for x in [20.0, 40.0] {
    tab.point_at("Make this change", x, 10.0)
    tab.pointer_down()
    tab.pointer_up()
    wait(200ms)
  }

  expect request(tab) == "$949,959"
}

test "the keyboard stays on Make this change, and can take the next advice" {
  tab = open_capped(yearly: "225,000", line: "Lakeshore State University")
  tab.resize(1400, 900)
  tab.press_in("Make this change", "enter")
  expect request(tab) == "$949,959" and tab.is_focused("Make this change")
  tab.press("enter")
  expect request(tab) == "$970,389"
}

type TwoPresses = double_click | double_tap

// Both land on the same spot, whatever the first has put there.
fn TwoPresses.make(self, tab: BrowserTab, target: Str) {
  if self == :double_click { return tab.double_click(target) }

  tab.hover(target)
  box = tab.bounding_box(target)
  for _ in 0..2 {
    whole = tab.bounding_box(css("main"))
    tab.finger_down(css("main"), box.x + 20.0 - whole.x, box.y + box.height / 2.0 - whole.y)
    tab.finger_up()
  }
}

test "under any caps, two quick presses give any line the figures that were shown, in one step" {
  set_time_limit(120s)
  var budget = example_budget()
  budget.set_caps(each(:off, :dollars(970_000), :dollars(1_000_000)), :dollars(240_000))
  if budget.terms.caps.project != :off and each(false, true) { budget.terms.caps.yearly = :off }
  (tab, presses) = (open_tab("/"), each(TwoPresses.double_tap, :double_click))
  tab.resize(1400, 1000)
  store_budget(tab, budget)

  for line in budget.lines {
    tab.click("{line.name}")
    if not tab.is_visible("Make this change") { continue }
    shown = proposed_numbers(tab)
    presses.make(tab, "Make this change")
    unit = if line.is_person() { "months" } else { "dollars" }
    expect entered(tab, "{line.name}", unit).map(number_in) == shown
    tab.click("Undo")
    expect has_stored(tab, budget)
  }
}

test "two quick presses that end the typing don't take the advice that the first brings up" {
  tab = open_tab("/")
  tab.resize(1400, 1000)
  tab.type("Sensor buoys, dollars in year 2", "440")
  each(TwoPresses.double_tap, :double_click).make(tab, css(".growth .typing"))
  expect entered(tab, "Sensor buoys", "dollars") == ["32,000", "440", "0"]
  expect tab.is_visible("Make this change")
}
