import test_tabs { BrowserTab, css, open_blank_tab, open_tab, role, wait }
import ../example { example_budget }
import ../helpers/editing { enter, go_to, open_capped, set_length }
import ../helpers/reading {
  answer, entered, example_headline, figures, headline, request, rooms, widths,
}
import ../helpers/saving { has_stored, store_budget }
import ../rules/units { Hundredths }

with test_tabs

test "a person's room to grow counts raises, benefits and overhead" {
  tab = open_tab("/")
  expect answer(tab) == [
    "Add 0.2 months in every year",
    "That adds $12,055 of direct costs and $6,631 of overhead, and leaves $754 under the cap. "
      + "Another 0.01 months in every year wouldn't fit.",
  ]
  expect figures(tab)
    == ["1.5 months → 1.7 months", "1 month → 1.2 months", "2 months → 2.2 months"]
  expect widths(tab, ".growth li:nth-child(2) .bar") == ["45.45%", "9.09%"]

  tab.double_click("Make this change")
  expect headline(tab) == ["$697,226", "$302,020", "$999,246", "$754"]
  expect tab.value("Amara Okafor, months in year 3") == "2.20"
  expect answer(tab)[0] == "No room to grow" and not tab.is_visible("Make this change")
}

test "a partner grows past its threshold, right up to the cap" {
  tab = open_tab("/")
  tab.click("Northern Water Institute")
  tab.click(role(:button, "Year 3"))

  // The first $8,000 bears $4,400 of overhead, and the rest none.
  expect answer(tab)[0] == "Add $15,040 in year 3"
  expect figures(tab) == ["$0", "$18,000", "$24,000 → $39,040"]
  tab.click("Make this change")
  expect headline(tab) == ["$700,211", "$299,789", "$1,000,000", "$0"]
  expect tab.is_visible("Left under the cap")
}

test "a person's time can run out before the money does" {
  tab = open_tab("/")
  tab.click("Graduate assistant")
  expect answer(tab) == ["No room to grow", "They have no more time available."]

  enter(tab, "Lakeshore State University, dollars in year 2", "0")
  tab.click("Postdoctoral researcher")
  expect answer(tab)[0] == "Add 6 months in year 1"
  expect answer(tab)[1].ends_with("leaves $4,858 under the cap. They have no more time available.")
  expect figures(tab) == ["6 months → 12 months", "12 months", "12 months"]
}

test "over the cap, it says how much to cut, or that no cut is enough" {
  tab = open_tab("/")
  enter(tab, "Sensor buoys, dollars in year 1", "72,000")
  tab.click("Lab supplies")
  tab.click(role(:button, "Year 1"))
  expect answer(tab) == [
    "Cutting this isn't enough",
    "With nothing here in year 1, the budget is still $9,710 over the cap.",
  ]

  tab.click("Every year")
  expect answer(tab)[0] == "Cut up to $5,264 in every year"
  expect answer(tab)[1]
    == "That saves $13,264 of direct costs and $7,296 of overhead, and leaves $0 under the cap. A smaller cut wouldn't be enough."
  tab.click("Make this change")
  expect headline(tab) == ["$711,907", "$288,093", "$1,000,000", "$0"]
}

test "a year that Undo takes away is no longer the one that's grown" {
  tab = open_tab("/")
  set_length(tab, "4 years")
  tab.click(role(:button, "Year 4"))
  expect answer(tab)[0] == "Add 0.58 months in year 4"
  tab.click("Undo")
  expect answer(tab)[0] == "Add 0.2 months in every year"
}

test "the figures that the panel shows are the ones that the fields get" {
  tab = open_tab("/")
  enter(tab, "Sensor buoys, dollars in year 1", each("32,000", "62,000"))
  (name, unit) =
    each(("Postdoctoral researcher", "months"), ("Lakeshore State University", "dollars"))
  tab.click(name)
  tab.click(role(:button, each("Every year", "Year 1")))

  // Each year's text ends with its new figure, as in "$35,000 → $54,440".
  shown = figures(tab).map(text => figure_in(text.cut_text("→ ").1 else text))
  tab.click("Make this change")
  expect entered(tab, name, unit).map(figure_in) == shown
}

fn figure_in(text: Str) -> Hundredths {
  Hundredths.read(text.cut(' ').0.replace("$", "").replace(",", ""))
    else panic("that isn't a figure")
}

test "a figure that's still being typed is counted, so the change doesn't go over the cap" {
  tab = open_tab("/")
  tab.click("Sensor buoys")
  tab.click(role(:button, "Year 1"))
  expect answer(tab)[0] == "Add $19,440 in year 1"
  tab.type("Sensor buoys, dollars in year 2", "440")
  tab.click(css("small", text: "Press Enter to count the figure that you're typing."))
  expect answer(tab)[0] == "Add $19,000 in year 1"
  tab.click("Make this change")
  expect tab.value("Sensor buoys, dollars in year 1") == "51,000"
  expect request(tab) == "$1,000,000"
}

test "a year that another tab has dropped isn't grown" {
  tab = open_tab("/")
  tab.click("Sensor buoys")
  tab.click(role(:button, "Year 3"))
  var shorter = example_budget()
  shorter.terms.year_count = 2
  store_budget(tab, shorter, is_heard: false)
  tab.click("Make this change")

  go_to(tab, "Terms")
  tab.type("Length", "3 years")
  expect headline(tab) == example_headline
}

test "a press under advice to add doesn't cut the line" {
  tab = open_tab("/")
  tab.click("Sensor buoys")
  tab.click(role(:button, "Year 1"))
  tab.type("Sensor buoys, dollars in year 2", "40,000")
  expect answer(tab)[0] == "Add $19,440 in year 1"
  tab.click(css(".growth > :last-child"))
  expect tab.value("Sensor buoys, dollars in year 1") == "32,000"
  expect answer(tab)[0] == "Cut $20,560 in year 1"
}

type Meanwhile = typed_here | typed_on_another_line | saved_elsewhere

test "whatever has made the advice stale, a click or a tap makes no change that wasn't shown" {
  tab = open_tab("/")
  tab.click("Sensor buoys")
  tab.click(role(:button, "Year 1"))
  match each(Meanwhile.typed_here, :typed_on_another_line, :saved_elsewhere) {
    :typed_here => tab.type("Sensor buoys, dollars in year 2", "440")
    :typed_on_another_line => tab.type("Lab supplies, dollars in year 2", "0")
    :saved_elsewhere => {
      var tighter = example_budget()
      tighter.set_caps(:dollars(970_000), :off)
      store_budget(tab, tighter, is_heard: false)
    }
  }

  foot = css(".growth > :last-child")
  if each(true, false) { tab.click(foot) } else { tab.tap(foot) }
  expect tab.value("Sensor buoys, dollars in year 1") == "32,000"
  expect tab.value("Lab supplies, dollars in year 1") == "7,000"

  // The advice is now up to date, and a later click takes it.
  wait(1s)
  tab.click("Make this change")
  expect headline(tab)[3] == "$0"
}

test "the button comes back however the typing ends" {
  tab = open_tab("/")
  tab.type("Lab supplies, dollars in year 1", each("7,000", "7,001", "lots"))
  expect not tab.is_visible("Make this change")
  if each(some("enter"), some("tab"), none) is some(key) {
    tab.press(key)
  } else {
    var without = example_budget()
    without.remove(7)
    store_budget(tab, without)
  }

  expect tab.is_visible("Make this change")
}

test "under a yearly cap, each year that's over gets its own cut, in one step of Undo" {
  tab = open_capped(yearly: "225,000", project: "", line: "Lakeshore State University")
  expect figures(tab) == ["$35,000", "$45,000 → $37,983", "$30,000 → $6,416"]
  expect answer(tab) == [
    "Cut up to $23,584 in years 2 and 3",
    "That saves $30,601 of direct costs and $0 of overhead, and leaves $0 in year 2 and $0 in year 3 "
      + "under the cap. A smaller cut wouldn't be enough.",
  ]

  tab.click("Make this change")
  expect request(tab) == "$949,959"
  expect rooms(tab) == ["Year 1: $20,430 left", "Year 2: $0 left", "Year 3: $0 left"]
  tab.click("Undo")
  expect request(tab) == "$980,560"
}

test "under a yearly cap, a chosen year is judged by itself" {
  tab = open_capped(yearly: "225,000", project: "", line: "Lakeshore State University")
  tab.click(role(:button, "Year 1"))
  expect figures(tab) == ["$35,000 → $55,430", "$45,000", "$30,000"]
  expect answer(tab) == [
    "Add $20,430 in year 1",
    "That adds $20,430 of direct costs and $0 of overhead, and leaves $0 in year 1 under the cap. "
      + "Another $1 in year 1 wouldn't fit. Years 2 and 3 are still over the cap.",
  ]
  expect tab.is_visible("How far could it grow?") and tab.count(css(".growth.over")) == 0

  tab.click(role(:button, "Year 2"))
  expect figures(tab) == ["$35,000", "$45,000 → $37,983", "$30,000"]
  expect answer(tab)[0] == "Cut $7,017 in year 2"
  expect answer(tab)[1].ends_with("wouldn't be enough. Year 3 is still over the cap.")
  expect tab.is_visible("How much of it fits under the cap?")
    and tab.count(css(".growth.over")) == 1

  tab.click("Make this change")
  expect answer(tab)
    == ["No room to grow", "Another $1 in year 2 wouldn't fit. Year 3 is still over the cap."]
}

test "under a yearly cap, a year that the line can't bring under is named and left alone" {
  tab = open_capped(yearly: "225,000", project: "", line: "Graduate tuition")
  expect figures(tab) == ["$18,000", "$18,700 → $11,683", "$19,400"]
  expect answer(tab)[0] == "Cut $7,017 in year 2"
  expect answer(tab)[1].ends_with("With nothing here, year 3 is still $4,184 over the cap.")
  tab.click("Make this change")
  expect entered(tab, "Graduate tuition", "dollars") == ["18,000", "11,683", "19,400"]
}

test "under a yearly cap, no change is offered if the line can bring no year under" {
  tab = open_capped(yearly: "225,000", project: "", line: "Lab supplies")
  expect answer(tab) == [
    "Cutting this isn't enough",
    "With nothing here, year 2 is still $2,017 over and year 3 is still $20,584 over the cap.",
  ]
  expect not tab.is_visible("Make this change")

  tab.click(role(:button, "Year 3"))
  expect answer(tab)[1]
    == "With nothing here, year 3 is still $20,584 over the cap. Year 2 is still over the cap."
  expect not tab.is_visible("Make this change")
}

test "under a yearly cap that no year is over, each year grows by its own most" {
  tab = open_capped(yearly: "250,000", project: "", line: "Lab supplies")
  expect figures(tab) == ["$7,000 → $52,430", "$5,000 → $22,983", "$3,000 → $4,416"]
  expect answer(tab)[0] == "Add up to $45,430 in every year"
  expect answer(tab)[1].starts_with("That adds $64,829 of direct costs and $35,656 of overhead,")

  tab.click("Amara Okafor")
  expect figures(tab)
    == ["1.5 months → 3 months", "1 month → 1.89 months", "2 months → 2.06 months"]
  expect answer(tab)[1]
    == "That adds $48,368 of direct costs and $26,602 of overhead, and leaves $16,180 in year 1, "
      + "$107 in year 2 and $174 in year 3 under the cap. Another 0.01 months in year 2 or 3 "
      + "wouldn't fit. They have no more time available in year 1."

  tab.click("Postdoctoral researcher")
  expect answer(tab)[0] == "Add 6 months in year 1"
}

test "under a yearly cap, a change isn't made if another tab has put a different year over" {
  tab = open_capped(yearly: "240,000", project: "", line: "Graduate tuition")
  expect answer(tab)[0] == "Cut $8,584 in year 3"

  var theirs = example_budget()
  theirs.set_caps(:off, :dollars(240_000))
  theirs.set_amount(7, 1, 15_000)
  store_budget(tab, theirs, is_heard: false)
  tab.click("Make this change")
  expect tab.is_visible("The budget has changed, so that advice no longer holds.")
  expect has_stored(tab, theirs)
}

test "at the foot of the page, the click that ends the typing still reaches its target" {
  tab = open_blank_tab()
  if each(false, true) { tab.add_touch_screen() }
  tab.visit("/")
  tab.resize(1280, 800)
  tab.click("Lab supplies")
  tab.scroll_by(css("html"), 0.0, 1000.0)
  wait(1s)
  before = tab.bounding_box(css("aside"))
  tab.type("Lab supplies, dollars in year 3", "9000000000000000")
  expect tab.bounding_box(css("aside")) == before
  tab.click(role(:button, "Year 2"))
  expect answer(tab)[0].ends_with("in year 2")
}

test "a double click makes the cut, and doesn't go on to add to another year" {
  (line, unit, expected, total) = each(
    ("Lakeshore State University", "dollars", "35,000 37,983 6,416", "$949,959"),
    ("Postdoctoral researcher", "months", "6.00 10.93 8.53", "$933,060"),
  )
  tab = open_capped(yearly: "225,000", line: line)
  tab.resize(1400, 900)
  tab.double_click("Make this change")
  expect entered(tab, line, unit).join(" ") == expected and request(tab) == total
  tab.click("Undo")
  expect request(tab) == "$980,560"
}

test "a later click takes the next advice" {
  tab = open_capped(yearly: "225,000", line: "Lakeshore State University")
  tab.resize(1400, 900)
  tab.double_click("Make this change")
  wait(2s)
  tab.click("Make this change")
  expect entered(tab, "Lakeshore State University", "dollars") == ["55,430", "37,983", "6,416"]
  expect request(tab) == "$970,389"
}

test "two quick clicks count as a double click, even if the hand moves between them" {
  tab = open_capped(yearly: "225,000", line: "Lakeshore State University")
  tab.resize(1400, 900)
  for x in [20.0, 40.0] {
    tab.point_at("Make this change", x, 10.0)
    tab.pointer_down()
    tab.pointer_up()
    wait(200ms)
  }

  expect request(tab) == "$949,959"
}

test "the keyboard stays on the button, and can take the next advice" {
  tab = open_capped(yearly: "225,000", line: "Lakeshore State University")
  tab.resize(1400, 900)
  tab.press_in("Make this change", "enter")
  expect request(tab) == "$949,959" and tab.is_focused("Make this change")
  tab.press("enter")
  expect request(tab) == "$970,389"
}

type TwoPresses = double_click | double_tap

// Both land on the same spot, whatever the first has put there.
fn TwoPresses.make(self, tab: BrowserTab, target: Str) {
  if self == :double_click { return tab.double_click(target) }

  tab.hover(target)
  box = tab.bounding_box(target)
  for _ in 0..2 {
    whole = tab.bounding_box(css("main"))
    tab.finger_down(css("main"), box.x + 20.0 - whole.x, box.y + box.height / 2.0 - whole.y)
    tab.finger_up()
  }
}

test "under any caps, two quick presses give any line the figures that were shown, in one step" {
  set_time_limit(120s)
  var budget = example_budget()
  budget.set_caps(each(:off, :dollars(970_000), :dollars(1_000_000)), :dollars(240_000))
  if budget.terms.caps.project != :off and each(false, true) { budget.terms.caps.yearly = :off }
  (tab, presses) = (open_tab("/"), each(TwoPresses.double_tap, :double_click))
  tab.resize(1400, 1000)
  store_budget(tab, budget)

  for line in budget.lines {
    tab.click("{line.name}")
    if not tab.is_visible("Make this change") { continue }
    shown = figures(tab).map(text => figure_in(text.cut_text("→ ").1 else text))
    presses.make(tab, "Make this change")
    unit = if line.is_person() { "months" } else { "dollars" }
    expect entered(tab, "{line.name}", unit).map(figure_in) == shown
    tab.click("Undo")
    expect has_stored(tab, budget)
  }
}

test "two quick presses that end the typing don't take the advice that the first brings up" {
  tab = open_tab("/")
  tab.resize(1400, 1000)
  tab.type("Sensor buoys, dollars in year 2", "440")
  each(TwoPresses.double_tap, :double_click).make(tab, css(".growth .typing"))
  expect entered(tab, "Sensor buoys", "dollars") == ["32,000", "440", "0"]
  expect tab.is_visible("Make this change")
}
