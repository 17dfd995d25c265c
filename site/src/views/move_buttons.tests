import test_tabs { BrowserTab, css, open_tab, wait }
import ../example { example_budget }
import ../helpers/editing { enter, go_to, set_length, set_own_rate, set_term }
import ../helpers/reading {
  answer, entered, example_headline, figures, headline, request, rooms, rows,
}
import ../helpers/saving { has_stored, store_budget }

with test_tabs

const later = "A year later"
const earlier = "A year earlier"
const postdoc = "Postdoctoral researcher"
const lakeshore = "Lakeshore State University"

fn moved(line: Str, button: Str) -> BrowserTab {
  tab = open_tab("/")
  tab.click(line)
  tab.click(button)
  tab
}

// Each toast's words, without its button.
fn messages(tab: BrowserTab) -> List<Text> {
  tab.texts(css(".toast")).map(text => text.replace(" ×", ""))
}

test "a move may go over a cap, says nothing of a zero, and outlasts a reload" {
  tab = open_tab("/")
  set_term(tab, "Yearly cap", "250,000")
  tab.click("Sensor buoys")
  tab.click(later)
  expect messages(tab).is_empty() and tab.texts(css("aside h2")) == ["Sensor buoys"]
  expect answer(tab)[0] == "Cut $14,017 in year 2"
  expect figures(tab) == ["$0", "$32,000 → $17,983", "$0"]

  if each(false, true) { tab.reload() }
  expect entered(tab, "Sensor buoys", "dollars") == ["0", "32,000", "0"]
  expect request(tab) == "$980,560" and rooms(tab)[2] == "Year 2: over by $14,017"
  go_to(tab, "Totals")
  expect rows(tab, ".categories").has("Direct costs $172,570 $264,017 $248,584 $685,171")
}

test "months are paid at their new year's salary, and moving back doesn't restore those dropped" {
  tab = moved(postdoc, later)
  expect entered(tab, postdoc, "months") == ["0.00", "6.00", "12.00"]
  expect messages(tab) == ["{postdoc} moved a year later, and year 3's 12 months were dropped."]
  expect rows(tab, ".working").has("Pay $0 $31,930 $65,776") and request(tab) == "$859,609"

  tab.click("Dismiss")
  tab.click(earlier)
  expect entered(tab, postdoc, "months") == ["6.00", "12.00", "0.00"]
  expect request(tab) == "$854,139" and messages(tab).is_empty()

  tab.click("Undo")
  expect request(tab) == "$859,609"
  tab.click("Undo")
  expect headline(tab) == example_headline and tab.is_disabled("Undo")
}

test "a partner's threshold is used in the years where its dollars land" {
  tab = moved("Northern Water Institute", earlier)
  expect entered(tab, "Northern Water Institute", "dollars") == ["18,000", "24,000", "0"]
  expect messages(tab).is_empty() and request(tab) == "$980,560"
  go_to(tab, "Totals")
  expect rows(tab, ".overhead").has("Overhead at 55% $94,914 $104,124 $96,351 $295,389")
}

test "a partner keeps its rate, and its own overhead follows its dollars" {
  tab = open_tab("/")
  set_own_rate(tab, lakeshore, "50")
  tab.click(later)
  expect entered(tab, lakeshore, "dollars") == ["0", "35,000", "45,000"]
  expect messages(tab) == ["{lakeshore} moved a year later, and year 3's $30,000 was dropped."]
  expect rows(tab, ".working")[1..4] == [
    "Its own overhead, 50% $0 $17,500 $22,500",
    "Our direct cost $0 $52,500 $67,500",
    "Overhead base $0 $50,000 $0",
  ]
  expect request(tab) == "$990,560"
}

test "a year earlier drops the first year's months" {
  tab = moved("Amara Okafor", earlier)
  expect entered(tab, "Amara Okafor", "months") == ["1.00", "2.00", "0.00"]
  expect messages(tab)
    == ["Amara Okafor moved a year earlier, and year 1's 1.5 months were dropped."]
  expect rows(tab, ".working").has("Pay $15,000 $30,900 $0") and request(tab) == "$932,448"

  tab.click(earlier)
  expect messages(tab).has("Amara Okafor moved a year earlier, and year 1's 1 month was dropped.")
}

test "a figure past the project's end stays there, and a one-year project has no moves" {
  tab = open_tab("/")
  set_length(tab, "2 years")
  tab.click("Lab supplies")
  tab.click(later)
  expect entered(tab, "Lab supplies", "dollars", years: 2) == ["0", "7,000"]
  expect messages(tab) == ["Lab supplies moved a year later, and year 2's $5,000 was dropped."]
  expect request(tab) == "$614,675"

  set_length(tab, "3 years")
  expect entered(tab, "Lab supplies", "dollars") == ["0", "7,000", "3,000"]
  expect request(tab) == "$972,810" and tab.is_visible(later) and tab.is_visible(earlier)
  set_length(tab, "1 year")
  expect not tab.is_visible(later) and not tab.is_visible(earlier)
}

test "a move that changes no figure adds no step of Undo" {
  tab = moved("Sensor buoys", earlier)
  tab.click(later)
  expect entered(tab, "Sensor buoys", "dollars") == ["0", "0", "0"]
  expect messages(tab) == ["Sensor buoys moved a year earlier, and year 1's $32,000 was dropped."]
  expect request(tab) == "$948,560"
  tab.click("Undo")
  expect headline(tab) == example_headline and tab.is_disabled("Undo")
}

test "a move that would overbook a year is refused, and says which" {
  tab = open_tab("/")
  tab.click("Edit")
  enter(tab, "Months available in year 2", "1")
  tab.click(each(later, earlier))
  expect messages(tab) == [
    "Amara Okafor wasn't moved, since that needs more than the 1 month available in year 2. "
      + "Press Edit to change that.",
  ]
  expect entered(tab, "Amara Okafor", "months") == ["1.50", "1.00", "2.00"]
  tab.click("Undo")
  expect tab.is_disabled("Undo")
}

test "each of several quick moves tells what it dropped, even in the same words" {
  tab = open_tab("/")
  set_length(tab, "5 years")
  for year in [4, 5] {
    enter(tab, "Graduate assistant, months in year {year}", "12")
  }

  for _ in 0..5 { tab.click(later) }

  wait(9s)
  expect messages(tab)
    == List.filled(5, "Graduate assistant moved a year later, and year 5's 12 months were dropped.")
}

test "the keyboard moves a line, stays on the button, and can undo the move" {
  tab = open_tab("/")
  tab.press_in("Lab supplies", "enter")
  (button, tabs, expected) = each((earlier, 3, "5,000 3,000 0"), (later, 4, "0 7,000 5,000"))
  for _ in 0..tabs { tab.press("tab") }

  tab.press(each("enter", "space"))
  expect entered(tab, "Lab supplies", "dollars").join(" ") == expected and tab.is_focused(button)
  tab.press("ctrl+z")
  expect headline(tab) == example_headline
  tab.press("escape")
  expect tab.is_focused("Lab supplies")
}

test "a move first enters a figure that's still being typed, and Undo leaves that" {
  tab = open_tab("/")
  tab.type("Lab supplies, dollars in year 3", "90,000")
  if each(true, false) { tab.click(later) } else { tab.tap(later) }
  expect entered(tab, "Lab supplies", "dollars") == ["0", "7,000", "5,000"]
  expect messages(tab) == ["Lab supplies moved a year later, and year 3's $90,000 was dropped."]
  tab.click("Undo")
  expect entered(tab, "Lab supplies", "dollars") == ["7,000", "5,000", "90,000"]
}

test "a move tells of the figure that another tab saved, and Undo brings that back" {
  tab = open_tab("/")
  tab.click("Sensor buoys")
  var theirs = example_budget()
  theirs.terms.year_count = 4
  theirs.set_amount(4, 3, 900)
  store_budget(tab, theirs, is_heard: each(true, false))
  tab.click(later)
  expect messages(tab) == ["Sensor buoys moved a year later, and year 4's $900 was dropped."]
  tab.click("Undo")
  expect has_stored(tab, theirs) and tab.is_disabled("Undo")
}

test "a move is refused if another tab has left the project one year" {
  tab = open_tab("/")
  var theirs = example_budget()
  theirs.terms.year_count = 1
  store_budget(tab, theirs, is_heard: false)
  tab.click(each(later, earlier))
  expect messages(tab) == ["The project is now one year long, so there's no other year to move to."]
  expect has_stored(tab, theirs)
}

test "on a small phone the move buttons share a row above the advice, and a move leaves them there" {
  tab = open_tab("/")
  tab.resize(320, 640)
  tab.click("Sensor buoys")
  wait(2s)
  (left, right) = (tab.bounding_box(earlier), tab.bounding_box(later))
  expect left.y == right.y and left.x >= 0.0 and right.x + right.width <= 320.0
  expect left.y + left.height < tab.bounding_box(css(".growth")).y
  tab.click(earlier)
  expect request(tab) == "$948,560" and (tab.bounding_box(earlier).y - left.y).abs() < 1.0
}

test "on a wide screen, a move's message doesn't cover the panel" {
  tab = open_tab("/")
  tab.resize(1280, 800)
  tab.click(later)
  message = tab.bounding_box(css(".toast"))
  expect message.x >= 0.0 and message.x + message.width < tab.bounding_box(css("aside")).x
}
