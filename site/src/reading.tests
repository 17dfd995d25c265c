// How the page tests read the page. They start from the example budget, and the figures that they
// expect were worked out apart from this program.
import test_tabs { BrowserTab, css, role }

// The direct costs, the overhead, the total, and the distance from the cap.
pub fn headline(tab: BrowserTab) -> List<Text> { tab.texts(css(".standing dd")) }

pub const example_headline: List<Text> = ["$685,171", "$295,389", "$980,560", "$19,440"]

// The width of each part of a bar.
pub fn widths(tab: BrowserTab, bar: Str) -> List<Text> {
  List.filled_by(tab.count(css("{bar} > span")), index => {
    style = tab.attribute(css("{bar} > span:nth-child({index + 1})"), "style") else ""
    style.replace("width: ", "").replace(";", "")
  })
}

// The text of each row of a table.
pub fn rows(tab: BrowserTab, table: Str) -> List<Text> { tab.texts(css("{table} tbody tr")) }

pub fn go_to(tab: BrowserTab, part: Str) { tab.click(role(:tab, part)) }

// Caps only the direct costs in each year, which in the example are $204,570, $232,017 and
// $248,584.
pub fn cap_each_year(tab: BrowserTab, cap: Str) {
  go_to(tab, "Terms")
  enter(tab, "Yearly cap", cap)
  enter(tab, "Project cap", "")
  go_to(tab, "Lines")
}

pub fn enter(tab: BrowserTab, field: Str, text: Str) {
  tab.type(field, text)
  tab.press_in(field, "enter")
}

// Enters one of the terms, and comes back to the lines.
pub fn set_term(tab: BrowserTab, field: Str, text: Str) {
  go_to(tab, "Terms")
  enter(tab, field, text)
  go_to(tab, "Lines")
}

// The advice's headline, and the words below it.
pub fn answer(tab: BrowserTab) -> List<Text> { tab.texts(css(".growth p")) }

// Each year of the line, with the change that's proposed.
pub fn figures(tab: BrowserTab) -> List<Text> { tab.texts(css(".growth .number")) }

// The rows of the spreadsheet that the page exports.
pub fn exported(tab: BrowserTab) -> List<Text> {
  tab.click("File")
  tab.click("Export a spreadsheet")
  tab.downloads()[0].text().replace("\"", "").lines().map(line => Text(line.trim()))
}

// Leaves the partner's line chosen.
pub fn set_own_rate(tab: BrowserTab, partner: Str, rate: Str) {
  tab.click(partner)
  tab.click("Edit")
  enter(tab, "Its own overhead rate (%)", rate)
}

// The room under each cap, if there's one on each year.
pub fn rooms(tab: BrowserTab) -> List<Text> { tab.texts(css(".each-room li")) }

pub fn leave_out_own_overhead(tab: BrowserTab) {
  go_to(tab, "Terms")
  tab.click("Leave partners' own overhead out of caps on direct costs")
  go_to(tab, "Lines")
}
