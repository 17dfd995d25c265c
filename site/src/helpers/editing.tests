// How the page tests move about the page and edit its budget, as a person would.
import test_tabs { BrowserTab, open_tab, role }

pub fn go_to(tab: BrowserTab, part: Str) { tab.click(role(:tab, part)) }

pub fn enter(tab: BrowserTab, field: Str, text: Str) {
  tab.type(field, text)
  tab.press_in(field, "enter")
}

pub fn open_terms() -> BrowserTab {
  tab = open_tab("/")
  go_to(tab, "Terms")
  tab
}

// Enters one of the terms, and comes back to the lines.
pub fn set_term(tab: BrowserTab, field: Str, text: Str) {
  go_to(tab, "Terms")
  enter(tab, field, text)
  go_to(tab, "Lines")
}

pub fn set_length(tab: BrowserTab, length: Str) {
  go_to(tab, "Terms")
  tab.type("Length", length)
  go_to(tab, "Lines")
}

// A cap that's "" is off. The example's direct costs are $204,570, $232,017 and $248,584.
pub fn set_caps(tab: BrowserTab, yearly: Str, project: Str) {
  go_to(tab, "Terms")
  enter(tab, "Yearly cap", yearly)
  enter(tab, "Project cap", project)
  go_to(tab, "Lines")
}

// The example under other caps. Unless they're given, it keeps its own, and its first line is
// chosen.
pub fn open_capped(yearly: Str = "", project: Str = "1,000,000", line: Str? = none) -> BrowserTab {
  tab = open_tab("/")
  set_caps(tab, yearly, project)
  if line is some(name) { tab.click(name) }
  tab
}

pub fn leave_out_own_overhead(tab: BrowserTab) {
  go_to(tab, "Terms")
  tab.click("Leave partners' own overhead out of caps on direct costs")
  go_to(tab, "Lines")
}

// Leaves the partner's line chosen.
pub fn set_own_rate(tab: BrowserTab, partner: Str, rate: Str) {
  tab.click(partner)
  tab.click("Edit")
  enter(tab, "Its own overhead rate (%)", rate)
}

// The example under every limit at once, with Amara Okafor chosen.
pub fn open_under_every_limit() -> BrowserTab {
  tab = open_tab("/")
  go_to(tab, "Terms")
  enter(tab, "Project cap", "700,000")
  tab.click("Direct costs, over the whole project")
  enter(tab, "Yearly cap", "250,000")
  enter(tab, "Salary limit", "184,000")
  leave_out_own_overhead(tab)
  set_own_rate(tab, "Lakeshore State University", "50")
  tab.click("Amara Okafor")
  tab
}
