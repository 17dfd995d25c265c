import test_tabs { BrowserTab, css, open_tab }
import ./helpers/editing { enter, go_to, leave_out_own_overhead, set_own_rate }
import ./helpers/reading { answer, figures, request, rooms, rows }
import ./helpers/saving { exported, open_text, pick, store_text }

with test_tabs

const refused = "That file isn't a valid budget, so nothing has changed."

fn under_every_limit() -> BrowserTab {
  tab = open_tab("/")
  go_to(tab, "Terms")
  enter(tab, "Project cap", "700,000")
  tab.click("Direct costs, over the whole project")
  enter(tab, "Yearly cap", "250,000")
  enter(tab, "Salary limit", "184,000")
  leave_out_own_overhead(tab)
  set_own_rate(tab, "Lakeshore State University", "50")
  tab.click("Amara Okafor")
  tab
}

test "a budget is costed and advised on under all the limits at once" {
  tab = under_every_limit()
  expect request(tab) == "$1,032,988" and rooms(tab)[0] == "Project: $16,489 left"
  expect figures(tab)
    == ["1.5 months → 1.84 months", "1 month → 1.34 months", "2 months → 2.14 months"]
  expect answer(tab)[1].contains("leaves $291 under the project cap")
  expect answer(tab)[1].contains("$134 in year 3")
  go_to(tab, "Totals")
  expect rows(tab, ".counted").last()
    == "Direct costs that count $204,570 $231,865 $247,076 $683,511"
}

test "the printout states those limits, and the spreadsheet has the room under both caps" {
  tab = under_every_limit()
  lines = exported(tab)
  at = lines.find("Caps,Note,Cap,Counted,Left") else panic("the caps are missing")
  expect lines[at + 1..at + 3]
    == ["Project,Direct costs,700000,683511,16489", "Year 1,Direct costs,250000,204570,45430"]

  tab.click("Print")
  tab.set_printing(true)
  expect tab.texts(css("#year-1 .limits")) == [
    "The project's direct costs are capped at $700,000. Each year's direct costs are capped at "
      + "$250,000. Partners' own overhead doesn't count toward a cap on direct costs. The salary "
      + "limit is $184,000 for twelve months.",
  ]
  expect rooms(tab).size == 4 and tab.is_visible("Direct costs that count")
}

test "that budget outlasts a reload and a file, which is refused without its salary limit" {
  tab = under_every_limit()
  shown = tab.texts(css(".standing, .worksheet, aside"))
  tab.reload()
  expect tab.texts(css(".standing, .worksheet, aside")) == shown

  pick(tab, "Save to a file")
  (saved, other) = (tab.downloads()[0].text(), open_tab("/", browser: "other"))
  open_text(other, saved.replace(`"salary_limit":{"dollars":184000},`, ""))
  expect other.is_visible(refused) and other.is_visible("Start your own")
  open_text(other, saved)
  expect other.texts(css(".standing, .worksheet, aside")) == shown
}

test "a new file is refused without a term that's off, or without a rate of 0%" {
  tab = open_tab("/")
  pick(tab, "Save to a file")
  missing = each(
    `"yearly":"off",`,
    `"salary_limit":"off",`,
    `,"leave_out_own_overhead":false`,
    `,"own_rate":0.00`,
  )
  open_text(tab, tab.downloads()[0].text().replace(missing, ""))
  expect tab.is_visible(refused)
}

// The example, with a cap of $225,000 on each year, as the third version saved it.
const third_version_file: [u8] = embed "golden/third_version.json"

test "an earlier budget opens with its one cap, no salary limit and partners' rates of 0%" {
  (tab, saved) = (open_tab("/"), third_version_file.utf8_lossy())
  if each(true, false) { open_text(tab, saved) } else { store_text(tab, :unsent, saved) }
  expect request(tab) == "$980,560"
  expect rooms(tab) == ["Year 1: $20,430 left", "Year 2: over by $7,017", "Year 3: over by $23,584"]

  go_to(tab, "Terms")
  expect ["Project cap", "Yearly cap", "Salary limit"].map(field => tab.value(field))
    == ["", "225,000", ""]
  go_to(tab, "Lines")
  tab.type("Amara Okafor, months in year 1", "4")
  tab.click("Print")
  expect tab.has_text(css(".toast"), "3 months available") and tab.count(css(".year")) == 0

  tab.click("Lakeshore State University")
  tab.click("Edit")
  expect tab.value("Its own overhead rate (%)") == "0"
}
