// The page under both caps, a salary limit and a partner's own overhead, all at once.
import test_tabs { css }
import ./helpers/editing { go_to, open_under_every_limit }
import ./helpers/reading { answer, figures, request, rooms, rows }
import ./helpers/saving { exported }

with test_tabs

test "a budget is costed and advised on under all the limits at once" {
  tab = open_under_every_limit()
  expect request(tab) == "$1,032,988" and rooms(tab)[0] == "Project: $16,489 left"
  expect figures(tab)
    == ["1.5 months → 1.84 months", "1 month → 1.34 months", "2 months → 2.14 months"]
  expect answer(tab)[1].contains("leaves $291 under the project cap")
  expect answer(tab)[1].contains("$134 in year 3")
  go_to(tab, "Totals")
  expect rows(tab, ".counted").last()
    == "Direct costs that count $204,570 $231,865 $247,076 $683,511"
}

test "the printout states every limit, and the spreadsheet has the room under both caps" {
  tab = open_under_every_limit()
  lines = exported(tab)
  at = lines.find("Caps,Note,Cap,Counted,Left") else panic("the caps are missing")
  expect lines[at + 1..at + 3]
    == ["Project,Direct costs,700000,683511,16489", "Year 1,Direct costs,250000,204570,45430"]

  tab.click("Print")
  tab.set_printing(true)
  expect tab.texts(css("#year-1 .limits")) == [
    "The project's direct costs are capped at $700,000. Each year's direct costs are capped at "
      + "$250,000. Partners' own overhead doesn't count toward a cap on direct costs. The salary "
      + "limit is $184,000 for twelve months.",
  ]
  expect rooms(tab).size == 4 and tab.is_visible("Direct costs that count")
}
