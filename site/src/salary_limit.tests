// The salary limit, wherever the page takes it or shows it.
import test_tabs { BrowserTab, css, open_tab }
import ./helpers/editing { go_to, set_term }
import ./helpers/reading { answer, example_headline, headline, request, rows }
import ./helpers/saving { exported }

with test_tabs

fn limited_to(limit: Str) -> BrowserTab {
  tab = open_tab("/")
  set_term(tab, "Salary limit", limit)
  tab
}

test "under a salary limit, pay, benefits, overhead and advice follow the lesser salary" {
  tab = limited_to("184,000")
  expect rows(tab, ".working")[..5] == [
    "9-month salary $135,000 $139,050 $143,222",
    "Salary within the limit $135,000 $138,000 $138,000",
    "Months used 1.5 of 3 1 of 3 2 of 3",
    "Pay $22,500 $15,333 $30,667",
    "Benefits, 30% $6,750 $4,600 $9,200",
  ]
  expect request(tab) == "$977,988"
  expect answer(tab)[0] == "Add 0.23 months in every year"
  expect answer(tab)[1].contains("leaves $849 under the cap")

  go_to(tab, "Yearly budgets")
  expect rows(tab, "#year-1")[0].starts_with("Amara Okafor Faculty, 1.5 months $22,500")
  expect rows(tab, "#year-2")[0]
    .starts_with("Amara Okafor Faculty, 1 month, on $138,000 of a $139,050 salary $15,333 $4,600")
}

test "the university's part is in the totals, the printout and the spreadsheet" {
  tab = limited_to("184,000")
  listed: List<Text> = [
    "Amara Okafor $0 $152 $1,508 $1,660",
    "The university's total $0 $152 $1,508 $1,660",
  ]
  go_to(tab, "Totals")
  expect rows(tab, ".university") == listed
  expect rows(tab, ".categories").last()?.ends_with(" $977,988") == true

  lines = exported(tab)
  expect lines[lines.size - 3..] == [
    "Paid by the university,Note,Year 1,Year 2,Year 3,All years",
    "Amara Okafor,,0,152,1508,1660",
    "The university's total,,0,152,1508,1660",
  ]

  tab.click("Print")
  tab.set_printing(true)
  expect rows(tab, ".university") == listed
}

test "a salary limit that's just met changes nothing, and nobody is listed" {
  tab = limited_to("190,963")
  go_to(tab, "Totals")
  expect headline(tab) == example_headline and tab.count(css(".university")) == 0
}

test "a salary limit is saved, is off once it's emptied, and comes back at Undo" {
  tab = limited_to("184,000")
  tab.reload()
  expect request(tab) == "$977,988"
  set_term(tab, "Salary limit", "")
  expect headline(tab) == example_headline and tab.count(css(".working tbody tr")) == 7
  tab.click("Undo")
  go_to(tab, "Terms")
  expect tab.value("Salary limit") == "184,000"
}

test "under a salary limit of $0, the university pays for everyone, and more time costs nothing" {
  tab = limited_to("0")
  expect request(tab) == "$344,950"
  expect answer(tab) == [
    "Add up to 2 months in every year",
    "That adds $0 of direct costs and $0 of overhead, and leaves $655,050 under the cap. "
      + "They have no more time available.",
  ]

  go_to(tab, "Totals")
  expect rows(tab, ".university").last()
    == "The university's total $106,570 $139,317 $164,184 $410,071"
}
