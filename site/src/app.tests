// The page as a whole: its first visit, its layout, the largest budgets and unsaved work.
import test_tabs { becomes_true, css, open_tab }
import ./example { example_budget }
import ./helpers/editing { enter, go_to }
import ./helpers/reading { headline, request, rows }
import ./helpers/saving { store_budget }
import ./rules/budget { Heading, max_lines }
import ./rules/names { Name }
import ./rules/people { Effort, Person }
import ./rules/plain { Ledger, work_out }
import ./rules/samples { DrawnBudget, budget_of, expense, partner, usual }
import ./rules/terms { Terms }
import ./rules/units { Amounts }

with test_tabs

test "a first visit opens the example" {
  tab = open_tab("/")
  expect tab.texts(css("h1")) == ["Forecasting Algal Blooms in the Great Lakes"]
  expect tab.is_visible("Prof. Amara Okafor · Freshwater Science Foundation · Jul 2027 – Jun 2030")
}

test "no tab is wider than a phone" {
  tab = open_tab("/")
  tab.resize(375, 700)
  for part in Tab.all {
    go_to(tab, part.label)
    expect not tab.overflows_horizontally(css("html"))
  }
}

test "on a phone, pressing a line's name brings its panel into view" {
  tab = open_tab("/")
  tab.resize(375, 700)
  tab.click("Sensor buoys")
  expect becomes_true(5s, () => 0.0 <= tab.bounding_box(css(".answer")).y < 650.0)
}

// As many lines as there can be, over five years, with every figure at its limit.
fn largest_budget() -> Budget {
  var largest = Budget(
    Heading {},
    Terms { ..example_budget().terms, year_count: 5, yearly_raise: 100, overhead_rate: 100 },
  )
  largest.terms.benefit_rates.set(:staff, 100)
  efforts = List.filled(5, Effort { months: 12, available: 12 })
  for number in 0..max_lines {
    largest.add(
      Name("Person {number}"),
      :person(Person { role: :staff, salary: 99_999_999, paid_months: 1, efforts }),
    )
  }

  largest
}

test "the largest budget is exact to the dollar, and takes no more lines" {
  set_time_limit(120s)
  tab = open_tab("/")
  store_budget(tab, largest_budget())

  // That's 200 people × $99,999,999 × 12 months × (1 + 2 + 4 + 8 + 16), doubled twice.
  expect request(tab) == "$29,759,999,702,400"

  // One of them loses year 1, which is $99,999,999 × 12 months, doubled twice.
  tab.click("A year later")
  expect request(tab) == "$29,755,199,702,448"
  tab.click("Add expense")
  enter(tab, "Name", "One more")
  expect tab.is_visible("A budget can have at most 200 lines.")
}

test "after any clicking and typing, the yearly budgets add up to the total request" {
  set_time_limit(120s)
  tab = open_tab("/")
  tab.run_random_steps(each(30, 90, 200))
  tab.visit("/")
  go_to(tab, "Yearly budgets")
  years = tab.texts(css(".year tr[data-style=total] td:last-child"))
  sum = years.sum(text => text[1..].replace(",", "").to_int() else panic("that isn't an amount"))
  expect words.dollars(sum) == request(tab)
}

fn in_a_row(amounts: [Int]) -> Text { amounts.map(words.dollars).join(" ") }

test "the page shows the plain version's totals for a project of any length" {
  efforts: [Effort; 5] = [Effort { months: 2.33, available: 3 }; 5]
  opened = DrawnBudget {
    terms: Terms {
      ..usual,
      year_count: each(1, 2, 3, 4, 5),
      overhead_rate: 54.5,
      skipped: [:benefits],
    },
    items: [
      :expense(:partner, [9_001, 0, 7_003, 20_005, 4_007]),
      :person(:staff, 71_111, 11, efforts),
      :expense(:equipment, [0, 1_001, 0, 0, 5_555]),
    ],
  }.budget()

  ledger = work_out(opened)
  tab = open_tab("/")

  // On a wider screen, a long project's fields can take the place of the column of overhead.
  tab.resize(600, 800)
  store_budget(tab, opened)
  expect headline(tab)[..3]
    == [ledger.direct(), ledger.overhead(), ledger.total()].map(words.dollars)
  listed = rows(tab, ".worksheet")
  for position, line in opened.lines {
    own = ledger.of_line(position)
    expect listed.any(
      row => row.starts_with("{line.name} ")
        and row.ends_with(in_a_row([own.overhead(), own.total()]))
    )
  }

  go_to(tab, "Totals")
  columns: List<Ledger> = opened.terms.years().map(year => ledger.of_year(year)) + [ledger]
  expect rows(tab, ".categories").last()
    == "Total request {in_a_row(columns.map(it => it.total()))}"
  expect rows(tab, ".overhead").has("Overhead base {in_a_row(columns.map(it => it.base()))}")

  go_to(tab, "Yearly budgets")
  for year in opened.terms.years() {
    (own, printed) = (columns[year], rows(tab, "#year-{year + 1}"))
    expect printed.size == opened.lines.count(line => line.quantity_in(year) > 0) + 1
    expect printed[printed.size - 1].ends_with(in_a_row([
      own.direct(), own.base(), own.overhead(), own.total(),
    ]))
  }
}

test "the longest sheets are drawn down to their totals" {
  set_time_limit(120s)
  partners =
    List.filled_by(max_lines, number => expense("Partner {number}", :partner, 30_000, 0, 0))
  tab = open_tab("/")
  go_to(tab, "Totals")
  store_budget(tab, budget_of(Terms { ..usual, year_count: 1 }, partners))

  // The direct costs, equipment and tuition come before the partners.
  expect rows(tab, ".overhead")[max_lines + 2..] == [
    "Less Partner 199, past $25,000 −$5,000 −$5,000",
    "Overhead base $5,000,000 $5,000,000",
    "Overhead at 50% $2,500,000 $2,500,000",
  ]

  go_to(tab, "Yearly budgets")
  expect rows(tab, "#year-1")[max_lines..]
    == ["Year 1 total $0 $0 $6,000,000 $5,000,000 $2,500,000 $8,500,000"]
}

test "a year of 200 partners at every limit, with three rows each, is drawn down to its total" {
  set_time_limit(120s)
  amounts: Amounts = List.filled(5, 99_999_999)
  partners = List.filled_by(max_lines, number => partner("Partner {number}", 100, amounts))
  tab = open_tab("/")
  go_to(tab, "Yearly budgets")
  store_budget(tab, budget_of(Terms { ..usual, year_count: 1 }, partners))
  expect rows(tab, "#year-1")[3 * max_lines..]
    == ["Year 1 total $0 $0 $39,999,999,600 $5,000,000 $2,500,000 $40,002,499,600"]
}

type Work = figure | term | title | person_form | expense_form | with_storage_full

test "the browser asks before a reload just while there's work that isn't saved" {
  tab = open_tab("/")
  match each(Work.figure, :term, :title, :person_form, :expense_form, :with_storage_full) {
    :figure => tab.type("Sensor buoys, dollars in year 2", "900")
    :term => {
      go_to(tab, "Terms")
      tab.type("Overhead rate", "50")
    }
    :title => {
      go_to(tab, "Terms")
      tab.type("Title", "Tides")
    }
    :person_form => {
      tab.click("Edit")
      tab.type("Months in year 1", "2")
      tab.press("tab")
    }
    :expense_form => {
      tab.click("Add expense")
      tab.type("Name", "Boat")
    }
    :with_storage_full => {
      tab.set_storage_full(true)
      enter(tab, "Sensor buoys, dollars in year 2", "900")
      tab.set_storage_full(false)
      tab.focus("Make this change")
    }
  }

  is_finished = each(true, false)
  if is_finished { tab.press("enter") }
  tab.reload()
  expect tab.is_visible("Start your own") != is_finished
  expect tab.browser_messages().has("Leave site?") != is_finished
}
