import json
import test_tabs { becomes_true, css, open_tab }
import ./example { example_budget }
import ./reading { enter, go_to, headline }
import ./rules/budget { Heading, max_lines }
import ./rules/names { Name }
import ./rules/people { Effort, Person }
import ./rules/terms { Terms }

with test_tabs

test "a first visit opens the example" {
  tab = open_tab("/")
  expect tab.texts(css("h1")) == ["Forecasting Algal Blooms in the Great Lakes"]
  expect tab.is_visible("Prof. Amara Okafor · Freshwater Science Foundation · Jul 2027 – Jun 2030")
}

test "no tab is wider than a phone" {
  tab = open_tab("/")
  tab.resize(375, 700)
  for part in Tab.all {
    go_to(tab, part.label)
    expect not tab.overflows_horizontally(css("html"))
  }
}

test "on a phone, pressing a line's name brings its panel into view" {
  tab = open_tab("/")
  tab.resize(375, 700)
  tab.click("Sensor buoys")
  expect becomes_true(5s, () => 0.0 <= tab.bounding_box(css(".answer")).y < 650.0)
}

// As many lines as there can be, over five years, with every figure at its limit.
fn largest_budget() -> Budget {
  var largest = Budget(
    Heading {},
    Terms { ..example_budget().terms, year_count: 5, yearly_raise: 100, overhead_rate: 100 },
  )
  largest.terms.benefit_rates.set(:staff, 100)
  efforts = List.filled(5, Effort { months: 12, available: 12 })
  for number in 0..max_lines {
    largest.add(
      Name("Person {number}"),
      :person(Person { role: :staff, salary: 99_999_999, paid_months: 1, efforts }),
    )
  }

  largest
}

test "the largest budget is exact to the dollar, and takes no more lines" {
  set_time_limit(120s)
  tab = open_tab("/")
  tab.store(:local, "grant-budget", json.encode(largest_budget()))

  // That's 200 people × $99,999,999 × 12 months × (1 + 2 + 4 + 8 + 16), doubled twice.
  expect headline(tab)[2] == "$29,759,999,702,400"
  tab.click("Add expense")
  enter(tab, "Name", "One more")
  expect tab.is_visible("A budget can have at most 200 lines.")
}

test "after any clicking and typing, the yearly budgets add up to the total request" {
  set_time_limit(120s)
  tab = open_tab("/")
  tab.run_random_steps(each(30, 90, 200))
  tab.visit("/")
  go_to(tab, "Yearly budgets")
  years = tab.texts(css(".year tr[data-style=total] td:last-child"))
  sum = years.sum(text => text[1..].replace(",", "").to_int() else panic("that isn't an amount"))
  expect words.dollars(sum) == headline(tab)[2]
}
