import ./plain { work_out }
import ./samples { DrawnBudget, budget_of, expense, professor, usual }

test "a budget that was worked by hand" {
  budget = budget_of(usual, [
    professor("Ada", 1),
    expense("Microscope", :equipment, 40_000, 0, 0),
    expense("North", :partner, 15_000, 40_000, 5_000),
    expense("South", :partner, 0, 0, 30_000),
  ])

  // Ada costs 13,000, 13,390 and 13,792. Each partner has a threshold of its own.
  expect usual.years().map(year => direct_in(budget, year)) == [68_000, 53_390, 48_792]
  expect usual.years().map(year => base_in(budget, year)) == [28_000, 23_390, 38_792]
  expect usual.years().map(year => total_in(budget, year)) == [82_000, 65_085, 68_188]
  expect Category.all.map(it => category_total(budget, it))
    == [30_909, 9_273, 40_000, 0, 0, 0, 90_000]
  expect [0, 1, 2, 3].map(it => line_total(budget, it)) == [60_273, 40_000, 72_500, 42_500]
  expect grand_total(budget) == 215_273
}

test "half dollars of overhead don't pile up" {
  budget = budget_of(usual, ["A", "B", "C", "D"].map(name => expense(name, :travel, 1, 0, 0)))
  expect overhead_in(budget, 0) == 2
  expect [0, 1, 2, 3].map(position => line_overhead_in(budget, position, 0)) == [1, 0, 1, 0]
}

test "years past the project's end aren't counted" {
  budget = budget_of(Terms { ..usual, year_count: 2 }, [expense("Trips", :travel, 10, 20, 4_000)])
  expect grand_total(budget) == 45
}

expect grand_total(budget_of(usual, [])) == 0

test "any budget has each dollar where the plain version puts it" (drawn: DrawnBudget) {
  budget = drawn.budget()
  (terms, ledger) = (budget.terms, work_out(budget))
  for year in 0..terms.year_count {
    for position, line in budget.lines {
      own = ledger.of_year(year).of_line(position)
      for category in Category.all {
        expect line.cost_in(category, year, terms) == own.cost_of(category)
      }

      expect line.direct_in(year, terms) == own.direct()
      expect line.base_in(year, terms) == own.base()
      expect line_overhead_in(budget, position, year) == own.overhead()
      expect line_total_in(budget, position, year) == own.total()
    }

    whole = ledger.of_year(year)
    for category in Category.all {
      expect category_in(budget, category, year) == whole.cost_of(category)
    }

    expect direct_in(budget, year) == whole.direct()
    expect base_in(budget, year) == whole.base()
    expect overhead_in(budget, year) == whole.overhead()
    expect total_in(budget, year) == whole.total()
  }
}

test "any budget costs what the plain version says" (drawn: DrawnBudget) {
  budget = drawn.budget()
  ledger = work_out(budget)
  for category in Category.all {
    expect category_total(budget, category) == ledger.cost_of(category)
  }

  for position in 0..budget.lines.size {
    expect line_total(budget, position) == ledger.of_line(position).total()
  }

  expect direct_total(budget) == ledger.direct()
  expect overhead_total(budget) == ledger.overhead()
  expect grand_total(budget) == ledger.total()
}
