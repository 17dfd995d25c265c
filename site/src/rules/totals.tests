import ./samples { budget_of, expense, professor, usual }

test "a budget that was worked by hand" {
  budget = budget_of(usual, [
    professor("Ada", 1),
    expense("Microscope", :equipment, 40_000, 0, 0),
    expense("North", :partner, 15_000, 40_000, 5_000),
    expense("South", :partner, 0, 0, 30_000),
  ])

  // Ada costs 13,000, 13,390 and 13,792. Each partner has a threshold of its own.
  expect usual.years().map(year => direct_in(budget, year)) == [68_000, 53_390, 48_792]
  expect usual.years().map(year => base_in(budget, year)) == [28_000, 23_390, 38_792]
  expect usual.years().map(year => total_in(budget, year)) == [82_000, 65_085, 68_188]
  expect Category.all.map(it => category_total(budget, it))
    == [30_909, 9_273, 40_000, 0, 0, 0, 90_000]
  expect [0, 1, 2, 3].map(it => line_total(budget, it)) == [60_273, 40_000, 72_500, 42_500]
  expect grand_total(budget) == 215_273
}

test "half dollars of overhead don't pile up" {
  budget = budget_of(usual, ["A", "B", "C", "D"].map(name => expense(name, :travel, 1, 0, 0)))
  expect overhead_in(budget, 0) == 2
  expect [0, 1, 2, 3].map(position => line_overhead_in(budget, position, 0)) == [1, 0, 1, 0]
}

test "years past the project's end aren't counted" {
  budget = budget_of(Terms { ..usual, year_count: 2 }, [expense("Trips", :travel, 10, 20, 4_000)])
  expect grand_total(budget) == 45
}

expect grand_total(budget_of(usual, [])) == 0
