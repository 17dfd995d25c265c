import ./samples { expense, partner, professor, usual }

test "a person's cost is split between salaries and benefits" {
  costs = Category.all.map(category => professor("Ada", 2).cost_in(category, 1, usual))
  expect costs == [20_600, 6_180, 0, 0, 0, 0, 0]
}

test "overhead skips just the categories that the terms name" {
  lines = ExpenseKind.all.map(kind => expense("Item", kind, 30_000, 0, 0))
  expect lines.map(line => line.base_in(0, usual)) == [0, 30_000, 0, 30_000, 25_000]

  other = Terms { ..usual, skipped: [:travel, :partners, :benefits] }
  expect lines.map(line => line.base_in(0, other)) == [30_000, 0, 30_000, 30_000, 0]
  expect professor("Ada", 1).base_in(0, other) == 10_000
}

test "a partner's own overhead is rounded each year, and uses up the threshold too" {
  line = partner("North", 50, [10_001, 10_001, 1, 0, 0])
  expect usual.years().map(year => line.own_overhead_in(year)) == [5_001, 5_001, 1]
  expect usual.years().map(year => line.cost_in(:partners, year, usual)) == [15_002, 15_002, 2]
  expect usual.years().map(year => line.base_in(year, usual)) == [15_002, 9_998, 0]
}

test "the largest partner costs twice what can be entered" {
  line = partner("North", 100, List.filled(5, 99_999_999))
  expect line.direct_in(4, usual) == 199_999_998 and line.base_in(0, usual) == 25_000
}
