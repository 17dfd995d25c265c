import ./samples { expense, professor, usual }

test "a person's cost is split between salaries and benefits" {
  costs = Category.all.map(category => professor("Ada", 2).cost_in(category, 1, usual))
  expect costs == [20_600, 6_180, 0, 0, 0, 0, 0]
}

test "overhead skips just the categories that the terms name" {
  lines = ExpenseKind.all.map(kind => expense("Item", kind, 30_000, 0, 0))
  expect lines.map(line => line.base_in(0, usual)) == [0, 30_000, 0, 30_000, 25_000]

  other = Terms { ..usual, skipped: [:travel, :partners, :benefits] }
  expect lines.map(line => line.base_in(0, other)) == [30_000, 0, 30_000, 30_000, 0]
  expect professor("Ada", 1).base_in(0, other) == 10_000
}
