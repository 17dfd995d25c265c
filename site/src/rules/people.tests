import ./samples { usual }

fn professor(months: Months) -> Person {
  efforts = List.filled(max_years, Effort { months, available: 3 })
  Person { role: :faculty, salary: 100_000, paid_months: 9, efforts }
}

test "raises start in the second year, and compound" {
  salaries = usual.years().map(year => professor(1).salary_in(year, usual))
  expect salaries == [100_000, 103_000, 106_090]
}

test "a month of a nine-month salary costs a ninth of it" {
  expect professor(1).pay_in(0, usual) == 11_111
  expect professor(1.5).pay_in(1, usual) == 17_167
}

test "benefits follow the person's role" {
  benefits = Role.all.map(role => Person { ..professor(0.9), role }.benefits_in(0, usual))
  expect benefits == [3_000, 2_400, 3_500, 800]
}
