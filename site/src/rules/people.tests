import ./samples { usual }

fn professor(months: Months) -> Person {
  efforts = List.filled(max_years, Effort { months, available: 3 })
  Person { role: :faculty, salary: 100_000, paid_months: 9, efforts }
}

test "raises start in the second year, and compound" {
  salaries = usual.years().map(year => professor(1).salary_in(year, usual))
  expect salaries == [100_000, 103_000, 106_090]
}

test "a month of a nine-month salary costs a ninth of it" {
  expect professor(1).pay_in(0, usual) == 11_111
  expect professor(1.5).pay_in(1, usual) == 17_167
}

test "benefits follow the person's role" {
  benefits = Role.all.map(role => Person { ..professor(0.9), role }.benefits_in(0, usual))
  expect benefits == [3_000, 2_400, 3_500, 800]
}

test "a nine-month salary has nine twelfths of the limit, which never rises" {
  // Nine twelfths of this is $102,000.75.
  terms = Terms { ..usual, salary_limit: :dollars(136_001) }
  expect terms.years().map(year => professor(1).allowed_salary_in(year, terms))
    == [100_000, 102_001, 102_001]
  expect professor(1).salary_in(2, terms) == 106_090
  expect professor(3).pay_in(2, terms) == 34_000 and professor(3).benefits_in(2, terms) == 10_200
}

test "a salary limit of $0 isn't the same as none" {
  expect professor(1).pay_in(0, Terms { ..usual, salary_limit: :dollars(0) }) == 0
}
