// Lines and terms that the tests of the rules share.
import time
import ./budget { Budget, Heading, max_lines }
import ./lines { Expense, ExpenseKind, Item, Line }
import ./names { Name }
import ./people { Effort, PaidMonths, Person }
import ./terms { BenefitRates, Caps, Role, Terms }
import ./units { Amounts, Dollars, Months, Percent, max_years }

pub const usual = Terms {
  start: time.YearMonth { year: 2027, month: 7 },
  year_count: 3,
  caps: Caps {
    project: :dollars(500_000),
    project_basis: :total,
    yearly: :off,
    leave_out_own_overhead: false,
  },
  salary_limit: :off,
  yearly_raise: 3,
  benefit_rates: BenefitRates { faculty: 30, postdoc: 24, staff: 35, student: 8 },
  overhead_rate: 50,
  skipped: [:equipment, :tuition],
  partner_threshold: 25_000,
}

pub fn expense(
  name: Str,
  kind: ExpenseKind,
  first: Dollars,
  second: Dollars,
  third: Dollars,
) -> Line {
  Line { id: 0, name: Name(name), item: :expense(Expense(kind, [first, second, third, 0, 0])) }
}

pub fn partner(name: Str, own_rate: Percent, amounts: Amounts) -> Line {
  Line { id: 0, name: Name(name), item: :expense(Expense { kind: :partner, amounts, own_rate }) }
}

// A month of their time costs $10,000 in the first year, and they have three months a year.
pub fn professor(name: Str, months: Months) -> Line {
  efforts = List.filled(max_years, Effort { months, available: 3 })
  Line {
    id: 0,
    name: Name(name),
    item: :person(Person { role: :faculty, salary: 90_000, paid_months: 9, efforts }),
  }
}

pub fn budget_of(terms: Terms, lines: [Line]) -> Budget {
  var budget = Budget(Heading {}, terms)
  for line in lines { budget.add(line.name, line.item) }

  budget
}

// Lists of exactly five years are too rare to generate, so these are drawn in their place.
pub type DrawnItem =
  | person(role: Role, salary: Dollars, paid_months: PaidMonths, efforts: [Effort; max_years])
  | expense(kind: ExpenseKind, amounts: [Dollars; max_years])
  | partner(own_rate: Percent, amounts: [Dollars; max_years])

fn DrawnItem.item(self) -> Item {
  match self {
    :person(role, salary, paid_months, efforts) =>
      :person(Person { role, salary, paid_months, efforts: efforts[..] })
    :expense(kind, amounts) => :expense(Expense(kind, amounts[..]))
    :partner(own_rate, amounts) =>
      :expense(Expense { kind: :partner, amounts: amounts[..], own_rate })
  }
}

pub data DrawnBudget { terms: Terms, items: List<DrawnItem> }

pub fn DrawnBudget.budget(self) -> Budget {
  lines = List.filled_by(min(@items.size, max_lines), id => Line {
    id,
    name: Name("Line {id}"),
    item: @items[id].item(),
  })

  budget_of(@terms, lines)
}
