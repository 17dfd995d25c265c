// The budget that a first visit opens with. Its people and institutions are made up.
import time
import ./rules/budget { Budget, Heading }
import ./rules/lines { Expense, ExpenseKind, Item }
import ./rules/names { Name }
import ./rules/people { Effort, PaidMonths, Person }
import ./rules/terms { BenefitRates, Caps, Role, Terms }
import ./rules/units { Dollars, Months, all_years }

pub fn example_budget() -> Budget {
  heading = Heading {
    title: "Forecasting Algal Blooms in the Great Lakes",
    investigator: "Prof. Amara Okafor",
    sponsor: "Freshwater Science Foundation",
  }

  terms = Terms {
    start: time.YearMonth { year: 2027, month: 7 },
    year_count: 3,
    caps: Caps {
      project: :dollars(1_000_000),
      project_basis: :total,
      yearly: :off,
      leave_out_own_overhead: false,
    },
    salary_limit: :off,
    yearly_raise: 3,
    benefit_rates: BenefitRates { faculty: 30, postdoc: 24, staff: 35, student: 8 },
    overhead_rate: 55,
    skipped: [:equipment, :tuition],
    partner_threshold: 50_000,
  }

  var budget = Budget(heading, terms)
  for (name, item) in [
    ("Amara Okafor", person(:faculty, 135_000, 9, [1.5, 1, 2], available: 3)),
    ("Postdoctoral researcher", person(:postdoc, 62_000, 12, [6, 12, 12])),
    ("Graduate assistant", person(:student, 36_000, 12, [12, 12, 12])),
    ("Sensor buoys", expense(:equipment, [32_000])),
    ("Fieldwork and conferences", expense(:travel, [6_000, 6_000, 8_000])),
    ("Graduate tuition", expense(:tuition, [18_000, 18_700, 19_400])),
    ("Lab supplies", expense(:supplies, [7_000, 5_000, 3_000])),
    ("Lakeshore State University", expense(:partner, [35_000, 45_000, 30_000])),
    ("Northern Water Institute", expense(:partner, [0, 18_000, 24_000])),
  ] {
    budget.add(Name(name), item) catch _ { panic("the example repeats a name") }
  }

  budget
}

fn person(
  role: Role,
  salary: Dollars,
  paid_months: PaidMonths,
  months: [Months],
  available: Months = 12,
) -> Item {
  efforts = all_years.map(year => Effort { months: months.get(year) else 0, available })
  :person(Person { role, salary, paid_months, efforts })
}

fn expense(kind: ExpenseKind, amounts: [Dollars]) -> Item {
  :expense(Expense(kind, all_years.map(year => amounts.get(year) else 0)))
}
