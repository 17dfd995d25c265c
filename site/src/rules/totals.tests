import ./lines { Expense, Item }
import ./names { Name }
import ./people { Effort, PaidMonths, Person }
import ./samples { budget_of, expense, professor, usual }
import ./terms { Role }
import ./units { Dollars, Months }

test "a budget that was worked by hand" {
  budget = budget_of(usual, [
    professor("Ada", 1),
    expense("Microscope", :equipment, 40_000, 0, 0),
    expense("North", :partner, 15_000, 40_000, 5_000),
    expense("South", :partner, 0, 0, 30_000),
  ])

  // Ada costs 13,000, 13,390 and 13,792. Each partner has a threshold of its own.
  expect usual.years().map(year => direct_in(budget, year)) == [68_000, 53_390, 48_792]
  expect usual.years().map(year => base_in(budget, year)) == [28_000, 23_390, 38_792]
  expect usual.years().map(year => total_in(budget, year)) == [82_000, 65_085, 68_188]
  expect Category.all.map(it => category_total(budget, it))
    == [30_909, 9_273, 40_000, 0, 0, 0, 90_000]
  expect [0, 1, 2, 3].map(it => line_total(budget, it)) == [60_273, 40_000, 72_500, 42_500]
  expect grand_total(budget) == 215_273
}

test "half dollars of overhead don't pile up" {
  budget = budget_of(usual, ["A", "B", "C", "D"].map(name => expense(name, :travel, 1, 0, 0)))
  expect overhead_in(budget, 0) == 2
  expect [0, 1, 2, 3].map(position => line_overhead_in(budget, position, 0)) == [1, 0, 1, 0]
}

test "years past the project's end aren't counted" {
  budget = budget_of(Terms { ..usual, year_count: 2 }, [expense("Trips", :travel, 10, 20, 4_000)])
  expect grand_total(budget) == 45
}

expect grand_total(budget_of(usual, [])) == 0

// A plain second version, which walks through the years as someone would on paper.
fn plain_grand_total(lines: [Line], terms: Terms) -> Int {
  var direct = 0, bases = [0; 5]
  for line in lines {
    var threshold_left: Int = terms.partner_threshold
    for (year, category, cost) in plain_costs(line, terms) {
      direct += cost
      if terms.skipped.has(category) { continue }
      charged = if category == :partners { min(cost, threshold_left) } else { cost }
      threshold_left -= charged
      bases[year] += charged
    }
  }

  direct + bases.sum(base => (base * terms.overhead_rate.units + 5_000) / 10_000)
}

fn plain_costs(line: Line, terms: Terms) -> List<(Int, Category, Int)> {
  var costs = List<(Int, Category, Int)>()
  match line.item {
    :expense(it) => for year in 0..terms.year_count {
      costs.push((year, it.kind.category, it.amounts[year]))
    }
    :person(it) => {
      var salary: Int = it.salary
      for year in 0..terms.year_count {
        pay = (salary * it.efforts[year].months.units / it.paid_months + 50) / 100
        costs.push((year, :salaries, pay))
        costs.push(
          (year, :benefits, (pay * terms.benefit_rates.of(it.role).units + 5_000) / 10_000)
        )
        salary = (salary * (10_000 + terms.yearly_raise.units) + 5_000) / 10_000
      }
    }
  }

  costs
}

// Lists of exactly five efforts are too rare to generate, so these are drawn in their place.
data DrawnPerson { role: Role, salary: Dollars, paid_months: PaidMonths, months: [Months; 5] }

fn DrawnPerson.item(self) -> Item {
  efforts = @months.map(months => Effort { months, available: 12 })
  :person(Person { role: @role, salary: @salary, paid_months: @paid_months, efforts })
}

test "any budget costs what the plain version says" (
  staff: List<DrawnPerson>,
  expenses: List<Expense>,
  terms: Terms,
) {
  items = staff.map(it => it.item()) + expenses.map(it => Item.expense(it))
  lines = List.filled_by(min(items.size, max_lines), id => Line {
    id,
    name: Name("Line {id}"),
    item: items[id],
  })

  expect grand_total(budget_of(terms, lines)) == plain_grand_total(lines, terms)
}
