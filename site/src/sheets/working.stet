// How one line's total is worked out, a step to a row.
import ../rules/budget { Budget }
import ../rules/lines { Expense }
import ../rules/people { Person }
import ../rules/terms { Terms }
import ../rules/totals { line_overhead_in, line_total_in }
import ../words { number, percent }
import ./sheet { Cell, Sheet, SheetRow, costs_down, year_headers, yearly_row }

pub fn working_sheet(budget: Budget, position: Size) -> Sheet {
  require position < budget.lines.size
  claim result.headers.size == budget.terms.year_count and result.adds_up_at(result.rows.size - 1)
  claim every year in budget.terms.years() {
    result.rows.last() is some(total)
      and total.amount(year) == line_total_in(budget, position, year)
  }

  (line, terms) = (budget.lines[position], budget.terms)
  direct: List<SheetRow> = match line.item {
    :person(person) => person_rows(person, terms)
    :expense(expense) => expense_rows(expense, terms)
  }

  prove every year in terms.years() { costs_down(direct, year) == line.direct_in(year, terms) }
  rows = direct + [
    yearly_row(terms, "Overhead base", :memo, year => line.base_in(year, terms)),
    yearly_row(
      terms,
      "Overhead, {percent(terms.overhead_rate)}",
      :cost,
      year => line_overhead_in(budget, position, year),
    ),
    yearly_row(terms, "Total", :total, year => line_total_in(budget, position, year)),
  ]
  prove every year in terms.years() {
    costs_down(rows[..rows.size - 1], year) == line_total_in(budget, position, year)
  }

  Sheet { corner: "Step", headers: year_headers(terms), rows }
}

fn expense_rows(expense: Expense, terms: Terms) -> List<SheetRow> {
  claim every year in terms.years() { costs_down(result, year) == expense.cost_in(year) }

  rate = expense.rate_to_show()
    else return [yearly_row(terms, "Cost", :cost, year => expense.cost_in(year))]

  [
    yearly_row(terms, "Its direct costs", :cost, year => expense.amounts[year]),
    yearly_row(
      terms,
      "Its own overhead, {percent(rate)}",
      :cost,
      year => expense.own_overhead_in(year),
    ),
    yearly_row(terms, "Our direct cost", :subtotal, year => expense.cost_in(year)),
  ]
}

fn person_rows(person: Person, terms: Terms) -> List<SheetRow> {
  claim every year in terms.years() {
    costs_down(result, year) == person.pay_in(year, terms) + person.benefits_in(year, terms)
  }

  benefit_rate = percent(terms.benefit_rates.of(person.role))
  months = person.efforts[..terms.year_count].map(
    effort => Cell.words("{number(effort.months)} of {number(effort.available)}")
  )
  var salaries: List<SheetRow> = [
    yearly_row(
      terms,
      "{person.paid_months}-month salary",
      :memo,
      year => person.salary_in(year, terms),
    ),
  ]
  if terms.salary_limit != :off {
    salaries.push(
      yearly_row(
        terms,
        "Salary within the limit",
        :memo,
        year => person.allowed_salary_in(year, terms),
      )
    )
  }

  salaries + [
    SheetRow { label: "Months used", cells: months, style: :memo },
    yearly_row(terms, "Pay", :cost, year => person.pay_in(year, terms)),
    yearly_row(terms, "Benefits, {benefit_rate}", :cost, year => person.benefits_in(year, terms)),
  ]
}
