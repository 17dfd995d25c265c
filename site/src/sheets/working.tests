import ../rules/plain { work_out }
import ../rules/samples { DrawnBudget }
import ./sheet { money }

test "any line is worked out with the plain version's figures" (drawn: DrawnBudget) {
  budget = drawn.budget()
  ledger = work_out(budget)
  for position, line in budget.lines {
    rows = working_sheet(budget, position).rows
    for year in budget.terms.years() {
      (column, own) = (rows.map(row => row.cells[year]), ledger.of_line(position).of_year(year))
      ending = [own.base(), own.overhead(), own.total()].map(money)
      if line.is_person() {
        memos = if budget.terms.salary_limit == :off { 2 } else { 3 }
        expect column[memos..]
          == [own.cost_of(:salaries), own.cost_of(:benefits)].map(money) + ending
      } else if line.item is :expense(it) and it.own_rate is some(rate) and rate > 0 {
        entered = line.quantity_in(year)
        expect column == [entered, own.direct() - entered, own.direct()].map(money) + ending
      } else {
        expect column == [money(own.direct())] + ending
      }
    }
  }
}
