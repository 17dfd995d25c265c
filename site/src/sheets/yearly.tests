import ../rules/plain { Ledger, work_out }
import ../rules/samples { DrawnBudget }
import ./sheet { Cell }

fn figures_of(ledger: Ledger, shows_pay: Bool) -> List<Cell> {
  pay = [ledger.cost_of(:salaries), ledger.cost_of(:benefits)]
  pay.map(amount => if shows_pay { money(amount) } else { Cell.words("") })
    + [ledger.direct(), ledger.base(), ledger.overhead(), ledger.total()].map(money)
}

test "any year's sheet has each line that costs something, with the plain version's figures" (
  drawn: DrawnBudget,
) {
  budget = drawn.budget()
  for year in budget.terms.years() {
    (rows, ledger) = (year_sheet(budget, year).rows, work_out(budget).of_year(year))
    expect rows.last()?.cells == figures_of(ledger, true)
    for position, line in budget.lines {
      listed = rows.filter(row => row.label == "{line.name}").map(row => row.cells)
      if line.quantity_in(year) == 0 {
        expect listed.is_empty() and ledger.of_line(position).total() == 0
      } else {
        expect listed == [figures_of(ledger.of_line(position), line.is_person())]
      }
    }
  }
}

test "in any year's sheet, a partner that has its own overhead is followed by its two parts" (
  drawn: DrawnBudget,
) {
  budget = drawn.budget()
  for year in budget.terms.years() {
    (rows, ledger) = (year_sheet(budget, year).rows, work_out(budget).of_year(year))
    for position, line in budget.lines {
      at = rows.find_where(row => row.label == "{line.name}") else continue
      if line.item is :expense(it) and it.own_rate is some(rate) and rate > 0 {
        entered = line.quantity_in(year)
        expect rows[at + 1..at + 3].map(row => row.cells[2])
          == [entered, ledger.of_line(position).direct() - entered].map(money)
      } else {
        expect rows[at + 1].style != :memo
      }
    }
  }
}
