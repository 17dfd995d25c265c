// One year's budget, line by line.
import ../rules/budget { Budget }
import ../rules/lines { Line }
import ../rules/totals {
  base_in, category_in, direct_in, line_overhead_in, line_total_in, overhead_in, total_in,
}
import ../rules/units { Year }
import ../words { months, year_name }
import ./sheet { Sheet, SheetRow, money }

const headers: List<Text> = ["Pay", "Benefits", "Direct cost", "Overhead base", "Overhead", "Total"]

pub fn year_sheet(budget: Budget, year: Year) -> Sheet {
  positions =
    budget.positions_by_category().filter(position => is_used(budget.lines[position], year))
  rows = positions.map(position => line_row(budget, position, year)) + [total_row(budget, year)]
  Sheet { corner: "Line", headers, rows }
}

fn is_used(line: Line, year: Year) -> Bool {
  match line.item {
    :person(person) => person.efforts[year].months > 0
    :expense(expense) => expense.amounts[year] > 0
  }
}

fn line_row(budget: Budget, position: Size, year: Year) -> SheetRow {
  (line, terms) = (budget.lines[position], budget.terms)
  var row = SheetRow { label: "{line.name}", cells: [:words(""), :words("")] }
  match line.item {
    :person(person) => {
      row.note = "{person.role.label}, {months(person.efforts[year].months)}"
      row.cells = [person.pay_in(year, terms), person.benefits_in(year, terms)].map(money)
    }
    :expense(expense) => row.note = expense.kind.label
  }

  row.cells += [
    line.direct_in(year, terms),
    line.base_in(year, terms),
    line_overhead_in(budget, position, year),
    line_total_in(budget, position, year),
  ].map(money)
  row
}

fn total_row(budget: Budget, year: Year) -> SheetRow {
  figures = [
    category_in(budget, :salaries, year),
    category_in(budget, :benefits, year),
    direct_in(budget, year),
    base_in(budget, year),
    overhead_in(budget, year),
    total_in(budget, year),
  ]
  SheetRow { label: "{year_name(year)} total", cells: figures.map(money), style: :total }
}
