// One year's budget, line by line.
import ../rules/budget { Budget }
import ../rules/lines { Line }
import ../rules/people { Person }
import ../rules/terms { Terms }
import ../rules/totals {
  base_in, category_in, direct_in, line_overhead_in, line_total_in, overhead_in, total_in,
}
import ../rules/units { Year }
import ../words { dollars, months, percent, year_name }
import ./sheet { Cell, Sheet, SheetRow, costs_down, money }

part proofs/yearly

const headers: List<Text> = ["Pay", "Benefits", "Direct cost", "Overhead base", "Overhead", "Total"]

pub fn year_sheet(budget: Budget, year: Year) -> Sheet {
  // Each column adds up to the total row, though unused lines are left out.
  claim result.rows.last() == total_row(budget, year)
  claim every column in 0..headers.size {
    costs_down(result.rows, column) == total_row(budget, year).amount(column)
  }

  positions =
    budget.positions_by_category().filter(position => is_used(budget.lines[position], year))
  rows = positions.flat_map(position => line_rows(budget, position, year))
  prove every column in 0..headers.size {
    costs_down(rows, column) == total_figure(budget, year, column)
  } by {
    listed_lines_add_up(positions, budget, year, column)
    used_lines_add_up(budget.positions_by_category(), budget, year, column)
  }

  Sheet { corner: "Line", headers, rows: rows + [total_row(budget, year)] }
}

fn is_used(line: Line, year: Year) -> Bool {
  match line.item {
    :person(person) => person.efforts[year].months > 0
    :expense(expense) => expense.amounts[year] > 0
  }
}

// What belongs under each of the headers.
spec fn line_figure(budget: Budget, position: Size, year: Year, column: Int) -> Int {
  line = budget.lines.get(position) else return 0
  match column {
    0 => line.cost_in(:salaries, year, budget.terms)
    1 => line.cost_in(:benefits, year, budget.terms)
    2 => line.direct_in(year, budget.terms)
    3 => line.base_in(year, budget.terms)
    4 => line_overhead_in(budget, position, year)
    else => line_total_in(budget, position, year)
  }
}

spec fn total_figure(budget: Budget, year: Year, column: Int) -> Int {
  match column {
    0 => category_in(budget, :salaries, year)
    1 => category_in(budget, :benefits, year)
    2 => direct_in(budget, year)
    3 => base_in(budget, year)
    4 => overhead_in(budget, year)
    else => total_in(budget, year)
  }
}

fn line_rows(budget: Budget, position: Size, year: Year) -> List<SheetRow> {
  require position < budget.lines.size
  claim every column in 0..headers.size {
    costs_down(result, column) == line_figure(budget, position, year, column)
  }

  row = line_row(budget, position, year)
  :expense(expense) = budget.lines[position].item else return [row]
  rate = expense.rate_to_show() else return [row]
  [
    row,
    part_row("Of which its direct costs", expense.amounts[year]),
    part_row("Of which its own overhead at {percent(rate)}", expense.own_overhead_in(year)),
  ]
}

// A part of the direct cost in the row above.
fn part_row(label: Str, amount: Int) -> SheetRow {
  blank = Cell.words("")
  SheetRow { label, cells: [blank, blank, money(amount), blank, blank, blank], style: :memo }
}

fn line_row(budget: Budget, position: Size, year: Year) -> SheetRow {
  require position < budget.lines.size
  claim result.style == :cost and result.label == "{budget.lines[position].name}"
  claim every column in 0..headers.size {
    result.amount(column) == line_figure(budget, position, year, column)
  }

  (line, terms) = (budget.lines[position], budget.terms)
  var row = SheetRow { label: "{line.name}", cells: [:words(""), :words("")] }
  match line.item {
    :person(person) => {
      row.note = describe_effort(person, year, terms)
      row.cells = [person.pay_in(year, terms), person.benefits_in(year, terms)].map(money)
    }
    :expense(expense) => row.note = expense.kind.label
  }

  row.cells += [
    line.direct_in(year, terms),
    line.base_in(year, terms),
    line_overhead_in(budget, position, year),
    line_total_in(budget, position, year),
  ].map(money)
  row
}

fn describe_effort(person: Person, year: Year, terms: Terms) -> Text {
  effort = "{person.role.label}, {months(person.efforts[year].months)}"
  (salary, allowed) = (person.salary_in(year, terms), person.allowed_salary_in(year, terms))
  if allowed == salary { return effort }
  "{effort}, on {dollars(allowed)} of a {dollars(salary)} salary"
}

fn total_row(budget: Budget, year: Year) -> SheetRow {
  claim result.style == :total
  claim every column in 0..headers.size {
    result.amount(column) == total_figure(budget, year, column)
  }

  figures = [
    category_in(budget, :salaries, year),
    category_in(budget, :benefits, year),
    direct_in(budget, year),
    base_in(budget, year),
    overhead_in(budget, year),
    total_in(budget, year),
  ]
  SheetRow { label: "{year_name(year)} total", cells: figures.map(money), style: :total }
}
