import ../rules/plain { Ledger, work_out }
import ../rules/samples { DrawnBudget }
import ../rules/units { Limit }
import ./sheet { Cell }

fn across(budget: Budget, figure: fn(Ledger) -> Int) -> List<Cell> {
  ledger = work_out(budget)
  budget.terms.years().map(year => money(figure(ledger.of_year(year)))) + [money(figure(ledger))]
}

fn cells_of(table: Sheet, label: Str) -> List<Cell>? {
  table.rows.first_where(row => row.label.starts_with(label))?.cells
}

test "any budget's totals have the plain version's figures beside their labels" (
  drawn: DrawnBudget,
) {
  budget = drawn.budget()
  table = category_sheet(budget)
  for category in Category.all {
    expect cells_of(table, category.label) == across(budget, it => it.cost_of(category))
  }

  expect cells_of(table, "Direct costs") == across(budget, it => it.direct())
  expect cells_of(table, "Overhead") == across(budget, it => it.overhead())
  expect cells_of(table, "Total request") == across(budget, it => it.total())
}

test "in any budget, what overhead skips is taken off under its own name" (drawn: DrawnBudget) {
  budget = drawn.budget()
  (table, skipped) = (overhead_sheet(budget), budget.terms.skipped)
  for category in Category.all {
    cells = cells_of(table, "Less {category.name}")
    if skipped.has(category) {
      expect cells == across(budget, it => -it.cost_of(category))
    } else {
      expect cells is none
    }
  }

  for position, line in budget.lines {
    cells = cells_of(table, "Less {line.name}, past")
    if line.is_partner() and not skipped.has(:partners) {
      expect cells
        == across(budget, it => it.of_line(position).base() - it.of_line(position).direct())
    } else {
      expect cells is none
    }
  }

  expect cells_of(table, "Overhead base") == across(budget, it => it.base())
  expect cells_of(table, "Overhead at") == across(budget, it => it.overhead())
}

test "the university pays what the limit takes off each person, and nobody else is listed" (
  drawn: DrawnBudget,
) {
  budget = drawn.budget()
  var unlimited = copy budget
  unlimited.terms.salary_limit = Limit.off
  (full, limited) = (work_out(unlimited), work_out(budget))

  var expected = List<(Text, List<Cell>)>()
  for position, line in budget.lines {
    (own_full, own) = (full.of_line(position), limited.of_line(position))
    if own_full.direct() != own.direct() {
      expected.push(("{line.name}", taken_off(own_full, own, budget.terms)))
    }
  }

  if not expected.is_empty() {
    expected.push(("The university's total", taken_off(full, limited, budget.terms)))
  }

  listed = university_sheet(budget).map(table => table.rows.map(row => (row.label, row.cells)))
  expect listed == if expected.is_empty() { none } else { some(expected) }
}

fn taken_off(full: Ledger, limited: Ledger, terms: Terms) -> List<Cell> {
  terms.years().map(year => money(full.of_year(year).direct() - limited.of_year(year).direct()))
    + [money(full.direct() - limited.direct())]
}
