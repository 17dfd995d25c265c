// Sorting the lines, and leaving out the unused ones, changes no column's sum.
part of yearly

proof fn an_unused_line_has_no_figures(budget: Budget, position: Size, year: Year, column: Int) {
  require position < budget.lines.size and not is_used(budget.lines[position], year)
  claim line_figure(budget, position, year, column) == 0
}

spec fn figure_of_first(budget: Budget, count: Size, year: Year, column: Int) -> Int {
  require count <= budget.lines.size

  (lines, terms) = (budget.lines[..count], budget.terms)
  match column {
    0 => lines.sum(line => line.cost_in(:salaries, year, terms))
    1 => lines.sum(line => line.cost_in(:benefits, year, terms))
    2 => lines.sum(line => line.direct_in(year, terms))
    3 => lines.sum(line => line.base_in(year, terms))
    4 => totals.overhead_on_first(budget, count, year)
    else =>
      lines.sum(line => line.direct_in(year, terms)) + totals.overhead_on_first(budget, count, year)
  }
}

proof fn first_lines_add_up(budget: Budget, count: Size, year: Year, column: Int) {
  require count <= budget.lines.size
  claim budget.positions()[..count].sum(position => line_figure(budget, position, year, column))
    == figure_of_first(budget, count, year, column)
  decreases count

  if count > 0 { first_lines_add_up(budget, count - 1, year, column) }
}

proof fn used_lines_add_up(order: [Size], budget: Budget, year: Year, column: Int) {
  require is_permutation(order, budget.positions())

  spec used = order.filter(position => is_used(budget.lines[position], year))
  claim used.sum(position => line_figure(budget, position, year, column))
    == total_figure(budget, year, column)

  first_lines_add_up(budget, budget.lines.size, year, column)
  prove figure_of_first(budget, budget.lines.size, year, column)
    == total_figure(budget, year, column)
  permutation_sum(
    order,
    budget.positions(),
    position => line_figure(budget, position, year, column),
  )
  unused_lines_add_nothing(order, budget, year, column)
}

proof fn unused_lines_add_nothing(order: [Size], budget: Budget, year: Year, column: Int) {
  require every position in order { position < budget.lines.size }

  spec used = order.filter(position => is_used(budget.lines[position], year))
  claim used.sum(position => line_figure(budget, position, year, column))
    == order.sum(position => line_figure(budget, position, year, column))

  decreases order.size

  first = order.first() else return
  if not is_used(budget.lines[first], year) {
    an_unused_line_has_no_figures(budget, first, year, column)
  }

  unused_lines_add_nothing(order[1..], budget, year, column)
}

proof fn listed_lines_add_up(positions: [Size], budget: Budget, year: Year, column: Int) {
  require 0 <= column < headers.size
    and every position in positions { position < budget.lines.size }
  require every position in positions { line_rows(budget, position, year) returns _ }
  claim costs_down(positions.flat_map(position => line_rows(budget, position, year)), column)
    == positions.sum(position => line_figure(budget, position, year, column))
  decreases positions.size

  first = positions.first() else return
  listed_lines_add_up(positions[1..], budget, year, column)
  rest = positions[1..].flat_map(position => line_rows(budget, position, year))
  prove positions.flat_map(position => line_rows(budget, position, year))
    == line_rows(budget, first, year) + rest
  prove costs_down(line_rows(budget, first, year) + rest, column)
    == costs_down(line_rows(budget, first, year), column) + costs_down(rest, column)
}
