// What a whole budget costs, by year, by category and by line. agreement.stet proves that those
// three ways of adding it up come to the same grand total.
import ./budget { Budget, max_lines }
import ./lines { Line }
import ./people { max_pay }
import ./terms { Category, Terms }
import ./units { Year, is_rounded, percent_of }

const max_yearly = max_lines * 2 * max_pay

pub fn category_in(budget: Budget, category: Category, year: Year) -> Int {
  claim 0 <= result <= max_yearly
  claim never panics

  budget.lines.sum(line => line.cost_in(category, year, budget.terms))
}

pub fn direct_in(budget: Budget, year: Year) -> Int {
  claim 0 <= result <= max_yearly
  claim never panics

  budget.lines.sum(line => line.direct_in(year, budget.terms))
}

// The part of that which is partners' own overhead.
pub fn own_overhead_in(budget: Budget, year: Year) -> Int {
  claim 0 <= result <= max_yearly
  claim never panics

  budget.lines.sum(line => line.own_overhead_in(year))
}

fn base_of(lines: [Line], year: Year, terms: Terms) -> Int {
  require lines.size <= max_lines
  claim 0 <= result <= max_yearly
  claim never panics

  lines.sum(line => line.base_in(year, terms))
}

// The costs that overhead is charged on.
pub fn base_in(budget: Budget, year: Year) -> Int { base_of(budget.lines, year, budget.terms) }

// A sponsor checks the rate against the year's base, so overhead is rounded once for the year.
pub fn overhead_in(budget: Budget, year: Year) -> Int {
  spec base = budget.lines.sum(line => line.base_in(year, budget.terms))
  claim is_rounded(result, base * budget.terms.overhead_rate.units, 10_000)
  claim never panics

  percent_of(base_in(budget, year), budget.terms.overhead_rate)
}

pub fn total_in(budget: Budget, year: Year) -> Int {
  direct_in(budget, year) + overhead_in(budget, year)
}

// What a year's overhead would be if the budget had only its first `count` lines.
pub fn overhead_on_first(budget: Budget, count: Size, year: Year) -> Int {
  require count <= budget.lines.size

  percent_of(base_of(budget.lines[..count], year, budget.terms), budget.terms.overhead_rate)
}

// A line's share of a year's overhead. Rounding each share by itself would lose or gain dollars, so
// a share is what the line adds to the overhead on the lines before it.
pub fn line_overhead_in(budget: Budget, position: Size, year: Year) -> Int {
  require position < budget.lines.size
  spec exact = budget.lines[position].base_in(year, budget.terms) * budget.terms.overhead_rate.units

  // It's less than a dollar from the exact share, and so it's nothing for a line that's skipped.
  claim -10_000 < result * 10_000 - exact < 10_000
  claim never panics

  overhead_on_first(budget, position + 1, year) - overhead_on_first(budget, position, year)
}

pub fn line_total_in(budget: Budget, position: Size, year: Year) -> Int {
  require position < budget.lines.size
  claim 0 <= result <= 4 * max_pay
  claim never panics

  budget.lines[position].direct_in(year, budget.terms) + line_overhead_in(budget, position, year)
}

pub fn line_total(budget: Budget, position: Size) -> Int {
  require position < budget.lines.size
  claim never panics

  budget.terms.years().sum(year => line_total_in(budget, position, year))
}

pub fn category_total(budget: Budget, category: Category) -> Int {
  budget.terms.years().sum(year => category_in(budget, category, year))
}

pub fn direct_total(budget: Budget) -> Int {
  budget.terms.years().sum(year => direct_in(budget, year))
}

pub fn overhead_total(budget: Budget) -> Int {
  budget.terms.years().sum(year => overhead_in(budget, year))
}

pub fn grand_total(budget: Budget) -> Int {
  claim never panics

  direct_total(budget) + overhead_total(budget)
}

// What the salary limit leaves to the university, which is no part of that.
pub fn university_part_in(budget: Budget, year: Year) -> Int {
  spec unlimited = Terms { ..budget.terms, salary_limit: :off }
  claim direct_in(budget, year) + result
    == budget.lines.sum(line => line.direct_in(year, unlimited))

  budget.lines.sum(line => line.university_part_in(year, budget.terms))
}
