// Totals by year, by category and by line agree exactly with the grand total, in every budget.
import ./budget { Budget }
import ./terms { Category }
import ./totals {
  category_in, category_total, direct_in, grand_total, line_overhead_in, line_total, line_total_in,
  overhead_in, overhead_on_first, overhead_total, total_in,
}
import ./units { Year }

pub proof fn years_add_up(budget: Budget) {
  claim budget.terms.years().sum(year => total_in(budget, year)) == grand_total(budget)
}

// The sums below would still agree if two categories traded costs.
pub proof fn a_category_has_its_own_costs(budget: Budget, category: Category, year: Year) {
  claim category_in(budget, category, year)
    == budget.lines.sum(line => line.cost_in(category, year, budget.terms))
}

pub proof fn categories_add_up_in(budget: Budget, year: Year) {
  claim Category.all.sum(category => category_in(budget, category, year)) == direct_in(budget, year)

  sum_by_rows_or_columns(
    Category.all,
    budget.lines,
    (category, line) => line.cost_in(category, year, budget.terms),
    category => category_in(budget, category, year),
    line => line.direct_in(year, budget.terms),
  )
}

pub proof fn categories_add_up(budget: Budget) {
  spec direct = Category.all.sum(category => category_total(budget, category))
  claim direct + overhead_total(budget) == grand_total(budget)

  years = budget.terms.years()
  prove every year in years {
    Category.all.sum(category => category_in(budget, category, year)) == direct_in(budget, year)
  } by {
    categories_add_up_in(budget, year)
  }

  sum_by_rows_or_columns(
    Category.all,
    years,
    (category, year) => category_in(budget, category, year),
    category => category_total(budget, category),
    year => direct_in(budget, year),
  )
}

pub proof fn lines_add_up_in(budget: Budget, year: Year) {
  spec positions = budget.positions()
  claim positions.sum(position => line_total_in(budget, position, year)) == total_in(budget, year)

  terms = budget.terms
  prove every n in 0..=budget.lines.size {
    positions[..n].sum(position => line_total_in(budget, position, year))
      == budget.lines[..n].sum(line => line.direct_in(year, terms))
        + overhead_on_first(budget, n, year)
  }
}

proof fn lines_add_up_over(budget: Budget, years: [Year]) {
  claim budget.positions().sum(position => years.sum(year => line_total_in(budget, position, year)))
    == years.sum(year => total_in(budget, year))
  decreases years.size

  first = years.first() else return
  lines_add_up_in(budget, first)
  lines_add_up_over(budget, years[1..])
}

pub proof fn lines_add_up(budget: Budget) {
  claim budget.positions().sum(position => line_total(budget, position)) == grand_total(budget)

  lines_add_up_over(budget, budget.terms.years())
  sum_same(
    budget.positions(),
    position => line_total(budget, position),
    position => budget.terms.years().sum(year => line_total_in(budget, position, year)),
  )
  years_add_up(budget)
}
