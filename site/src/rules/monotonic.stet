// A search by halves is only right if a larger step never costs less. That isn't obvious for a
// partner, whose growth in an early year takes threshold from a later one, and lowers its overhead.
import ./agreement { years_add_up }
import ./budget { Budget, same_but_for_quantities_of }
import ./cap { counted_in, is_met }
import ./lines { Line, a_partner_gets_one_threshold, same_but_for_quantities }
import ./terms { Terms }
import ./totals { base_in, direct_in, grand_total, direct_total, total_in }
import ./units { Percent, Year, percent_of }

// The year costs no less, and has no more added to its base than to its cost.
spec fn is_larger_in(year: Year, small: Line, large: Line, terms: Terms) -> Bool {
  added = large.direct_in(year, terms) - small.direct_in(year, terms)
  0 <= added and large.base_in(year, terms) - small.base_in(year, terms) <= added
}

// Some years may have a lower base, but the whole project doesn't.
spec fn is_larger(small: Line, large: Line, terms: Terms) -> Bool {
  years = terms.years()
  (every year in years { is_larger_in(year, small, large, terms) })
    and years.sum(year => small.base_in(year, terms))
      <= years.sum(year => large.base_in(year, terms))
}

proof fn a_percentage_keeps_pace(small: Size, large: Size, rate: Percent) {
  require small <= large <= 10_000_000_000_000
  claim 0 <= percent_of(large, rate) - percent_of(small, rate) <= large - small
}

// A year's direct costs don't depend on what the line has in other years.
proof fn more_costs_more_in(small: Line, large: Line, terms: Terms, year: Year) {
  require same_but_for_quantities(small, large)
    and small.quantity_in(year) <= large.quantity_in(year)
  claim small.direct_in(year, terms) <= large.direct_in(year, terms)
  claim small.direct_in(year, terms) - small.own_overhead_in(year)
    <= large.direct_in(year, terms) - large.own_overhead_in(year)

  if small.item is :person(less_of) and large.item is :person(more_of) {
    prove less_of.salary_in(year, terms) == more_of.salary_in(year, terms)
    prove less_of.pay_in(year, terms) <= more_of.pay_in(year, terms)
  }
}

spec fn has_no_more(small: Line, large: Line) -> Bool {
  every year: Year { small.quantity_in(year) <= large.quantity_in(year) }
}

proof fn more_gives_a_larger_year(small: Line, large: Line, terms: Terms, year: Year) {
  require same_but_for_quantities(small, large) and has_no_more(small, large)
  claim is_larger_in(year, small, large, terms)
  claim small.is_partner() or small.base_in(year, terms) <= large.base_in(year, terms)

  prove every other: Year {
    small.direct_in(other, terms) <= large.direct_in(other, terms)
  } by {
    more_costs_more_in(small, large, terms, other)
  }

  if small.item is :person(less_of) and large.item is :person(more_of) {
    prove less_of.pay_in(year, terms) <= more_of.pay_in(year, terms)
  }
}

proof fn more_gives_a_larger_line(small: Line, large: Line, terms: Terms) {
  require same_but_for_quantities(small, large) and has_no_more(small, large)
  claim is_larger(small, large, terms)

  prove every year in terms.years() {
    is_larger_in(year, small, large, terms)
      and (small.is_partner() or small.base_in(year, terms) <= large.base_in(year, terms))
  } by {
    more_gives_a_larger_year(small, large, terms, year)
  }

  if small.is_partner() and not terms.skipped.has(:partners) {
    a_partner_gets_one_threshold(small, terms)
    a_partner_gets_one_threshold(large, terms)
  }
}

spec fn differ_in_one_line(small: Budget, large: Budget, position: Size) -> Bool {
  position < small.lines.size
    and position < large.lines.size
    and identical(small.terms, large.terms)
    and identical(large.lines, small.lines.with_item_at(position, large.lines[position]))
}

proof fn a_larger_line_costs_more_in(small: Budget, large: Budget, position: Size, year: Year) {
  require differ_in_one_line(small, large, position)
  require is_larger_in(year, small.lines[position], large.lines[position], small.terms)
  claim direct_in(small, year) <= direct_in(large, year)
  claim total_in(small, year) + large.lines[position].base_in(year, small.terms)
    <= total_in(large, year) + small.lines[position].base_in(year, small.terms)

  sum_with(small.lines, position, large.lines[position], line => line.direct_in(year, small.terms))
  (before, after) = (base_in(small, year), base_in(large, year))
  a_percentage_keeps_pace(min(before, after), max(before, after), small.terms.overhead_rate)
}

// Each year's total gains at least what the line's base does, and over all the years that base
// doesn't fall.
proof fn a_larger_line_costs_more(small: Budget, large: Budget, position: Size) {
  require differ_in_one_line(small, large, position)
  require is_larger(small.lines[position], large.lines[position], small.terms)
  claim grand_total(small) <= grand_total(large)

  terms = small.terms
  prove every year in terms.years() {
    direct_in(small, year) <= direct_in(large, year)
      and total_in(small, year) + large.lines[position].base_in(year, terms)
        <= total_in(large, year) + small.lines[position].base_in(year, terms)
  } by {
    a_larger_line_costs_more_in(small, large, position, year)
  }

  sum_le(
    terms.years(),
    year => total_in(small, year) + large.lines[position].base_in(year, terms),
    year => total_in(large, year) + small.lines[position].base_in(year, terms),
  )
  years_add_up(small)

  // The prover finds this by itself, but the argument needs both grand totals.
  years_add_up(large)
}

spec fn are_versions_of(budget: Budget, position: Size, small: Budget, large: Budget) -> Bool {
  position < budget.lines.size
    and same_but_for_quantities_of(budget.lines[position].id, budget, small)
    and same_but_for_quantities_of(budget.lines[position].id, budget, large)
}

proof fn versions_differ_in_one_line(budget: Budget, position: Size, small: Budget, large: Budget) {
  require are_versions_of(budget, position, small, large)
  claim differ_in_one_line(small, large, position)
  claim same_but_for_quantities(small.lines[position], large.lines[position])
}

proof fn less_counts_for_no_more(
  budget: Budget,
  position: Size,
  small: Budget,
  large: Budget,
  year: Year,
) {
  require are_versions_of(budget, position, small, large)
  require small.lines[position].quantity_in(year) <= large.lines[position].quantity_in(year)
  claim counted_in(small, year) <= counted_in(large, year)

  versions_differ_in_one_line(budget, position, small, large)
  more_costs_more_in(small.lines[position], large.lines[position], budget.terms, year)
}

pub proof fn less_meets_a_years_cap_too(
  budget: Budget,
  position: Size,
  small: Budget,
  large: Budget,
  year: Year,
) {
  require are_versions_of(budget, position, small, large)
  require small.lines[position].quantity_in(year) <= large.lines[position].quantity_in(year)
  claim if is_met(large, :year(year)) { is_met(small, :year(year)) }

  less_counts_for_no_more(budget, position, small, large, year)
}

pub proof fn less_meets_the_projects_cap_too(
  budget: Budget,
  position: Size,
  small: Budget,
  large: Budget,
) {
  require are_versions_of(budget, position, small, large)
  require has_no_more(small.lines[position], large.lines[position])
  claim if is_met(large, :project) { is_met(small, :project) }

  versions_differ_in_one_line(budget, position, small, large)
  more_gives_a_larger_line(small.lines[position], large.lines[position], budget.terms)
  a_larger_line_costs_more(small, large, position)
  prove every year in budget.terms.years() {
    counted_in(small, year) <= counted_in(large, year)
  } by {
    less_counts_for_no_more(budget, position, small, large, year)
  }

  sum_le(budget.terms.years(), year => counted_in(small, year), year => counted_in(large, year))
}
