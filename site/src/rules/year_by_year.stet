// What the advice does to each year, under a cap on each year's direct costs.
import ./budget { Budget, same_but_for_quantities_of }
import ./growth { Span, at_its_largest }
import ./totals { direct_in }
import ./units { Year }

spec fn is_under_cap(budget: Budget, year: Year) -> Bool {
  direct_in(budget, year) <= budget.terms.cap
}

// A year that's chosen by itself is always advised on. With every year chosen, one that fits is
// left alone for as long as another is over.
spec fn is_to_be_fitted(budget: Budget, span: Span, year: Year) -> Bool {
  year < budget.terms.year_count and match span {
    :only(chosen) => year == chosen
    :every_year => not is_under_cap(budget, year)
      or every other in budget.terms.years() { is_under_cap(budget, other) }
  }
}

// A year that fits is never cut, and a year that's changed ends up fitting.
pub proof fn no_year_is_harmed(budget: Budget, position: Size, span: Span, year: Year) {
  require position < budget.lines.size and budget.terms.cap_basis == :yearly_direct

  spec made = at_its_largest(budget, position, span)
  spec before = budget.lines[position].quantity_in(year)
  spec after = made.lines[position].quantity_in(year)
  claim if is_under_cap(budget, year) { after >= before }
  claim if after != before {
    is_under_cap(made, year) and is_to_be_fitted(budget, span, year)
  }
}

// If any figures for the line would make the year fit, the advice does, with no less of the line.
pub proof fn a_year_gets_all_that_fits(
  budget: Budget,
  position: Size,
  span: Span,
  year: Year,
  other: Budget,
) {
  require position < budget.lines.size and budget.terms.cap_basis == :yearly_direct
  require is_to_be_fitted(budget, span, year)
  require same_but_for_quantities_of(budget.lines[position].id, budget, other)
  require is_under_cap(other, year)

  spec made = at_its_largest(budget, position, span)
  claim is_under_cap(made, year)
  claim other.lines[position].quantity_in(year) <= made.lines[position].quantity_in(year)
}
