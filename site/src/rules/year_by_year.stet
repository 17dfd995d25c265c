// Under a cap on each year's direct costs, each year of a line is fitted by itself.
import ./budget { Budget, same_but_for_quantities_of }
import ./cap { fits, room_in }
import ./growth { Span, Step, at_its_largest, grown, largest_step, step_fits, stepped_item }
import ./totals { direct_in }
import ./units { Year, max_years }

pub fn years_to_fit(budget: Budget, span: Span) -> List<Year> {
  require budget.terms.cap_basis == :yearly_direct
  claim every year: Year { result.has(year) == is_to_be_fitted(budget, span, year) }

  years = budget.terms.years()
  match span {
    :only(chosen) => years.filter(year => year == chosen)
    :every_year if fits(budget) => years
    :every_year => years.filter(year => room_in(budget, year) < 0)
  }
}

// A year that the line can't bring under the cap stays as it is.
pub fn fitted_year_by_year(budget: Budget, position: Size, span: Span) -> Budget {
  require position < budget.lines.size and budget.terms.cap_basis == :yearly_direct
  claim same_but_for_quantities_of(budget.lines[position].id, budget, result)
  claim every year: Year {
    result.lines[position].quantity_in(year)
      == if is_to_be_fitted(budget, span, year)
          and largest_step(budget, position, :only(year)) is some(step) {
            grown(budget, position, :only(year), step).lines[position].quantity_in(year)
          } else {
            budget.lines[position].quantity_in(year)
          }
  }

  years = years_to_fit(budget, span)
  steps: List<Step> = List.filled_by(max_years, year => if years.has(year) {
    largest_step(budget, position, :only(year)) else 0
  } else {
    0
  })

  budget.with_item(position, stepped_item(budget.lines[position].item, steps))
}

spec fn is_under_cap(budget: Budget, year: Year) -> Bool {
  direct_in(budget, year) <= budget.terms.cap
}

// A year that's chosen by itself is always advised on. With every year chosen, one that fits is
// left alone for as long as another is over.
spec fn is_to_be_fitted(budget: Budget, span: Span, year: Year) -> Bool {
  year < budget.terms.year_count and match span {
    :only(chosen) => year == chosen
    :every_year => not is_under_cap(budget, year)
      or every other in budget.terms.years() { is_under_cap(budget, other) }
  }
}

// A year's direct costs don't depend on what the line has in other years.
proof fn less_costs_no_more(
  budget: Budget,
  position: Size,
  small: Budget,
  large: Budget,
  year: Year,
) {
  require position < budget.lines.size
  require same_but_for_quantities_of(budget.lines[position].id, budget, small)
  require same_but_for_quantities_of(budget.lines[position].id, budget, large)
  require small.lines[position].quantity_in(year) <= large.lines[position].quantity_in(year)
  claim direct_in(small, year) <= direct_in(large, year)

  terms = budget.terms
  if small.lines[position].item is :person(less_of)
      and large.lines[position].item is :person(more_of) {
    prove less_of.pay_in(year, terms) <= more_of.pay_in(year, terms)
  }

  prove small.lines[position].direct_in(year, terms) <= large.lines[position].direct_in(year, terms)
  prove identical(large.lines, small.lines.with_item_at(position, large.lines[position]))
}

// A year that fits is never cut, one that's over is never grown, and one that's changed fits.
pub proof fn no_year_is_harmed(budget: Budget, position: Size, span: Span, year: Year) {
  require position < budget.lines.size and budget.terms.cap_basis == :yearly_direct

  spec made = at_its_largest(budget, position, span)
  spec before = budget.lines[position].quantity_in(year)
  spec after = made.lines[position].quantity_in(year)
  claim if is_under_cap(budget, year) { after >= before } else { after <= before }
  claim if after != before {
    is_under_cap(made, year) and is_to_be_fitted(budget, span, year)
  }

  if not is_to_be_fitted(budget, span, year) { return }
  if is_under_cap(budget, year) {
    a_year_gets_all_that_fits(budget, position, span, year, budget)
  }

  step = largest_step(budget, position, :only(year)) else return
  less_costs_no_more(budget, position, made, grown(budget, position, :only(year), step), year)
  if after >= before { less_costs_no_more(budget, position, budget, made, year) }
}

// If any figures for the line would make the year fit, the advice does, with no less of the line.
pub proof fn a_year_gets_all_that_fits(
  budget: Budget,
  position: Size,
  span: Span,
  year: Year,
  other: Budget,
) {
  require position < budget.lines.size and budget.terms.cap_basis == :yearly_direct
  require is_to_be_fitted(budget, span, year)
  require same_but_for_quantities_of(budget.lines[position].id, budget, other)
  require is_under_cap(other, year)

  spec made = at_its_largest(budget, position, span)
  claim is_under_cap(made, year)
  claim other.lines[position].quantity_in(year) <= made.lines[position].quantity_in(year)

  // The step to the other's figure fits too, so the search finds one that's at least as large.
  step: Step = other.lines[position].quantity_in(year) - budget.lines[position].quantity_in(year)
  less_costs_no_more(budget, position, grown(budget, position, :only(year), step), other, year)
  prove step_fits(budget, position, :only(year), step)
  largest = largest_step(budget, position, :only(year)) else return
  less_costs_no_more(budget, position, made, grown(budget, position, :only(year), largest), year)
}

// Taking the advice never puts a year over the cap.
pub proof fn no_year_is_put_over(budget: Budget, position: Size, span: Span) {
  require position < budget.lines.size and budget.terms.cap_basis == :yearly_direct

  spec made = at_its_largest(budget, position, span)
  claim every year: Year {
    if is_under_cap(budget, year) { is_under_cap(made, year) }
  } by {
    no_year_is_harmed(budget, position, span, year)
    if made.lines[position].quantity_in(year) == budget.lines[position].quantity_in(year) {
      less_costs_no_more(budget, position, made, budget, year)
    }
  }
}
