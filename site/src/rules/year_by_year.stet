// Under a cap on each year's direct costs, each year of a line is fitted by itself.
import ./budget { Budget, same_but_for_quantities_of }
import ./cap { is_met, years_over }
import ./monotonic { less_meets_a_years_cap_too }
import ./search {
  a_step_is_a_cut_only_if_over, chosen_years_fit, largest_step, step_fits, year_search,
}
import ./steps { Ceilings, Span, Step, filling_step, grown }
import ./units { Year, max_years }

pub fn years_to_fit(budget: Budget, span: Span) -> List<Year> {
  require budget.terms.caps.yearly != :off
  claim every year: Year { result.has(year) == is_to_be_fitted(budget, span, year) }

  (years, over) = (budget.terms.years(), years_over(budget))
  match span {
    :only(chosen) => years.filter(year => year == chosen)
    :every_year if over.is_empty() => years
    :every_year => over
  }
}

// What the yearly cap's advice adds to each year, which is the most that any advice may add there.
pub fn yearly_ceilings(budget: Budget, position: Size, span: Span) -> Ceilings {
  require position < budget.lines.size and budget.terms.caps.yearly != :off
  claim every year: Year {
    result[year]
      == if is_to_be_fitted(budget, span, year) {
        largest_step(budget, position, year_search(year)) else 0
      } else {
        0
      }
  }

  years = years_to_fit(budget, span)
  List.filled_by(max_years, year => if years.has(year) {
    largest_step(budget, position, year_search(year)) else 0
  } else {
    0
  })
}

// A year that the line can't bring under the cap stays as it is.
pub fn fitted_year_by_year(budget: Budget, position: Size, span: Span) -> Budget {
  require position < budget.lines.size and budget.terms.caps.yearly != :off
  claim same_but_for_quantities_of(budget.lines[position].id, budget, result)
  claim every year: Year {
    result.lines[position].quantity_in(year)
      == if is_to_be_fitted(budget, span, year)
          and largest_step(budget, position, year_search(year)) is some(step) {
            grown(budget, position, :only(year), step).lines[position].quantity_in(year)
          } else {
            budget.lines[position].quantity_in(year)
          }
  }

  grown(budget, position, span, filling_step, ceilings: yearly_ceilings(budget, position, span))
}

pub spec fn is_under_cap(budget: Budget, year: Year) -> Bool { is_met(budget, :year(year)) }

// A year that's chosen by itself is always advised on. With every year chosen, one that fits is
// left alone for as long as another is over.
spec fn is_to_be_fitted(budget: Budget, span: Span, year: Year) -> Bool {
  year < budget.terms.year_count and match span {
    :only(chosen) => year == chosen
    :every_year => not is_under_cap(budget, year)
      or every other in budget.terms.years() { is_under_cap(budget, other) }
  }
}

// No ceiling is a cut while the chosen years fit, and none is growth while one of them is over.
pub proof fn ceilings_follow_the_years(budget: Budget, position: Size, span: Span) {
  require position < budget.lines.size and budget.terms.caps.yearly != :off

  spec ceilings = yearly_ceilings(budget, position, span)
  claim every year: Year {
    if chosen_years_fit(budget, span) { ceilings[year] >= 0 } else { ceilings[year] <= 0 }
  } by {
    a_step_is_a_cut_only_if_over(budget, position, year_search(year))
  }
}

// A year that fits is never cut, one that's over is never grown, and one that's changed fits.
pub proof fn no_year_is_harmed(budget: Budget, position: Size, span: Span, year: Year) {
  require position < budget.lines.size and budget.terms.caps.yearly != :off

  spec made = fitted_year_by_year(budget, position, span)
  spec before = budget.lines[position].quantity_in(year)
  spec after = made.lines[position].quantity_in(year)
  claim if is_under_cap(budget, year) { after >= before } else { after <= before }
  claim if after != before {
    is_under_cap(made, year) and is_to_be_fitted(budget, span, year)
  }

  if not is_to_be_fitted(budget, span, year) { return }
  if is_under_cap(budget, year) {
    a_year_gets_all_that_fits(budget, position, span, year, budget)
  }

  step = largest_step(budget, position, year_search(year)) else return
  less_meets_a_years_cap_too(
    budget,
    position,
    made,
    grown(budget, position, :only(year), step),
    year,
  )
  if after >= before {
    less_meets_a_years_cap_too(budget, position, budget, made, year)
  }
}

// If any figures for the line would make the year fit, the advice does, with no less of the line.
pub proof fn a_year_gets_all_that_fits(
  budget: Budget,
  position: Size,
  span: Span,
  year: Year,
  other: Budget,
) {
  require position < budget.lines.size and budget.terms.caps.yearly != :off
  require is_to_be_fitted(budget, span, year)
  require same_but_for_quantities_of(budget.lines[position].id, budget, other)
  require is_under_cap(other, year)

  spec made = fitted_year_by_year(budget, position, span)
  claim is_under_cap(made, year)
  claim other.lines[position].quantity_in(year) <= made.lines[position].quantity_in(year)

  // The step to the other's figure fits too, so the search finds one that's at least as large.
  step: Step = other.lines[position].quantity_in(year) - budget.lines[position].quantity_in(year)
  less_meets_a_years_cap_too(
    budget,
    position,
    grown(budget, position, :only(year), step),
    other,
    year,
  )
  prove step_fits(budget, position, year_search(year), step)
  largest = largest_step(budget, position, year_search(year)) else return
  less_meets_a_years_cap_too(
    budget,
    position,
    made,
    grown(budget, position, :only(year), largest),
    year,
  )
}
