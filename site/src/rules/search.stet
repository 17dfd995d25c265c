// Finds the largest step of a line that meets one cap.
import ./budget { Budget }
import ./cap { Cap, is_met }
import ./monotonic { less_meets_a_years_cap_too, less_meets_the_projects_cap_too }
import ./steps { Ceilings, Span, Step, emptying_step, filling_step, grown, is_chosen, no_ceilings }
import ./units { Year }

pub spec fn chosen_years_fit(budget: Budget, span: Span) -> Bool {
  every year: Year {
    not is_chosen(year, span, budget.terms.year_count) or is_met(budget, :year(year))
  }
}

// Under a cap on each year, a year that isn't chosen doesn't matter.
pub fn span_fits(budget: Budget, span: Span) -> Bool {
  claim result == (is_met(budget, :project) and chosen_years_fit(budget, span))
  claim never panics

  is_met(budget, :project)
    and budget.terms.years().all(year => not span.has(year) or is_met(budget, :year(year)))
}

pub data Search { cap: Cap, span: Span, ceilings: Ceilings }

pub fn year_search(year: Year) -> Search {
  Search { cap: :year(year), span: :only(year), ceilings: no_ceilings }
}

pub fn tried(budget: Budget, position: Size, search: Search, step: Step) -> Budget {
  require position < budget.lines.size

  grown(budget, position, search.span, step, ceilings: search.ceilings)
}

pub fn step_fits(budget: Budget, position: Size, search: Search, step: Step) -> Bool {
  require position < budget.lines.size
  claim never panics

  is_met(tried(budget, position, search, step), search.cap)
}

// The largest step that fits. It's negative if the line has to shrink, and none if even emptying it
// isn't enough. It's filling_step if the line can be filled, or reach its ceilings, under the cap.
//
// Each try costs the whole budget, so raises, benefits, thresholds and rounding are all counted.
pub fn largest_step(budget: Budget, position: Size, search: Search) -> Step? {
  require position < budget.lines.size
  claim if result is some(largest) { step_fits(budget, position, search, largest) }
  claim every step: Step {
    if step_fits(budget, position, search, step) returns does_fit {
      does_fit == (result is some(largest) and step <= largest)
    }
  }

  claim never panics
  claim terminates

  proof smaller_steps_fit_too(budget, position, search)
  if not step_fits(budget, position, search, emptying_step) { return none }
  if step_fits(budget, position, search, filling_step) { return filling_step }

  var fitting: Step = emptying_step, too_large: Step = filling_step
  while too_large - fitting > 1 {
    // The answer stays between a step that fits and one that doesn't.
    invariant step_fits(budget, position, search, fitting)
    invariant step_fits(budget, position, search, too_large) returns _
    invariant not step_fits(budget, position, search, too_large)

    middle = fitting + (too_large - fitting) / 2
    if step_fits(budget, position, search, middle) { fitting = middle } else { too_large = middle }
  }

  fitting
}

proof fn a_smaller_step_fits_too(
  budget: Budget,
  position: Size,
  search: Search,
  step: Step,
  more: Step,
) {
  require position < budget.lines.size and step <= more
  require step_fits(budget, position, search, more)
  claim step_fits(budget, position, search, step)

  (small, large) = (tried(budget, position, search, step), tried(budget, position, search, more))
  match search.cap {
    :project => less_meets_the_projects_cap_too(budget, position, small, large)
    :year(year) => less_meets_a_years_cap_too(budget, position, small, large, year)
  }
}

pub proof fn smaller_steps_fit_too(budget: Budget, position: Size, search: Search) {
  require position < budget.lines.size
  claim every step: Step, more: Step {
    if step <= more and step_fits(budget, position, search, more) {
      step_fits(budget, position, search, step)
    }
  } by {
    a_smaller_step_fits_too(budget, position, search, step, more)
  }
}

// Unless a ceiling calls for a cut, a step of nothing changes nothing.
pub proof fn a_step_is_a_cut_only_if_over(budget: Budget, position: Size, search: Search) {
  require position < budget.lines.size and every year: Year { search.ceilings[year] >= 0 }
  claim if largest_step(budget, position, search) is some(step) {
    (step >= 0) == is_met(budget, search.cap)
  }

  prove identical(tried(budget, position, search, 0), budget)
}
