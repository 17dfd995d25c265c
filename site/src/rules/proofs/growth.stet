// What the advice guarantees, under a project cap alone and under both caps.
part of growth

// Under a project cap alone, if any change to the line fits, so does the one that's made, and no
// year of it gets less. year_by_year.stet says that of a cap on each year.
pub proof fn nothing_larger_fits(
  budget: Budget,
  position: Size,
  span: Span,
  step: Step,
  year: Year,
) {
  require position < budget.lines.size and budget.terms.caps.yearly == :off
  require is_met(grown(budget, position, span, step), :project)
  require largest_step(budget, position, project_search(budget, position, span)) returns _

  spec made = at_its_largest(budget, position, span)
  claim is_met(made, :project)
  claim grown(budget, position, span, step).lines[position].quantity_in(year)
    <= made.lines[position].quantity_in(year)
}

// Under a project cap alone, a budget is left over the cap just when no step of the line fits.
pub proof fn a_cut_is_made_if_any_fits(budget: Budget, position: Size, span: Span) {
  require position < budget.lines.size and budget.terms.caps.yearly == :off

  spec is_unchanged =
    at_its_largest(budget, position, span).lines[position] == budget.lines[position]
  claim (largest_step(budget, position, project_search(budget, position, span)) is none)
    == (is_unchanged and not span_fits(budget, span))

  prove identical(grown(budget, position, span, 0), budget)
}

// What a year has if the line takes the step, but is held where the yearly cap's advice would
// leave it.
spec fn held_quantity(budget: Budget, position: Size, span: Span, step: Step, year: Year) -> Int {
  require position < budget.lines.size and budget.terms.caps.has_both()

  min(
    grown(budget, position, span, step).lines[position].quantity_in(year),
    fitted_year_by_year(budget, position, span).lines[position].quantity_in(year),
  )
}

// Under both caps, the advice is one step for all the chosen years, each held at its ceiling.
pub proof fn the_years_move_together(budget: Budget, position: Size, span: Span, year: Year) {
  require position < budget.lines.size and budget.terms.caps.has_both()

  spec made = at_its_largest(budget, position, span)
  claim if largest_step(budget, position, project_search(budget, position, span)) is some(step) {
    made.lines[position].quantity_in(year) == held_quantity(budget, position, span, step, year)
  } else {
    identical(made, budget) and not is_met(emptied(budget, position, span), :project)
  }

  search = project_search(budget, position, span)
  least = tried(budget, position, search, emptying_step)
  less_meets_the_projects_cap_too(budget, position, least, emptied(budget, position, span))
  prove step_fits(budget, position, search, emptying_step) == is_met(least, :project)
}

// If any such step meets the project cap, so does the advice, and no year of it gets less.
pub proof fn no_larger_step_fits_both(
  budget: Budget,
  position: Size,
  span: Span,
  step: Step,
  other: Budget,
  year: Year,
) {
  require position < budget.lines.size and budget.terms.caps.has_both()
  require same_but_for_quantities_of(budget.lines[position].id, budget, other)
  require every each_year: Year {
    other.lines[position].quantity_in(each_year)
      == held_quantity(budget, position, span, step, each_year)
  }

  require is_met(other, :project)
  require step_fits(budget, position, project_search(budget, position, span), step) returns _
  require largest_step(budget, position, project_search(budget, position, span)) returns _

  spec made = at_its_largest(budget, position, span)
  claim is_met(made, :project)
  claim other.lines[position].quantity_in(year) <= made.lines[position].quantity_in(year)

  search = project_search(budget, position, span)
  less_meets_the_projects_cap_too(budget, position, tried(budget, position, search, step), other)
  prove step_fits(budget, position, search, step)
}

// A line is never cut in a span that fits, and never grown in one that doesn't.
pub proof fn only_an_excess_is_cut(budget: Budget, position: Size, span: Span, year: Year) {
  require position < budget.lines.size

  spec before = budget.lines[position].quantity_in(year)
  spec after = at_its_largest(budget, position, span).lines[position].quantity_in(year)
  claim if span_fits(budget, span) { after >= before } else { after <= before }

  if budget.terms.caps.yearly != :off { ceilings_follow_the_years(budget, position, span) }
  if budget.terms.caps.project != :off and chosen_years_fit(budget, span) {
    a_step_is_a_cut_only_if_over(budget, position, project_search(budget, position, span))
  }
}

// Taking the advice never puts a year over the cap, whether or not the project has one too.
pub proof fn no_year_is_put_over(budget: Budget, position: Size, span: Span) {
  require position < budget.lines.size and budget.terms.caps.yearly != :off

  spec made = at_its_largest(budget, position, span)
  spec fitted = fitted_year_by_year(budget, position, span)
  claim every year: Year {
    if is_under_cap(budget, year) { is_under_cap(made, year) }
  } by {
    no_year_is_harmed(budget, position, span, year)
    if made.lines[position].quantity_in(year) <= budget.lines[position].quantity_in(year) {
      less_meets_a_years_cap_too(budget, position, made, budget, year)
    } else {
      less_meets_a_years_cap_too(budget, position, made, fitted, year)
    }
  }
}
