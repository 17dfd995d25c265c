// Takes the advice, which makes one line as large as the caps allow.
import ./budget { Budget, same_but_for_quantities_of }
import ./cap { Cap, is_met }
import ./monotonic { less_meets_a_years_cap_too, less_meets_the_projects_cap_too }
import ./search {
  Search, a_step_is_a_cut_only_if_over, chosen_years_fit, largest_step, span_fits, step_fits, tried,
}
import ./steps { Span, Step, emptied, emptying_step, grown, is_chosen, no_ceilings }
import ./units { Year }
import ./year_by_year {
  ceilings_follow_the_years, fitted_year_by_year, is_under_cap, no_year_is_harmed, yearly_ceilings,
}

part proofs/growth

// If there's a yearly cap too, no year may pass what that cap's advice would leave in it.
pub fn project_search(budget: Budget, position: Size, span: Span) -> Search {
  require position < budget.lines.size

  ceilings = if budget.terms.caps.yearly == :off {
    no_ceilings
  } else {
    yearly_ceilings(budget, position, span)
  }

  Search { cap: :project, span, ceilings }
}

// The budget that the page's advice describes, and that taking it gives.
pub spec fn at_its_largest(budget: Budget, position: Size, span: Span) -> Budget {
  require position < budget.lines.size

  if budget.terms.caps.project == :off { return fitted_year_by_year(budget, position, span) }
  search = project_search(budget, position, span)
  step = largest_step(budget, position, search) else return budget
  tried(budget, position, search, step)
}

// Makes a line as large as the caps allow. If no amount of it fits, it's left as it is.
pub fn fit_to_cap(edit budget: Budget, id: Int, span: Span) {
  // Taking the page's advice never breaks a cap that was met, or changes anything but that line.
  claim every cap: Cap { not is_met(old budget, cap) or is_met(budget, cap) }
  claim is_met(budget, :project) or identical(budget, old budget)
  claim budget.terms == (old budget).terms and budget.lines.size == (old budget).lines.size
  claim every i, line in (old budget).lines { line.id == id or budget.lines[i] == line }

  // It never makes room by changing someone's salary or available time, or a year that wasn't
  // chosen.
  claim same_but_for_quantities_of(id, old budget, budget)
  claim every i, line in (old budget).lines {
    every year: Year {
      is_chosen(year, span, budget.terms.year_count)
        or budget.lines[i].quantity_in(year) == line.quantity_in(year)
    }
  }

  claim every i, line in (old budget).lines {
    line.id != id or identical(budget, at_its_largest(old budget, i, span))
  }

  position = budget.position_of(id) else return
  if budget.terms.caps.yearly != :off {
    proof no_year_is_put_over(budget, position, span)
  }

  if budget.terms.caps.project == :off {
    budget = fitted_year_by_year(budget, position, span)
    return
  }

  search = project_search(budget, position, span)
  step = largest_step(budget, position, search) else return
  budget = tried(budget, position, search, step)
}
