// How far one line can grow while the budget stays under its caps.
import ./budget { Budget, same_but_for_quantities_of }
import ./cap { Cap, is_met }
import ./lines { Expense, Item, Line }
import ./monotonic { less_meets_the_projects_cap_too, smaller_steps_fit_too }
import ./people { Effort, Person }
import ./units { Dollars, Hundredths, Year, YearCount, max_dollars, max_years }
import ./year_by_year {
  fitted_year_by_year, ceilings_follow_the_years, no_year_is_put_over, yearly_steps,
}

// The years in which a line grows.
pub type Span = every_year | only(Year)

// What's added to each of those years, in dollars, or for a person in hundredths of a month.
pub type Step = Int where -max_dollars <= it <= max_dollars

pub type YearlySteps = List<Step> where it.size == max_years

pub const no_ceilings: YearlySteps = List.filled(max_years, max_dollars)

pub fn Span.has(self, year: Year) -> Bool { self == :every_year or self == :only(year) }

fn Span.step_in(self, year: Int, year_count: YearCount, step: Step) -> Step {
  if year >= year_count { return 0 }
  match self {
    :every_year => step
    :only(chosen) if year == chosen => step
    else => 0
  }
}

fn grown_effort(effort: Effort, step: Step) -> Effort {
  months = Hundredths.units((effort.months.units + step).clamp(0, effort.available.units))
  Effort { ..effort, months }
}

fn grown_amount(amount: Dollars, step: Step) -> Dollars { (amount + step).clamp(0, max_dollars) }

// No year goes below nothing, or above the time that a person has available.
fn stepped_item(item: Item, steps: YearlySteps) -> Item {
  match item {
    :person(person) => {
      efforts = List.filled_by(max_years, year => grown_effort(person.efforts[year], steps[year]))
      :person(Person { ..person, efforts })
    }
    :expense(expense) => {
      amounts = List.filled_by(max_years, year => grown_amount(expense.amounts[year], steps[year]))
      :expense(Expense { ..expense, amounts })
    }
  }
}

// No cap limits a year past the project's end, so such a year is never changed.
spec fn is_chosen(year: Year, span: Span, year_count: YearCount) -> Bool {
  year < year_count and (span == :only(year) or span == :every_year)
}

spec fn most_allowed(line: Line, year: Year) -> Int {
  if line.item is :person(person) { person.efforts[year].available.units } else { max_dollars }
}

// Each chosen year takes the step, or its own step in `ceilings` if that's less.
pub fn grown(
  budget: Budget,
  position: Size,
  span: Span,
  step: Step,
  ceilings: YearlySteps = no_ceilings,
) -> Budget {
  require position < budget.lines.size
  spec line = budget.lines[position]
  claim same_but_for_quantities_of(line.id, budget, result)
  claim every year: Year {
    result.lines[position].quantity_in(year)
      == if is_chosen(year, span, budget.terms.year_count) {
        max(0, min(line.quantity_in(year) + min(step, ceilings[year]), most_allowed(line, year)))
      } else {
        line.quantity_in(year)
      }
  }

  claim never panics

  steps: YearlySteps = List.filled_by(
    max_years,
    year => span.step_in(year, budget.terms.year_count, min(step, ceilings[year])),
  )
  budget.with_item(position, stepped_item(budget.lines[position].item, steps))
}

pub spec fn chosen_years_fit(budget: Budget, span: Span) -> Bool {
  every year: Year {
    not is_chosen(year, span, budget.terms.year_count) or is_met(budget, :year(year))
  }
}

// Under a cap on each year, a year that isn't chosen doesn't matter.
pub fn span_fits(budget: Budget, span: Span) -> Bool {
  claim result == (is_met(budget, :project) and chosen_years_fit(budget, span))
  claim never panics

  is_met(budget, :project)
    and budget.terms.years().all(year => not span.has(year) or is_met(budget, :year(year)))
}

// A search for the largest step that meets one cap.
pub data Search { cap: Cap, span: Span, ceilings: YearlySteps }

pub fn year_search(year: Year) -> Search {
  Search { cap: :year(year), span: :only(year), ceilings: no_ceilings }
}

// If there's a yearly cap too, no year may pass what that cap's advice would leave in it.
pub fn project_search(budget: Budget, position: Size, span: Span) -> Search {
  require position < budget.lines.size

  ceilings = if budget.terms.caps.yearly == :off {
    no_ceilings
  } else {
    yearly_steps(budget, position, span)
  }

  Search { cap: :project, span, ceilings }
}

pub fn tried(budget: Budget, position: Size, search: Search, step: Step) -> Budget {
  require position < budget.lines.size

  grown(budget, position, search.span, step, ceilings: search.ceilings)
}

pub fn step_fits(budget: Budget, position: Size, search: Search, step: Step) -> Bool {
  require position < budget.lines.size
  claim never panics

  is_met(tried(budget, position, search, step), search.cap)
}

// The largest step that fits. It's negative if the line has to shrink, and none if even emptying it
// isn't enough. It's max_dollars if the line can be filled, or reach its ceilings, under the cap.
//
// Each try costs the whole budget, so raises, benefits, thresholds and rounding are all counted.
pub fn largest_step(budget: Budget, position: Size, search: Search) -> Step? {
  require position < budget.lines.size
  claim if result is some(largest) { step_fits(budget, position, search, largest) }
  claim every step: Step {
    if step_fits(budget, position, search, step) returns does_fit {
      does_fit == (result is some(largest) and step <= largest)
    }
  }

  claim never panics
  claim terminates

  proof smaller_steps_fit_too(budget, position, search)
  if not step_fits(budget, position, search, -max_dollars) { return none }
  if step_fits(budget, position, search, max_dollars) { return max_dollars }

  var fitting: Step = -max_dollars, too_large: Step = max_dollars
  while too_large - fitting > 1 {
    // The answer stays between a step that fits and one that doesn't.
    invariant step_fits(budget, position, search, fitting)
    invariant step_fits(budget, position, search, too_large) returns _
    invariant not step_fits(budget, position, search, too_large)

    middle = fitting + (too_large - fitting) / 2
    if step_fits(budget, position, search, middle) { fitting = middle } else { too_large = middle }
  }

  fitting
}

// The budget that the page's advice describes, and that taking it gives.
pub spec fn at_its_largest(budget: Budget, position: Size, span: Span) -> Budget {
  require position < budget.lines.size

  if budget.terms.caps.project == :off { return fitted_year_by_year(budget, position, span) }
  search = project_search(budget, position, span)
  step = largest_step(budget, position, search) else return budget
  tried(budget, position, search, step)
}

// Makes a line as large as the caps allow. If no amount of it fits, it's left as it is.
pub fn fit_to_cap(edit budget: Budget, id: Int, span: Span) {
  // Taking the page's advice never breaks a cap that was met, or changes anything but that line.
  claim every cap: Cap { not is_met(old budget, cap) or is_met(budget, cap) }
  claim is_met(budget, :project) or identical(budget, old budget)
  claim budget.terms == (old budget).terms and budget.lines.size == (old budget).lines.size
  claim every i, line in (old budget).lines { line.id == id or budget.lines[i] == line }

  // It never makes room by changing someone's salary or available time, or a year that wasn't
  // chosen.
  claim same_but_for_quantities_of(id, old budget, budget)
  claim every i, line in (old budget).lines {
    every year: Year {
      is_chosen(year, span, budget.terms.year_count)
        or budget.lines[i].quantity_in(year) == line.quantity_in(year)
    }
  }

  claim every i, line in (old budget).lines {
    line.id != id or identical(budget, at_its_largest(old budget, i, span))
  }

  position = budget.position_of(id) else return
  if budget.terms.caps.yearly != :off {
    proof no_year_is_put_over(budget, position, span)
  }

  if budget.terms.caps.project == :off {
    budget = fitted_year_by_year(budget, position, span)
    return
  }

  search = project_search(budget, position, span)
  step = largest_step(budget, position, search) else return
  budget = tried(budget, position, search, step)
}

// Under a project cap alone, if any change to the line fits, so does the one that's made, and no
// year of it gets less. year_by_year.stet says that of a cap on each year.
pub proof fn nothing_larger_fits(
  budget: Budget,
  position: Size,
  span: Span,
  step: Step,
  year: Year,
) {
  require position < budget.lines.size and budget.terms.caps.yearly == :off
  require is_met(grown(budget, position, span, step), :project)
  require largest_step(budget, position, project_search(budget, position, span)) returns _

  spec made = at_its_largest(budget, position, span)
  claim is_met(made, :project)
  claim grown(budget, position, span, step).lines[position].quantity_in(year)
    <= made.lines[position].quantity_in(year)
}

// What a year has if the line takes the step, but is held where the yearly cap's advice would
// leave it.
spec fn held_quantity(budget: Budget, position: Size, span: Span, step: Step, year: Year) -> Int {
  require position < budget.lines.size and budget.terms.caps.has_both()

  min(
    grown(budget, position, span, step).lines[position].quantity_in(year),
    fitted_year_by_year(budget, position, span).lines[position].quantity_in(year),
  )
}

// Under both caps, the advice is one step for all the chosen years, each held at its ceiling.
pub proof fn the_years_move_together(budget: Budget, position: Size, span: Span, year: Year) {
  require position < budget.lines.size and budget.terms.caps.has_both()

  spec made = at_its_largest(budget, position, span)
  claim if largest_step(budget, position, project_search(budget, position, span)) is some(step) {
    made.lines[position].quantity_in(year) == held_quantity(budget, position, span, step, year)
  } else {
    identical(made, budget) and not is_met(grown(budget, position, span, -max_dollars), :project)
  }

  emptied = tried(budget, position, project_search(budget, position, span), -max_dollars)
  less_meets_the_projects_cap_too(
    budget,
    position,
    emptied,
    grown(budget, position, span, -max_dollars),
  )
  prove step_fits(budget, position, project_search(budget, position, span), -max_dollars)
    == is_met(emptied, :project)
}

// If any such step meets the project cap, so does the advice, and no year of it gets less.
pub proof fn no_larger_step_fits_both(
  budget: Budget,
  position: Size,
  span: Span,
  step: Step,
  other: Budget,
  year: Year,
) {
  require position < budget.lines.size and budget.terms.caps.has_both()
  require same_but_for_quantities_of(budget.lines[position].id, budget, other)
  require every each_year: Year {
    other.lines[position].quantity_in(each_year)
      == held_quantity(budget, position, span, step, each_year)
  }

  require is_met(other, :project)
  require step_fits(budget, position, project_search(budget, position, span), step) returns _
  require largest_step(budget, position, project_search(budget, position, span)) returns _

  spec made = at_its_largest(budget, position, span)
  claim is_met(made, :project)
  claim other.lines[position].quantity_in(year) <= made.lines[position].quantity_in(year)

  search = project_search(budget, position, span)
  less_meets_the_projects_cap_too(budget, position, tried(budget, position, search, step), other)
  prove step_fits(budget, position, search, step)
}

// Unless a ceiling calls for a cut, a step of nothing changes nothing.
pub proof fn a_step_is_a_cut_only_if_over(budget: Budget, position: Size, search: Search) {
  require position < budget.lines.size and every year: Year { search.ceilings[year] >= 0 }
  claim if largest_step(budget, position, search) is some(step) {
    (step >= 0) == is_met(budget, search.cap)
  }

  prove identical(tried(budget, position, search, 0), budget)
}

// A line is never cut in a span that fits, and never grown in one that doesn't.
pub proof fn only_an_excess_is_cut(budget: Budget, position: Size, span: Span, year: Year) {
  require position < budget.lines.size

  spec before = budget.lines[position].quantity_in(year)
  spec after = at_its_largest(budget, position, span).lines[position].quantity_in(year)
  claim if span_fits(budget, span) { after >= before } else { after <= before }

  if budget.terms.caps.yearly != :off { ceilings_follow_the_years(budget, position, span) }
  if budget.terms.caps.project != :off and chosen_years_fit(budget, span) {
    a_step_is_a_cut_only_if_over(budget, position, project_search(budget, position, span))
  }
}
