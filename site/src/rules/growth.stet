// How far one line can grow while the budget stays under its cap.
import ./budget { Budget, same_but_for_quantities_of }
import ./cap { fits, room_in }
import ./lines { Expense, Item, Line }
import ./monotonic { smaller_steps_fit_too }
import ./people { Effort, Person }
import ./units { Dollars, Hundredths, Year, YearCount, max_dollars, max_years }
import ./year_by_year { fitted_year_by_year, no_year_is_harmed, no_year_is_put_over }

// The years in which a line grows.
pub type Span = every_year | only(Year)

// What's added to each of those years, in dollars, or for a person in hundredths of a month.
pub type Step = Int where -max_dollars <= it <= max_dollars

pub type YearlySteps = List<Step> where it.size == max_years

fn Span.step_in(self, year: Int, year_count: YearCount, step: Step) -> Step {
  if year >= year_count { return 0 }
  match self {
    :every_year => step
    :only(chosen) if year == chosen => step
    else => 0
  }
}

fn grown_effort(effort: Effort, step: Step) -> Effort {
  months = Hundredths.units((effort.months.units + step).clamp(0, effort.available.units))
  Effort { ..effort, months }
}

fn grown_amount(amount: Dollars, step: Step) -> Dollars { (amount + step).clamp(0, max_dollars) }

// No year goes below nothing, or above the time that a person has available.
pub fn stepped_item(item: Item, steps: YearlySteps) -> Item {
  match item {
    :person(person) => {
      efforts = List.filled_by(max_years, year => grown_effort(person.efforts[year], steps[year]))
      :person(Person { ..person, efforts })
    }
    :expense(expense) => {
      amounts = List.filled_by(max_years, year => grown_amount(expense.amounts[year], steps[year]))
      :expense(Expense { ..expense, amounts })
    }
  }
}

pub fn grown_item(item: Item, span: Span, year_count: YearCount, step: Step) -> Item {
  stepped_item(item, List.filled_by(max_years, year => span.step_in(year, year_count, step)))
}

// No cap limits a year past the project's end, so such a year is never changed.
spec fn is_chosen(year: Year, span: Span, year_count: YearCount) -> Bool {
  year < year_count and (span == :only(year) or span == :every_year)
}

spec fn most_allowed(line: Line, year: Year) -> Int {
  if line.item is :person(person) { person.efforts[year].available.units } else { max_dollars }
}

pub fn grown(budget: Budget, position: Size, span: Span, step: Step) -> Budget {
  require position < budget.lines.size
  spec line = budget.lines[position]
  claim same_but_for_quantities_of(line.id, budget, result)
  claim every year: Year {
    result.lines[position].quantity_in(year)
      == if is_chosen(year, span, budget.terms.year_count) {
        max(0, min(line.quantity_in(year) + step, most_allowed(line, year)))
      } else {
        line.quantity_in(year)
      }
  }

  claim never panics

  item = grown_item(budget.lines[position].item, span, budget.terms.year_count, step)
  budget.with_item(position, item)
}

// Under a cap on each year, a year that's chosen is judged by itself.
pub fn span_fits(budget: Budget, span: Span) -> Bool {
  claim if budget.terms.cap_basis != :yearly_direct or span == :every_year {
    result == fits(budget)
  }

  claim never panics

  if budget.terms.cap_basis == :yearly_direct and span is :only(year) {
    return year >= budget.terms.year_count or room_in(budget, year) >= 0
  }

  fits(budget)
}

pub fn step_fits(budget: Budget, position: Size, span: Span, step: Step) -> Bool {
  require position < budget.lines.size
  claim never panics

  span_fits(grown(budget, position, span, step), span)
}

// The largest step that fits. It's negative if the line has to shrink, and none if even emptying it
// isn't enough. It's max_dollars if the line can be filled without reaching the cap.
//
// Each try costs the whole budget, so raises, benefits, thresholds and rounding are all counted.
pub fn largest_step(budget: Budget, position: Size, span: Span) -> Step? {
  require position < budget.lines.size
  claim if result is some(largest) { step_fits(budget, position, span, largest) }
  claim every step: Step {
    if step_fits(budget, position, span, step) returns does_fit {
      does_fit == (result is some(largest) and step <= largest)
    }
  }

  claim never panics
  claim terminates

  proof smaller_steps_fit_too(budget, position, span)
  if not step_fits(budget, position, span, -max_dollars) { return none }
  if step_fits(budget, position, span, max_dollars) { return max_dollars }

  var fitting: Step = -max_dollars, too_large: Step = max_dollars
  while too_large - fitting > 1 {
    // The answer stays between a step that fits and one that doesn't.
    invariant step_fits(budget, position, span, fitting)
    invariant step_fits(budget, position, span, too_large) returns _
    invariant not step_fits(budget, position, span, too_large)

    middle = fitting + (too_large - fitting) / 2
    if step_fits(budget, position, span, middle) { fitting = middle } else { too_large = middle }
  }

  fitting
}

// The budget that the page's advice describes, and that taking it gives.
pub spec fn at_its_largest(budget: Budget, position: Size, span: Span) -> Budget {
  require position < budget.lines.size

  if budget.terms.cap_basis == :yearly_direct {
    fitted_year_by_year(budget, position, span)
  } else if largest_step(budget, position, span) is some(step) {
    grown(budget, position, span, step)
  } else {
    budget
  }
}

// Makes a line as large as the cap allows. If no amount of it fits, it's left as it is.
pub fn fit_to_cap(edit budget: Budget, id: Int, span: Span) {
  // Taking the page's advice never puts a budget over its cap, or changes anything but that line.
  claim if fits(old budget) { fits(budget) }
  claim if budget.terms.cap_basis != :yearly_direct {
    fits(budget) or identical(budget, old budget)
  }

  claim budget.terms == (old budget).terms and budget.lines.size == (old budget).lines.size
  claim every i, line in (old budget).lines { line.id == id or budget.lines[i] == line }

  // It never makes room by changing someone's salary or available time, or a year that wasn't
  // chosen.
  claim same_but_for_quantities_of(id, old budget, budget)
  claim every i, line in (old budget).lines {
    every year: Year {
      is_chosen(year, span, budget.terms.year_count)
        or budget.lines[i].quantity_in(year) == line.quantity_in(year)
    }
  }

  claim every i, line in (old budget).lines {
    line.id != id or identical(budget, at_its_largest(old budget, i, span))
  }

  position = budget.position_of(id) else return
  if budget.terms.cap_basis == :yearly_direct {
    proof no_year_is_put_over(budget, position, span)
    budget = fitted_year_by_year(budget, position, span)
  } else if largest_step(budget, position, span) is some(step) {
    budget = grown(budget, position, span, step)
  }
}

// If any change to the line fits, so does the one that's made, and no year of it gets less.
// year_by_year.stet says that of a cap on each year.
pub proof fn nothing_larger_fits(
  budget: Budget,
  position: Size,
  span: Span,
  step: Step,
  year: Year,
) {
  require position < budget.lines.size and budget.terms.cap_basis != :yearly_direct
  require step_fits(budget, position, span, step)
  require largest_step(budget, position, span) returns _

  spec made = at_its_largest(budget, position, span)
  claim fits(made)
  claim grown(budget, position, span, step).lines[position].quantity_in(year)
    <= made.lines[position].quantity_in(year)
}

proof fn no_step_changes_nothing(budget: Budget, position: Size, span: Span) {
  require position < budget.lines.size
  claim identical(grown(budget, position, span, 0), budget)
}

// A line is never cut in a span that fits, and never grown in one that doesn't.
pub proof fn only_an_excess_is_cut(budget: Budget, position: Size, span: Span, year: Year) {
  require position < budget.lines.size

  spec before = budget.lines[position].quantity_in(year)
  spec after = at_its_largest(budget, position, span).lines[position].quantity_in(year)
  claim if span_fits(budget, span) { after >= before } else { after <= before }

  no_step_changes_nothing(budget, position, span)
  if budget.terms.cap_basis == :yearly_direct { no_year_is_harmed(budget, position, span, year) }
}
