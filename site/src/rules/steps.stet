// Adds a step to a line's months or dollars in some of its years, whatever the caps.
import ./budget { Budget, same_but_for_quantities_of }
import ./lines { Expense, Item, Line }
import ./people { Effort, Person }
import ./units { Dollars, Hundredths, Year, YearCount, max_dollars, max_years }

// The years in which a line grows.
pub type Span = every_year | only(Year)

// What's added to each of those years, in dollars, or for a person in hundredths of a month.
pub type Step = Int where -max_dollars <= it <= max_dollars

// A step stops at zero and at the most that a year can hold, so these reach them from any figure.
pub const emptying_step: Step = -max_dollars
pub const filling_step: Step = max_dollars

// The largest step that each year may take.
pub type Ceilings = List<Step> where it.size == max_years

pub const no_ceilings: Ceilings = List.filled(max_years, filling_step)

pub fn Span.has(self, year: Year) -> Bool { self == :every_year or self == :only(year) }

fn Span.step_in(self, year: Int, year_count: YearCount, step: Step) -> Step {
  if year >= year_count { return 0 }
  match self {
    :every_year => step
    :only(chosen) if year == chosen => step
    else => 0
  }
}

fn grown_effort(effort: Effort, step: Step) -> Effort {
  months = Hundredths.units((effort.months.units + step).clamp(0, effort.available.units))
  Effort { ..effort, months }
}

fn grown_amount(amount: Dollars, step: Step) -> Dollars { (amount + step).clamp(0, max_dollars) }

// No year goes below nothing, or above the time that a person has available.
fn stepped_item(item: Item, steps: [Step]) -> Item {
  require steps.size == max_years

  match item {
    :person(person) => {
      efforts = List.filled_by(max_years, year => grown_effort(person.efforts[year], steps[year]))
      :person(Person { ..person, efforts })
    }
    :expense(expense) => {
      amounts = List.filled_by(max_years, year => grown_amount(expense.amounts[year], steps[year]))
      :expense(Expense { ..expense, amounts })
    }
  }
}

// No cap limits a year past the project's end, so such a year is never changed.
pub spec fn is_chosen(year: Year, span: Span, year_count: YearCount) -> Bool {
  year < year_count and (span == :only(year) or span == :every_year)
}

spec fn most_allowed(line: Line, year: Year) -> Int {
  if line.item is :person(person) { person.efforts[year].available.units } else { max_dollars }
}

// Each chosen year takes the step, or its ceiling if that's less.
pub fn grown(
  budget: Budget,
  position: Size,
  span: Span,
  step: Step,
  ceilings: Ceilings = no_ceilings,
) -> Budget {
  require position < budget.lines.size
  spec line = budget.lines[position]
  claim same_but_for_quantities_of(line.id, budget, result)
  claim every year: Year {
    result.lines[position].quantity_in(year)
      == if is_chosen(year, span, budget.terms.year_count) {
        max(0, min(line.quantity_in(year) + min(step, ceilings[year]), most_allowed(line, year)))
      } else {
        line.quantity_in(year)
      }
  }

  claim never panics

  steps = List.filled_by(
    max_years,
    year => span.step_in(year, budget.terms.year_count, min(step, ceilings[year])),
  )
  budget.with_item(position, stepped_item(budget.lines[position].item, steps))
}

// The budget with nothing on the line in the chosen years.
pub fn emptied(budget: Budget, position: Size, span: Span) -> Budget {
  require position < budget.lines.size
  claim every year: Year {
    not is_chosen(year, span, budget.terms.year_count)
      or result.lines[position].quantity_in(year) == 0
  }

  grown(budget, position, span, emptying_step)
}

// The budget with all that the line can hold in the chosen years.
pub fn filled(budget: Budget, position: Size, span: Span) -> Budget {
  require position < budget.lines.size
  claim every year: Year {
    not is_chosen(year, span, budget.terms.year_count)
      or result.lines[position].quantity_in(year) == most_allowed(budget.lines[position], year)
  }

  grown(budget, position, span, filling_step)
}
