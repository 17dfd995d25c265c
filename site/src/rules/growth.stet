// How far one line can grow while the budget stays under its cap.
import ./budget { Budget }
import ./cap { fits }
import ./lines { Expense, Item }
import ./monotonic { smaller_steps_fit_too }
import ./people { Effort, Person }
import ./units { Dollars, Hundredths, Year, YearCount, max_dollars, max_years }

// The years in which a line grows.
pub type Span = every_year | only(Year)

// What's added to each of those years, in dollars, or for a person in hundredths of a month.
pub type Step = Int where -max_dollars <= it <= max_dollars

fn Span.step_in(self, year: Int, year_count: YearCount, step: Step) -> Step {
  match self {
    :every_year if year < year_count => step
    :only(chosen) if year == chosen => step
    else => 0
  }
}

fn grown_effort(effort: Effort, step: Step) -> Effort {
  months = Hundredths.units((effort.months.units + step).clamp(0, effort.available.units))
  Effort { ..effort, months }
}

fn grown_amount(amount: Dollars, step: Step) -> Dollars { (amount + step).clamp(0, max_dollars) }

// No year goes below nothing, or above the time that a person has available.
pub fn grown_item(item: Item, span: Span, year_count: YearCount, step: Step) -> Item {
  match item {
    :person(person) => {
      efforts = List.filled_by(
        max_years,
        year => grown_effort(person.efforts[year], span.step_in(year, year_count, step)),
      )
      :person(Person { ..person, efforts })
    }
    :expense(expense) => {
      amounts = List.filled_by(
        max_years,
        year => grown_amount(expense.amounts[year], span.step_in(year, year_count, step)),
      )
      :expense(Expense { ..expense, amounts })
    }
  }
}

pub fn grown(budget: Budget, position: Size, span: Span, step: Step) -> Budget {
  require position < budget.lines.size
  claim never panics

  item = grown_item(budget.lines[position].item, span, budget.terms.year_count, step)
  budget.with_item(position, item)
}

pub fn step_fits(budget: Budget, position: Size, span: Span, step: Step) -> Bool {
  require position < budget.lines.size
  claim never panics

  fits(grown(budget, position, span, step))
}

// The largest step that fits. It's negative if the line has to shrink, and none if even emptying it
// isn't enough. It's max_dollars if the line can be filled without reaching the cap.
//
// Each try costs the whole budget, so raises, benefits, thresholds and rounding are all counted.
pub fn largest_step(budget: Budget, position: Size, span: Span) -> Step? {
  require position < budget.lines.size
  claim every step: Step {
    if step_fits(budget, position, span, step) returns does_fit {
      does_fit == (result is some(largest) and step <= largest)
    }
  }

  proof smaller_steps_fit_too(budget, position, span)
  if not step_fits(budget, position, span, -max_dollars) { return none }
  if step_fits(budget, position, span, max_dollars) { return max_dollars }

  var fitting: Step = -max_dollars, too_large: Step = max_dollars
  while too_large - fitting > 1 {
    invariant step_fits(budget, position, span, fitting)
    invariant step_fits(budget, position, span, too_large) returns _
    invariant not step_fits(budget, position, span, too_large)

    middle = fitting + (too_large - fitting) / 2
    if step_fits(budget, position, span, middle) { fitting = middle } else { too_large = middle }
  }

  fitting
}

// Makes a line as large as the cap allows. If no amount of it fits, it's left as it is.
pub fn fit_to_cap(edit budget: Budget, id: Int, span: Span) {
  // Taking the page's advice never puts a budget over its cap, or changes anything but that line.
  claim fits(budget) or identical(budget, old budget)
  claim budget.terms == (old budget).terms and budget.lines.size == (old budget).lines.size
  claim every i, line in (old budget).lines { line.id == id or budget.lines[i] == line }

  position = budget.position_of(id) else return
  step = largest_step(budget, position, span) else return
  budget = grown(budget, position, span, step)
}
