// Generated budgets to ask for advice on, and what typing a change into one would give.
import ../rules/budget { Budget }
import ../rules/lines { Line }
import ../rules/plain { project_cost, year_cost }
import ../rules/samples { DrawnBudget, DrawnItem }
import ../rules/steps { Span }
import ../rules/terms { CapBasis, Terms }
import ../rules/units { Hundredths, Year, max_dollars }
import ./advice { advise }

pub type Margin = Int where -50_000 <= it <= 50_000

pub data Question {
  terms: Terms,
  others: List<DrawnItem>,
  item: DrawnItem,
  place: u8,
  wanted: Span,
  margin: Margin,
}

// A cap that's drawn by itself is seldom near the cost, so the project's is within a margin of it.
// There's no yearly cap.
pub fn Question.parts(self, project_basis: CapBasis) -> (Budget, Size, Span) {
  var drawn = DrawnBudget { terms: @terms, items: @others }
  position = @place % (drawn.items.size + 1)
  drawn.items.insert(position, @item)
  var budget = drawn.budget()
  budget.terms.caps.project_basis = project_basis
  budget.set_caps(:dollars((project_cost(budget) + @margin).clamp(0, max_dollars)), :off)
  span: Span = if @wanted is :only(year) { :only(year % budget.terms.year_count) } else { @wanted }
  (budget, position, span)
}

// The cap is at or near some year's cost, so that any number of years can be over.
pub fn near_a_year(question: Question, year: Year, is_exact: Bool) -> (Budget, Size, Span) {
  (drawn, position, span) = question.parts(:total)
  var budget = copy drawn
  cost = year_cost(budget, year % budget.terms.year_count)
  cap = (cost + if is_exact { 0 } else { question.margin }).clamp(0, max_dollars)
  budget.set_caps(:off, :dollars(cap))
  (budget, position, span)
}

// The yearly cap is near some year's cost. The project's is near the cost of the budget, or of the
// line at its ceilings, or between the two. Also returns the line at its ceilings.
pub fn under_both(
  question: Question,
  near: Year,
  margin: Margin,
  basis: CapBasis,
) -> (Budget, Size, Span, Line) {
  (yearly, position, span) = near_a_year(question, near, margin % 4 == 0)
  var budget = copy yearly
  budget.terms.caps.project_basis = basis
  ceiling = advise(budget, position, span).proposed

  (now, at_ceilings) =
    (project_cost(budget), project_cost(budget.with_item(position, ceiling.item)))
  cap = [now, (now + at_ceilings) / 2, at_ceilings][margin.abs() % 3] + margin
  budget.set_caps(:dollars(cap.clamp(0, max_dollars)), budget.terms.caps.yearly)
  (budget, position, span, ceiling)
}

// What an officer gets by typing the change into each year's field, as far as the field allows.
pub fn typed_in(budget: Budget, position: Size, span: Span, change: Int) -> Budget {
  var typed = copy budget
  line = budget.lines[position]
  for year in budget.terms.years() {
    if span is :only(chosen) and chosen != year { continue }
    match line.item {
      :person(person) => {
        effort = person.efforts[year]
        units = (effort.months.units + change).clamp(0, effort.available.units)
        typed.set_months(line.id, year, Hundredths.units(units))
      }
      :expense(it) =>
        typed.set_amount(line.id, year, (it.amounts[year] + change).clamp(0, max_dollars))
    }
  }

  typed
}
