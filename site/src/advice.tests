import ./rules/growth { fit_to_cap }
import ./rules/plain { project_room, work_out }
import ./rules/samples { DrawnBudget, DrawnItem }
import ./rules/terms { CapBasis }
import ./rules/units { max_dollars }
import ./yearly_advice { in_years }

pub type Margin = Int where -50_000 <= it <= 50_000

pub data Question {
  terms: Terms,
  others: List<DrawnItem>,
  item: DrawnItem,
  place: u8,
  wanted: Span,
  margin: Margin,
}

// A cap that's drawn by itself is seldom near the cost, so the project's is within a margin of it.
// There's no yearly cap.
pub fn Question.parts(self, project_basis: CapBasis) -> (Budget, Size, Span) {
  var drawn = DrawnBudget { terms: @terms, items: @others }
  position = @place % (drawn.items.size + 1)
  drawn.items.insert(position, @item)
  var budget = drawn.budget()
  budget.terms.caps.project_basis = project_basis
  budget.set_caps(:dollars((plain.project_cost(budget) + @margin).clamp(0, max_dollars)), :off)
  span: Span = if @wanted is :only(year) { :only(year % budget.terms.year_count) } else { @wanted }
  (budget, position, span)
}

// What an officer gets by typing the change into each year's field, as far as the field allows.
pub fn typed_in(budget: Budget, position: Size, span: Span, change: Int) -> Budget {
  var typed = copy budget
  line = budget.lines[position]
  for year in budget.terms.years() {
    if span is :only(chosen) and chosen != year { continue }
    match line.item {
      :person(person) => {
        effort = person.efforts[year]
        units = (effort.months.units + change).clamp(0, effort.available.units)
        typed.set_months(line.id, year, Hundredths.units(units))
      }
      :expense(it) =>
        typed.set_amount(line.id, year, (it.amounts[year] + change).clamp(0, max_dollars))
    }
  }

  typed
}

// Reads "Cut up to $1,200 in every year" as -1200, and "Add 0.2 months in year 1" as 20.
fn read_change(headline: Str) -> Int? {
  parts = headline.replace(" up to", "").split(' ').list().map(part => Text(part))
  size = if parts[1].strip_prefix("$") is some(figures) {
    try figures.replace(",", "").to_int()
  } else {
    (try Hundredths.read(parts[1])).units
  }

  match parts[0] {
    "Add" => size
    "Cut" => -size
    else => none
  }
}

test "under a project cap, the button does what the advice says, and it costs what it says" (
  question: Question,
) {
  (budget, position, span) = question.parts(each(:total, :direct))
  (line, advice) = (budget.lines[position], advise(budget, position, span))
  var made = copy budget
  fit_to_cap(edit made, line.id, span)
  expect made.lines[position] == advice.proposed

  changed =
    budget.terms.years().filter(year => advice.proposed.quantity_in(year) != line.quantity_in(year))
  years = match span {
    :only(year) => "in year {year + 1}"
    :every_year if 0 < changed.size < budget.terms.year_count => in_years(changed)
    :every_year => "in every year"
  }

  emptied = typed_in(budget, position, span, -max_dollars)
  excess = -project_room(emptied)
  if excess > 0 {
    expect advice.headline == "Cutting this isn't enough" and made == budget
    expect advice.detail
      == "With nothing here {years}, the budget is still {dollars(excess)} over the cap."
    return
  }

  change = read_change(advice.headline) else 0
  expect made == typed_in(budget, position, span, change) and project_room(made) >= 0

  one_more = typed_in(budget, position, span, change + 1)
  expect one_more == made or project_room(one_more) < 0
  limit = if change < 0 {
    "A smaller cut wouldn't be enough."
  } else if one_more != made {
    "Another {if line.is_person() { "0.01 months" } else { "$1" }} {years} wouldn't fit."
  } else if line.is_person() {
    "They have no more time available."
  } else {
    "No more can be entered."
  }

  if change == 0 {
    expect advice.headline == "No room to grow" and advice.detail == limit
    return
  }

  in_full = budget.terms.years()
    .count(year => advice.proposed.quantity_in(year) == line.quantity_in(year) + change)
  expect in_full > 0 and advice.headline.ends_with(years)
  expect advice.headline.contains("up to") == (in_full < changed.size)

  (before, after) = (work_out(budget), work_out(made))
  (verb, sign) = if change < 0 { ("saves", -1) } else { ("adds", 1) }
  direct = dollars(sign * (after.direct() - before.direct()))
  overhead = dollars(sign * (after.overhead() - before.overhead()))
  expect advice.detail
    == "That {verb} {direct} of direct costs and {overhead} of overhead, "
      + "and leaves {dollars(project_room(made))} under the cap. {limit}"
}
