// Puts into words how far a line can grow, or how far it has to shrink.
import ../rules/budget { Budget }
import ../rules/cap { room_under }
import ../rules/growth { at_its_largest, project_search }
import ../rules/lines { Line }
import ../rules/search { largest_step, tried }
import ../rules/steps { Span, Step, emptied, filling_step }
import ../rules/terms { Terms }
import ../rules/totals { direct_total, overhead_total }
import ../rules/units { Hundredths, Year }
import ../words { dollars, months }
import ./both_caps { advise_under_both }
import ./yearly_cap { advise_year_by_year, describe_changed_years, when_changed }

// `proposed` is the line at its largest, or just as it is if no change to it would do.
pub data Advice { headline: Text, detail: Text, proposed: Line }

pub fn advise(budget: Budget, position: Size, span: Span) -> Advice {
  require position < budget.lines.size
  claim result.proposed == at_its_largest(budget, position, span).lines[position]

  // Under any caps, a change is headed by the years whose figures it changes.
  claim result.proposed == budget.lines[position]
    or result.headline
      == describe_changed_years(budget.lines[position], result.proposed, span, budget.terms)
  claim result.headline
    == if budget.terms.caps.project == :off {
      advise_year_by_year(budget, position, span).headline
    } else if budget.terms.caps.yearly != :off {
      advise_under_both(budget, position, span).headline
    } else if largest_step(budget, position, project_search(budget, position, span)) is none {
      "Cutting this isn't enough"
    } else if result.proposed == budget.lines[position] {
      "No room to grow"
    } else {
      describe_changed_years(budget.lines[position], result.proposed, span, budget.terms)
    }

  if budget.terms.caps.project == :off { return advise_year_by_year(budget, position, span) }
  if budget.terms.caps.yearly != :off { return advise_under_both(budget, position, span) }

  (line, search) = (budget.lines[position], project_search(budget, position, span))
  step = largest_step(budget, position, search) else {
    excess = dollars(-room_under(emptied(budget, position, span), :project))
    return Advice {
      headline: "Cutting this isn't enough",
      detail: "With nothing here {when(span)}, the budget is still {excess} over the cap.",
      proposed: line,
    }
  }

  largest = tried(budget, position, search, step)
  proposed = largest.lines[position]
  if proposed == line {
    return Advice {
      headline: "No room to grow",
      detail: describe_limit(line, step, when(span)),
      proposed,
    }
  }

  limit = describe_limit(line, step, when_changed(line, proposed, span, budget.terms))
  room = dollars(room_under(largest, :project))
  Advice {
    headline: describe_changed_years(line, proposed, span, budget.terms),
    detail: "{describe_cost(budget, largest)}, and leaves {room} under the cap. {limit}",
    proposed,
  }
}

fn when(span: Span) -> Text {
  match span {
    :every_year => "in every year"
    :only(year) => "in year {year + 1}"
  }
}

fn describe_limit(line: Line, step: Step, in_years: Str) -> Text {
  if step < 0 { return "A smaller cut wouldn't be enough." }
  if step < filling_step {
    return "Another {describe_quantity(line, 1)} {in_years} wouldn't fit."
  }

  "{describe_full(line)}."
}

pub fn describe_full(line: Line) -> Text {
  if line.is_person() { "They have no more time available" } else { "No more can be entered" }
}

// `named` has the years that the headline goes on to name.
pub fn describe_change(line: Line, proposed: Line, named: [Year], terms: Terms) -> Text {
  claim any year in terms.years() {
    change = proposed.quantity_in(year) - line.quantity_in(year)
    (every other in terms.years() {
      (proposed.quantity_in(other) - line.quantity_in(other)).abs() <= change.abs()
    })
      and result.ends_with(" {describe_quantity(line, change.abs())}")
      and result.starts_with(if change < 0 { "Cut" } else { "Add" })
  }

  changes = terms.years().map(year => proposed.quantity_in(year) - line.quantity_in(year))
  greatest = changes.max_by(change => change.abs()) else 0
  amount = describe_quantity(line, greatest.abs())

  // A year that fills up or runs out changes by less than the others.
  is_uneven = named.any(year => proposed.quantity_in(year) - line.quantity_in(year) != greatest)
  verb = if greatest < 0 { "Cut" } else { "Add" }
  if is_uneven { "{verb} up to {amount}" } else { "{verb} {amount}" }
}

pub fn describe_cost(before: Budget, after: Budget) -> Text {
  direct = direct_total(after) - direct_total(before)
  overhead = overhead_total(after) - overhead_total(before)
  (verb, sign) = if direct < 0 { ("saves", -1) } else { ("adds", 1) }
  "That {verb} {dollars(sign * direct)} of direct costs and {dollars(sign * overhead)} of overhead"
}

pub fn describe_quantity(line: Line, quantity: Int) -> Text {
  if line.is_person() { months(Hundredths.units(quantity)) } else { dollars(quantity) }
}
