// Puts into words how far a line can grow, or how far it has to shrink.
import ./rules/budget { Budget }
import ./rules/cap { costliest_year, room_left }
import ./rules/growth { Span, Step, at_its_largest, grown, largest_step }
import ./rules/lines { Line }
import ./rules/terms { Terms }
import ./rules/totals { direct_total, overhead_total }
import ./rules/units { Hundredths, Year, max_dollars }
import ./words { dollars, months }

// `proposed` is the line at its largest, or just as it is if no change to it would do.
pub data Advice { headline: Text, detail: Text, proposed: Line }

pub fn advise(budget: Budget, position: Size, span: Span) -> Advice {
  require position < budget.lines.size
  claim result.proposed == at_its_largest(budget, position, span).lines[position]
  claim result.headline
    == if largest_step(budget, position, span) is none {
      "Cutting this isn't enough"
    } else if result.proposed == budget.lines[position] {
      "No room to grow"
    } else {
      "{describe_change(budget.lines[position], result.proposed, span, budget.terms)} {when(span)}"
    }

  line = budget.lines[position]
  step = largest_step(budget, position, span) else {
    emptied = grown(budget, position, span, -max_dollars)
    (culprit, excess) = (capped_year(emptied) else "the budget", dollars(-room_left(emptied)))
    return Advice {
      headline: "Cutting this isn't enough",
      detail: "With nothing here {when(span)}, {culprit} is still {excess} over the cap.",
      proposed: line,
    }
  }

  largest = grown(budget, position, span, step)
  proposed = largest.lines[position]
  limit = describe_limit(budget, position, span, step)
  if proposed == line {
    return Advice { headline: "No room to grow", detail: limit, proposed }
  }

  Advice {
    headline: "{describe_change(line, proposed, span, budget.terms)} {when(span)}",
    detail: "{describe_cost(budget, largest)} {limit}",
    proposed,
  }
}

fn when(span: Span) -> Text {
  match span {
    :every_year => "in every year"
    :only(year) => "in year {year + 1}"
  }
}

// If the cap is on each year, this names the one that's compared with it.
fn capped_year(budget: Budget) -> Text? {
  if budget.terms.cap_basis != :yearly_direct { return none }
  "year {costliest_year(budget) + 1}"
}

fn describe_smaller_cut(still_over: Budget, span: Span) -> Text {
  year = capped_year(still_over) else return "A smaller cut wouldn't be enough."
  cuts_others = span == :every_year and still_over.terms.year_count > 1
  caveat = if cuts_others { " Other years may need less." } else { "" }
  "A smaller cut wouldn't be enough for {year}.{caveat}"
}

fn describe_limit(budget: Budget, position: Size, span: Span, step: Step) -> Text {
  require position < budget.lines.size

  if step < 0 {
    return describe_smaller_cut(grown(budget, position, span, step + 1), span)
  }

  line = budget.lines[position]
  if step < max_dollars {
    return "Another {describe_quantity(line, 1)} {when(span)} wouldn't fit."
  }

  if line.is_person() { "They have no more time available." } else { "No more can be entered." }
}

fn describe_change(line: Line, proposed: Line, span: Span, terms: Terms) -> Text {
  claim any year in terms.years() {
    change = proposed.quantity_in(year) - line.quantity_in(year)
    (every other in terms.years() {
      (proposed.quantity_in(other) - line.quantity_in(other)).abs() <= change.abs()
    })
      and result.ends_with(" {describe_quantity(line, change.abs())}")
      and result.starts_with(if change < 0 { "Cut" } else { "Add" })
  }

  changes = terms.years().map(year => proposed.quantity_in(year) - line.quantity_in(year))
  greatest = changes.max_by(change => change.abs()) else 0
  amount = describe_quantity(line, greatest.abs())

  // A year that fills up or runs out changes by less than the others.
  is_uneven = span == :every_year and changes.any(change => change != greatest)
  verb = if greatest < 0 { "Cut" } else { "Add" }
  if is_uneven { "{verb} up to {amount}" } else { "{verb} {amount}" }
}

fn describe_cost(before: Budget, after: Budget) -> Text {
  direct = direct_total(after) - direct_total(before)
  overhead = overhead_total(after) - overhead_total(before)
  (verb, sign) = if direct < 0 { ("saves", -1) } else { ("adds", 1) }
  "That {verb} {dollars(sign * direct)} of direct costs and {dollars(sign * overhead)} of overhead, "
    + "and leaves {dollars(room_left(after))} under the cap."
}

pub fn describe_quantity(line: Line, quantity: Int) -> Text {
  if line.is_person() { months(Hundredths.units(quantity)) } else { dollars(quantity) }
}
