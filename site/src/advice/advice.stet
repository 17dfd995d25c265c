// Puts into words how far a line can grow, or how far it has to shrink. The headline is the same
// under any caps, and each kind of cap has its own file for the words below it.
import ../rules/budget { Budget }
import ../rules/growth { at_its_largest }
import ../rules/lines { Line }
import ../rules/search { span_fits }
import ../rules/steps { Span }
import ../rules/terms { Terms }
import ../rules/units { Year }
import ../words { describe_quantity }
import ./both_caps
import ./phrases { changed_years, when_changed }
import ./project_cap
import ./yearly_cap

pub data Advice {
  headline: Text,
  detail: Text,
  // The line at its largest, or just as it is if no change to it would do.
  proposed: Line,
  // Whether the project and the chosen years meet their caps, before any change.
  has_room: Bool,
}

pub fn advise(budget: Budget, position: Size, span: Span) -> Advice {
  require position < budget.lines.size
  claim result.proposed == at_its_largest(budget, position, span).lines[position]
  claim result.has_room == span_fits(budget, span)
  claim result.headline
    == if result.proposed != budget.lines[position] {
      describe_changed_years(budget.lines[position], result.proposed, span, budget.terms)
    } else if span_fits(budget, span) {
      "No room to grow"
    } else {
      "Cutting this isn't enough"
    }

  (proposed, detail) = if budget.terms.caps.project == :off {
    yearly_cap.propose(budget, position, span)
  } else if budget.terms.caps.yearly == :off {
    project_cap.propose(budget, position, span)
  } else {
    both_caps.propose(budget, position, span)
  }

  (line, has_room) = (budget.lines[position], span_fits(budget, span))
  headline = if proposed != line {
    describe_changed_years(line, proposed, span, budget.terms)
  } else if has_room {
    "No room to grow"
  } else {
    "Cutting this isn't enough"
  }

  Advice { headline, detail, proposed, has_room }
}

fn describe_changed_years(line: Line, proposed: Line, span: Span, terms: Terms) -> Text {
  change = describe_change(line, proposed, changed_years(line, proposed, terms), terms)
  "{change} {when_changed(line, proposed, span, terms)}"
}

// `named` has the years that the headline goes on to name.
fn describe_change(line: Line, proposed: Line, named: [Year], terms: Terms) -> Text {
  claim any year in terms.years() {
    change = proposed.quantity_in(year) - line.quantity_in(year)
    (every other in terms.years() {
      (proposed.quantity_in(other) - line.quantity_in(other)).abs() <= change.abs()
    })
      and result.ends_with(" {describe_quantity(line, change.abs())}")
      and result.starts_with(if change < 0 { "Cut" } else { "Add" })
  }

  changes = terms.years().map(year => proposed.quantity_in(year) - line.quantity_in(year))
  greatest = changes.max_by(change => change.abs()) else 0
  amount = describe_quantity(line, greatest.abs())

  // A year that fills up or runs out changes by less than the others.
  is_uneven = named.any(year => proposed.quantity_in(year) - line.quantity_in(year) != greatest)
  verb = if greatest < 0 { "Cut" } else { "Add" }
  if is_uneven { "{verb} up to {amount}" } else { "{verb} {amount}" }
}
