// Puts the advice into words when the only cap is on the project.
import ../rules/budget { Budget }
import ../rules/cap { room_under }
import ../rules/growth { at_its_largest, project_search }
import ../rules/lines { Line }
import ../rules/search { largest_step, tried }
import ../rules/steps { Span, Step, emptied, filling_step }
import ../words { dollars }
import ./phrases {
  describe_cost, describe_full, describe_no_more_fits, no_smaller_cut, when_changed,
}

// Returns the line at its largest, and the words that go below the headline.
pub fn propose(budget: Budget, position: Size, span: Span) -> (Line, Text) {
  require position < budget.lines.size and budget.terms.caps.yearly == :off
  claim result.0 == at_its_largest(budget, position, span).lines[position]

  (line, search) = (budget.lines[position], project_search(budget, position, span))
  step = largest_step(budget, position, search) else {
    excess = dollars(-room_under(emptied(budget, position, span), :project))
    return (line, "With nothing here {when(span)}, the budget is still {excess} over the cap.")
  }

  made = tried(budget, position, search, step)
  proposed = made.lines[position]
  if proposed == line { return (line, describe_stops(line, step, when(span))) }

  stops = describe_stops(line, step, when_changed(line, proposed, span, budget.terms))
  room = dollars(room_under(made, :project))
  (proposed, "{describe_cost(budget, made)}, and leaves {room} under the cap. {stops}")
}

fn when(span: Span) -> Text {
  match span {
    :every_year => "in every year"
    :only(year) => "in year {year + 1}"
  }
}

// Why the line gets no more than that step.
fn describe_stops(line: Line, step: Step, in_years: Str) -> Text {
  if step < 0 { return no_smaller_cut }
  if step < filling_step { describe_no_more_fits(line, in_years) } else { "{describe_full(line)}." }
}
