// Puts the advice into words when there's both a project cap and a yearly one.
import ../rules/budget { Budget }
import ../rules/cap { is_met, room_under, years_over }
import ../rules/growth { at_its_largest, project_search }
import ../rules/lines { Line }
import ../rules/search { largest_step, span_fits, tried }
import ../rules/steps { Span, emptied, filled, filling_step }
import ../rules/units { Year }
import ../words { dollars, series }
import ./phrases { describe_cost, describe_full, describe_rooms, describe_still_over, name_years }

// Returns the line at its largest, and the words that go below the headline.
pub fn propose(budget: Budget, position: Size, span: Span) -> (Line, Text) {
  require position < budget.lines.size and budget.terms.caps.has_both()
  claim result.0 == at_its_largest(budget, position, span).lines[position]

  (line, search) = (budget.lines[position], project_search(budget, position, span))
  step = largest_step(budget, position, search)
  made = if step is some(largest) { tried(budget, position, search, largest) } else { budget }
  proposed = made.lines[position]
  without = emptied(budget, position, span)

  var sentences = List<Text>()
  if step is none {
    when = if span is :only(year) { " in year {year + 1}" } else { "" }
    excess = dollars(-room_under(without, :project))
    sentences.push("With nothing here{when}, the project is still {excess} over its cap.")
  }

  if describe_caps_met(made) is some(room) {
    start = if proposed == line {
      "As it is, the budget has"
    } else {
      "{describe_cost(budget, made)}, and leaves"
    }

    sentences.push("{start} {room}.")
  }

  if step is not none {
    ceiling = tried(budget, position, search, filling_step).lines[position]
    sentences += describe_stops(budget, position, span, proposed, ceiling)
  }

  sentences += describe_yearly_cap_excess(made, without, span)
  (proposed, sentences.join(" "))
}

// What's left under each cap that's met, if any is.
fn describe_caps_met(budget: Budget) -> Text? {
  var parts = List<Text>()
  if is_met(budget, :project) {
    parts.push("{dollars(room_under(budget, :project))} under the project cap")
  }

  fitting = budget.terms.years().filter(year => is_met(budget, :year(year)))
  if not fitting.is_empty() {
    parts.push("{describe_rooms(budget, fitting)} under the yearly cap")
  }

  if parts.is_empty() { none } else { parts.join(", and ") }
}

// Why each chosen year gets no more than is proposed. Only the project cap keeps a year below its
// ceiling.
fn describe_stops(
  budget: Budget,
  position: Size,
  span: Span,
  proposed: Line,
  ceiling: Line,
) -> List<Text> {
  require position < budget.lines.size

  (line, most) = (budget.lines[position], filled(budget, position, span).lines[position])
  chosen = budget.terms.years().filter(year => span.has(year))
  below = chosen.filter(year => proposed.quantity_in(year) < ceiling.quantity_in(year))
  held = chosen.filter(year => not below.has(year))
  if not span_fits(budget, span) {
    cut = chosen.filter(year => proposed.quantity_in(year) < line.quantity_in(year))
    return said_of(cut.filter(year => below.has(year)), "The project cap calls for the cut")
      + said_of(cut.filter(year => held.has(year)), "The yearly cap calls for the cut")
  }

  full = held.filter(year => proposed.quantity_in(year) == most.quantity_in(year))
  said_of(below, "The project cap stops it")
    + said_of(held.filter(year => not full.has(year)), "The yearly cap stops it")
    + said_of(full, describe_full(line))
}

fn said_of(years: [Year], start: Str) -> List<Text> {
  if years.is_empty() { [] } else { ["{start} in {name_years(years)}."] }
}

// Names each year that's still over, and each chosen one that the line can't bring under.
fn describe_yearly_cap_excess(made: Budget, without: Budget, span: Span) -> List<Text> {
  over = years_over(made)
  if over.is_empty() { return [] }

  var sentences: List<Text> = ["{describe_still_over(over)} the yearly cap."]
  excesses = years_over(without)
    .filter(year => span.has(year))
    .map(year => "year {year + 1} would be {dollars(-room_under(without, :year(year)))} over")
  if not excesses.is_empty() {
    sentences.push("Even with nothing here, {series(excesses)}.")
  }

  sentences
}
