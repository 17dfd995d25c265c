// Puts the advice into words when the only cap is on each year.
import ../rules/budget { Budget }
import ../rules/cap { room_under, years_over }
import ../rules/growth { at_its_largest }
import ../rules/lines { Line }
import ../rules/search { span_fits }
import ../rules/steps { Span, emptied, filled }
import ../rules/units { Year }
import ../rules/year_by_year { fitted_year_by_year, years_to_fit }
import ../words { dollars, series }
import ./phrases {
  changed_years, describe_cost, describe_full, describe_no_more_fits, describe_rooms,
  describe_still_over, name_years, no_smaller_cut, year_numbers,
}

// Returns the line at its largest, and the words that go below the headline.
pub fn propose(budget: Budget, position: Size, span: Span) -> (Line, Text) {
  require position < budget.lines.size and budget.terms.caps.project == :off
  claim result.0 == at_its_largest(budget, position, span).lines[position]

  made = fitted_year_by_year(budget, position, span)
  (line, proposed) = (budget.lines[position], made.lines[position])
  changed = changed_years(line, proposed, budget.terms)
  is_growing = span_fits(budget, span)
  advised = years_to_fit(budget, span)

  var sentences = List<Text>()
  if not changed.is_empty() {
    sentences.push(
      "{describe_cost(budget, made)}, and leaves {describe_rooms(made, changed)} under the cap."
    )
    if not is_growing { sentences.push(no_smaller_cut) }
  }

  if is_growing { sentences += describe_stops(made, position, advised) }
  sentences += describe_years_over(made, position, advised)
  (proposed, sentences.join(" "))
}

// Why those years can't grow any further.
fn describe_stops(made: Budget, position: Size, years: [Year]) -> List<Text> {
  require position < made.lines.size

  (line, most) = (made.lines[position], filled(made, position, :every_year).lines[position])
  full = years.filter(year => line.quantity_in(year) == most.quantity_in(year))
  capped = years.filter(year => not full.has(year))

  var sentences = List<Text>()
  if not capped.is_empty() {
    sentences.push(describe_no_more_fits(line, "in year {year_numbers(capped, "or")}"))
  }

  if not full.is_empty() {
    sentences.push("{describe_full(line)} in {name_years(full)}.")
  }

  sentences
}

// Names each year that's still over once the advice is taken. If it's one that was advised on, the
// line can't bring it under.
fn describe_years_over(made: Budget, position: Size, advised: [Year]) -> List<Text> {
  require position < made.lines.size

  over = years_over(made)
  beyond_help = over.filter(year => advised.has(year))
  others = over.filter(year => not advised.has(year))

  var sentences = List<Text>()
  if not beyond_help.is_empty() {
    without = emptied(made, position, :every_year)
    excesses = beyond_help.map(
      year => "year {year + 1} is still {dollars(-room_under(without, :year(year)))} over"
    )
    sentences.push("With nothing here, {series(excesses)} the cap.")
  }

  if not others.is_empty() { sentences.push("{describe_still_over(others)} the cap.") }
  sentences
}
