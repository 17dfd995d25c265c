// Puts the advice into words when the only cap is on each year.
import ../rules/budget { Budget }
import ../rules/cap { room_under, years_over }
import ../rules/growth { at_its_largest }
import ../rules/lines { Line }
import ../rules/search { span_fits }
import ../rules/steps { Span, emptied, filled }
import ../rules/terms { Terms }
import ../rules/units { Year }
import ../rules/year_by_year { fitted_year_by_year, years_to_fit }
import ../words { dollars, series }
import ./advice { Advice, describe_change, describe_cost, describe_full, describe_quantity }

pub fn advise_year_by_year(budget: Budget, position: Size, span: Span) -> Advice {
  require position < budget.lines.size and budget.terms.caps.project == :off
  claim result.proposed == at_its_largest(budget, position, span).lines[position]
  claim result.headline
    == if result.proposed != budget.lines[position] {
      describe_changed_years(budget.lines[position], result.proposed, span, budget.terms)
    } else if span_fits(budget, span) {
      "No room to grow"
    } else {
      "Cutting this isn't enough"
    }

  made = fitted_year_by_year(budget, position, span)
  (line, proposed) = (budget.lines[position], made.lines[position])
  changed = changed_years(line, proposed, budget.terms)
  is_growing = span_fits(budget, span)
  advised = years_to_fit(budget, span)

  var sentences = List<Text>()
  if not changed.is_empty() {
    sentences.push(
      "{describe_cost(budget, made)}, and leaves {describe_rooms(made, changed)} under the cap."
    )
    if not is_growing { sentences.push("A smaller cut wouldn't be enough.") }
  }

  if is_growing { sentences += describe_limits(made, position, advised) }
  sentences += describe_excess(made, position, advised)

  headline = if proposed != line {
    describe_changed_years(line, proposed, span, budget.terms)
  } else if is_growing {
    "No room to grow"
  } else {
    "Cutting this isn't enough"
  }

  Advice { headline, detail: sentences.join(" "), proposed }
}

fn changed_years(line: Line, proposed: Line, terms: Terms) -> List<Year> {
  claim every year: Year {
    result.has(year)
      == (year < terms.year_count and proposed.quantity_in(year) != line.quantity_in(year))
  }

  terms.years().filter(year => proposed.quantity_in(year) != line.quantity_in(year))
}

pub fn describe_changed_years(line: Line, proposed: Line, span: Span, terms: Terms) -> Text {
  change = describe_change(line, proposed, changed_years(line, proposed, terms), terms)
  "{change} {when_changed(line, proposed, span, terms)}"
}

pub fn when_changed(line: Line, proposed: Line, span: Span, terms: Terms) -> Text {
  changed = changed_years(line, proposed, terms)
  is_every_year = span == :every_year and changed.size == terms.year_count
  if is_every_year { "in every year" } else { "in {name_years(changed)}" }
}

pub fn describe_rooms(budget: Budget, years: [Year]) -> Text {
  series(years.map(year => "{dollars(room_under(budget, :year(year)))} in year {year + 1}"))
}

// Why those years can't grow any further.
fn describe_limits(made: Budget, position: Size, years: [Year]) -> List<Text> {
  require position < made.lines.size

  (line, most) = (made.lines[position], filled(made, position, :every_year).lines[position])
  full = years.filter(year => line.quantity_in(year) == most.quantity_in(year))
  capped = years.filter(year => not full.has(year))

  var sentences = List<Text>()
  if not capped.is_empty() {
    sentences.push(
      "Another {describe_quantity(line, 1)} in year {numbers(capped, "or")} wouldn't fit."
    )
  }

  if not full.is_empty() {
    sentences.push("{describe_full(line)} in {name_years(full)}.")
  }

  sentences
}

// Names each year that's still over once the advice is taken. If it's one that was advised on, the
// line can't bring it under.
fn describe_excess(made: Budget, position: Size, advised: [Year]) -> List<Text> {
  require position < made.lines.size

  over = years_over(made)
  beyond_help = over.filter(year => advised.has(year))
  others = over.filter(year => not advised.has(year))

  var sentences = List<Text>()
  if not beyond_help.is_empty() {
    without = emptied(made, position, :every_year)
    excesses = beyond_help.map(
      year => "year {year + 1} is still {dollars(-room_under(without, :year(year)))} over"
    )
    sentences.push("With nothing here, {series(excesses)} the cap.")
  }

  if not others.is_empty() { sentences.push("{describe_still_over(others)} the cap.") }
  sentences
}

pub fn describe_still_over(years: [Year]) -> Text {
  (noun, verb) = if years.size == 1 { ("Year", "is") } else { ("Years", "are") }
  "{noun} {numbers(years, "and")} {verb} still over"
}

pub fn name_years(years: [Year]) -> Text {
  "{if years.size == 1 { "year" } else { "years" }} {numbers(years, "and")}"
}

fn numbers(years: [Year], conjunction: Str) -> Text {
  series(years.map(year => "{year + 1}"), conjunction: conjunction)
}
