// The phrases that the advice uses under more than one kind of cap.
import ../rules/budget { Budget }
import ../rules/cap { room_under }
import ../rules/lines { Line }
import ../rules/steps { Span }
import ../rules/terms { Terms }
import ../rules/totals { direct_total, overhead_total }
import ../rules/units { Year }
import ../words { describe_quantity, dollars, series }

pub const no_smaller_cut = "A smaller cut wouldn't be enough."

pub fn describe_cost(before: Budget, after: Budget) -> Text {
  direct = direct_total(after) - direct_total(before)
  overhead = overhead_total(after) - overhead_total(before)
  (verb, sign) = if direct < 0 { ("saves", -1) } else { ("adds", 1) }
  "That {verb} {dollars(sign * direct)} of direct costs and {dollars(sign * overhead)} of overhead"
}

pub fn describe_rooms(budget: Budget, years: [Year]) -> Text {
  series(years.map(year => "{dollars(room_under(budget, :year(year)))} in year {year + 1}"))
}

pub fn describe_no_more_fits(line: Line, in_years: Str) -> Text {
  "Another {describe_quantity(line, 1)} {in_years} wouldn't fit."
}

pub fn describe_full(line: Line) -> Text {
  if line.is_person() { "They have no more time available" } else { "No more can be entered" }
}

pub fn describe_still_over(years: [Year]) -> Text {
  (noun, verb) = if years.size == 1 { ("Year", "is") } else { ("Years", "are") }
  "{noun} {year_numbers(years, "and")} {verb} still over"
}

pub fn changed_years(line: Line, proposed: Line, terms: Terms) -> List<Year> {
  claim every year: Year {
    result.has(year)
      == (year < terms.year_count and proposed.quantity_in(year) != line.quantity_in(year))
  }

  terms.years().filter(year => proposed.quantity_in(year) != line.quantity_in(year))
}

pub fn when_changed(line: Line, proposed: Line, span: Span, terms: Terms) -> Text {
  changed = changed_years(line, proposed, terms)
  is_every_year = span == :every_year and changed.size == terms.year_count
  if is_every_year { "in every year" } else { "in {name_years(changed)}" }
}

pub fn name_years(years: [Year]) -> Text {
  "{if years.size == 1 { "year" } else { "years" }} {year_numbers(years, "and")}"
}

pub fn year_numbers(years: [Year], conjunction: Str) -> Text {
  series(years.map(year => "{year + 1}"), conjunction: conjunction)
}
