// A search by halves is only right if a larger step never costs less. That isn't obvious for a
// partner, whose growth in an early year takes threshold from a later one, and lowers its overhead.
import ./budget { Budget }
import ./cap { fits }
import ./growth { Span, Step, grown, grown_item, step_fits }
import ./lines { Item, Line, a_partner_gets_one_threshold }
import ./terms { Terms }
import ./totals { base_in, direct_in, grand_total, direct_total, total_in }
import ./units { Percent, Year, percent_of }
import ./agreement { years_add_up }

// The year costs no less, and has no more added to its base than to its cost.
spec fn is_larger_in(year: Year, small: Line, large: Line, terms: Terms) -> Bool {
  added = large.direct_in(year, terms) - small.direct_in(year, terms)
  0 <= added and large.base_in(year, terms) - small.base_in(year, terms) <= added
}

// Some years may have a lower base, but the whole project doesn't.
spec fn is_larger(small: Line, large: Line, terms: Terms) -> Bool {
  years = terms.years()
  (every year in years { is_larger_in(year, small, large, terms) })
    and years.sum(year => small.base_in(year, terms))
      <= years.sum(year => large.base_in(year, terms))
}

proof fn a_percentage_keeps_pace(small: Size, large: Size, rate: Percent) {
  require small <= large <= 10_000_000_000_000
  claim 0 <= percent_of(large, rate) - percent_of(small, rate) <= large - small
}

proof fn a_larger_step_gives_a_larger_year(
  line: Line,
  terms: Terms,
  span: Span,
  step: Step,
  more: Step,
  year: Year,
) {
  require step <= more

  spec small = Line { ..line, item: grown_item(line.item, span, terms.year_count, step) }
  spec large = Line { ..line, item: grown_item(line.item, span, terms.year_count, more) }
  claim is_larger_in(year, small, large, terms)
  claim line.is_partner() or small.base_in(year, terms) <= large.base_in(year, terms)

  if small.item is :person(less_of) and large.item is :person(more_of) {
    prove less_of.salary_in(year, terms) == more_of.salary_in(year, terms)
    prove less_of.pay_in(year, terms) <= more_of.pay_in(year, terms)
  }
}

proof fn a_larger_step_gives_a_larger_line(
  line: Line,
  terms: Terms,
  span: Span,
  step: Step,
  more: Step,
) {
  require step <= more

  spec small = Line { ..line, item: grown_item(line.item, span, terms.year_count, step) }
  spec large = Line { ..line, item: grown_item(line.item, span, terms.year_count, more) }
  claim is_larger(small, large, terms)

  prove every year in terms.years() {
    is_larger_in(year, small, large, terms)
      and (line.is_partner() or small.base_in(year, terms) <= large.base_in(year, terms))
  } by {
    a_larger_step_gives_a_larger_year(line, terms, span, step, more, year)
  }

  if line.is_partner() and not terms.skipped.has(:partners) {
    sum_le(
      terms.years(),
      year => small.direct_in(year, terms),
      year => large.direct_in(year, terms),
    )
    a_partner_gets_one_threshold(small, terms)
    a_partner_gets_one_threshold(large, terms)
  }
}

spec fn differ_in_one_line(small: Budget, large: Budget, position: Size) -> Bool {
  position < small.lines.size
    and position < large.lines.size
    and identical(small.terms, large.terms)
    and identical(large.lines, small.lines.with_item_at(position, large.lines[position]))
}

proof fn a_larger_line_costs_more_in(small: Budget, large: Budget, position: Size, year: Year) {
  require differ_in_one_line(small, large, position)
  require is_larger_in(year, small.lines[position], large.lines[position], small.terms)
  claim direct_in(small, year) <= direct_in(large, year)
  claim total_in(small, year) + large.lines[position].base_in(year, small.terms)
    <= total_in(large, year) + small.lines[position].base_in(year, small.terms)

  sum_with(small.lines, position, large.lines[position], line => line.direct_in(year, small.terms))
  (before, after) = (base_in(small, year), base_in(large, year))
  a_percentage_keeps_pace(min(before, after), max(before, after), small.terms.overhead_rate)
}

proof fn a_larger_line_costs_more(small: Budget, large: Budget, position: Size) {
  require differ_in_one_line(small, large, position)
  require is_larger(small.lines[position], large.lines[position], small.terms)
  claim if fits(large) { fits(small) }
  claim every year in small.terms.years() { direct_in(small, year) <= direct_in(large, year) }

  terms = small.terms
  prove every year in terms.years() {
    direct_in(small, year) <= direct_in(large, year)
      and total_in(small, year) + large.lines[position].base_in(year, terms)
        <= total_in(large, year) + small.lines[position].base_in(year, terms)
  } by {
    a_larger_line_costs_more_in(small, large, position, year)
  }

  sum_le(
    terms.years(),
    year => total_in(small, year) + large.lines[position].base_in(year, terms),
    year => total_in(large, year) + small.lines[position].base_in(year, terms),
  )
  years_add_up(small)
  years_add_up(large)

  // Each year's total gains at least what the line's base does, and over all the years that base
  // doesn't fall.
  prove grand_total(small) <= grand_total(large)
}

proof fn a_smaller_step_fits_too(
  budget: Budget,
  position: Size,
  span: Span,
  step: Step,
  more: Step,
) {
  require position < budget.lines.size and step <= more
  require step_fits(budget, position, span, more)
  claim step_fits(budget, position, span, step)

  a_larger_step_gives_a_larger_line(budget.lines[position], budget.terms, span, step, more)
  a_larger_line_costs_more(
    grown(budget, position, span, step),
    grown(budget, position, span, more),
    position,
  )
}

pub proof fn smaller_steps_fit_too(budget: Budget, position: Size, span: Span) {
  require position < budget.lines.size
  claim every step: Step, more: Step {
    if step <= more and step_fits(budget, position, span, more) {
      step_fits(budget, position, span, step)
    }
  } by {
    a_smaller_step_fits_too(budget, position, span, step, more)
  }
}
