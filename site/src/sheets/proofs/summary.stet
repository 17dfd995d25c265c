// Each year's column adds up, and the last column does because every row adds across.
part of summary

proof fn costs_add_across(rows: [SheetRow], terms: Terms) {
  require every row in rows { adds_across(row, terms) }
  claim costs_down(rows, terms.year_count) == terms.years().sum(year => costs_down(rows, year))
  decreases rows.size

  if rows.size > 0 { costs_add_across(rows[1..], terms) }
}

proof fn the_last_column_adds_up_too(rows: [SheetRow], total: SheetRow, terms: Terms) {
  require adds_across(total, terms) and every row in rows { adds_across(row, terms) }
  require every year in terms.years() { costs_down(rows, year) == total.amount(year) }
  claim every column in 0..=terms.year_count { costs_down(rows, column) == total.amount(column) }

  costs_add_across(rows, terms)
}

proof fn categories_lead_to_the_total(rows: [SheetRow], budget: Budget) {
  spec count = Category.all.size
  spec terms = budget.terms

  require rows.size == count + 3
  require every i, category in Category.all {
    rows[i].style == :cost and shows(rows[i], terms, year => category_in(budget, category, year))
  }

  require rows[count].style == :subtotal
    and shows(rows[count], terms, year => direct_in(budget, year))
  require rows[count + 1].style == :cost
    and shows(rows[count + 1], terms, year => overhead_in(budget, year))
  require shows(rows[count + 2], terms, year => total_in(budget, year))

  claim every column in 0..=terms.year_count {
    costs_down(rows[..count], column) == rows[count].amount(column)
      and costs_down(rows[..count + 2], column) == rows[count + 2].amount(column)
  }

  claim rows[count + 2].amount(terms.year_count) == grand_total(budget)

  prove every year in terms.years() {
    costs_down(rows[..count], year) == direct_in(budget, year)
  } by {
    sheet.rows_add_up_as_their_items_do(
      rows[..count],
      year,
      Category.all,
      category => category_in(budget, category, year),
    )
    agreement.categories_add_up_in(budget, year)
  }

  the_last_column_adds_up_too(rows[..count], rows[count], terms)
  the_last_column_adds_up_too(rows[..count + 2], rows[count + 2], terms)
  agreement.years_add_up(budget)
}

proof fn skipped_categories_add_up(categories: [Category], budget: Budget, year: Year) {
  spec skipped = budget.terms.skipped
  claim categories.filter(it => skipped.has(it)).sum(it => -category_in(budget, it, year))
    == -categories.sum(it => if skipped.has(it) { category_in(budget, it, year) } else { 0 })

  decreases categories.size

  if categories.size > 0 { skipped_categories_add_up(categories[1..], budget, year) }
}

// This is negative, as it's shown.
spec fn past_thresholds(lines: [Line], year: Year, terms: Terms) -> Int {
  if terms.skipped.has(:partners) { return 0 }
  lines
    .filter(line => line.is_partner())
    .sum(line => line.base_in(year, terms) - line.direct_in(year, terms))
}

spec fn skipped_of(line: Line, year: Year, terms: Terms) -> Int {
  Category.all.sum(category => if terms.skipped.has(category) {
    line.cost_in(category, year, terms)
  } else {
    0
  })
}

proof fn each_dollar_is_charged_or_taken_off(lines: [Line], year: Year, terms: Terms) {
  claim lines.sum(line => line.direct_in(year, terms))
      - lines.sum(line => skipped_of(line, year, terms))
      + past_thresholds(lines, year, terms)
    == lines.sum(line => line.base_in(year, terms))
  decreases lines.size

  if lines.size > 0 { each_dollar_is_charged_or_taken_off(lines[1..], year, terms) }
}

proof fn the_base_is_what_is_left(budget: Budget) {
  spec terms = budget.terms
  claim every year in terms.years() {
    direct_in(budget, year) - skipped_in(budget, year) + past_thresholds(budget.lines, year, terms)
      == base_in(budget, year)
  } by {
    each_dollar_is_charged_or_taken_off(budget.lines, year, terms)
    sum_by_rows_or_columns(
      Category.all,
      budget.lines,
      (category, line) => if terms.skipped.has(category) {
        line.cost_in(category, year, terms)
      } else {
        0
      },
      category => if terms.skipped.has(category) { category_in(budget, category, year) } else { 0 },
      line => skipped_of(line, year, terms),
    )
  }
}
