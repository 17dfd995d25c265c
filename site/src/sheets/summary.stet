// The sheets that cover the whole project, with a column for each year and one for them all.
import ../rules/agreement
import ../rules/budget { Budget }
import ../rules/cap { counted_in }
import ../rules/lines { Line }
import ../rules/terms { Category, Terms }
import ../rules/totals {
  base_in, category_in, direct_in, grand_total, overhead_in, own_overhead_in, total_in,
}
import ../rules/units { Year }
import ../words { dollars, percent }
import ./sheet { Sheet, SheetRow, Style, costs_down, money, year_headers, yearly_row }

part proofs/summary

// The row has a figure for each year, and then their sum.
spec fn shows(row: SheetRow, terms: Terms, cost_in: fn(Year) -> Int) -> Bool {
  (every year in terms.years() { row.amount(year) == cost_in(year) }) and adds_across(row, terms)
}

spec fn adds_across(row: SheetRow, terms: Terms) -> Bool {
  row.amount(terms.year_count) == terms.years().sum(year => row.amount(year))
}

pub fn category_sheet(budget: Budget) -> Sheet {
  spec count = Category.all.size
  claim result.rows.size == count + 3 and result.headers.size == budget.terms.year_count + 1
  claim every i, category in Category.all {
    result.rows[i].label == category.label
      and shows(result.rows[i], budget.terms, year => category_in(budget, category, year))
  }

  claim shows(result.rows[count + 2], budget.terms, year => total_in(budget, year))

  // It adds up across and down, and the two ways meet at the grand total.
  claim every row in result.rows { adds_across(row, budget.terms) }
  claim result.adds_up_at(count) and result.adds_up_at(count + 2)
  claim result.rows[count + 2].amount(budget.terms.year_count) == grand_total(budget)

  terms = budget.terms
  categories = Category.all.map(
    category => summed_row(
      terms,
      category.label,
      :cost,
      year => category_in(budget, category, year),
    )
  )
  rows = categories + [
    summed_row(terms, "Direct costs", :subtotal, year => direct_in(budget, year)),
    summed_row(terms, "Overhead", :cost, year => overhead_in(budget, year)),
    summed_row(terms, "Total request", :total, year => total_in(budget, year)),
  ]
  proof categories_lead_to_the_total(rows, budget)
  Sheet { corner: "Category", headers: year_headers(terms) + ["All years"], rows }
}

// Goes from the direct costs to the overhead, taking off each thing that the terms leave out.
pub fn overhead_sheet(budget: Budget) -> Sheet {
  claim result.rows.size >= 3 and result.headers.size == budget.terms.year_count + 1
  claim shows(result.rows[0], budget.terms, year => direct_in(budget, year))
  claim shows(result.rows[result.rows.size - 2], budget.terms, year => base_in(budget, year))
  claim shows(result.rows[result.rows.size - 1], budget.terms, year => overhead_in(budget, year))

  // What's taken off accounts for every dollar between the direct costs and the base.
  claim result.adds_up_at(result.rows.size - 2)
  claim every row in result.rows { adds_across(row, budget.terms) }

  terms = budget.terms
  rate = percent(terms.overhead_rate)
  direct = summed_row(terms, "Direct costs", :cost, year => direct_in(budget, year))
  steps = [direct] + skipped_rows(budget) + past_threshold_rows(budget)
  base = summed_row(terms, "Overhead base", :subtotal, year => base_in(budget, year))
  overhead = summed_row(terms, "Overhead at {rate}", :total, year => overhead_in(budget, year))

  // Each year's column comes down to the base, and so their sum does.
  prove every year in terms.years() { costs_down(steps, year) == base_in(budget, year) }
  proof the_last_column_adds_up_too(steps, base, terms)
  rows = steps + [base, overhead]
  Sheet { corner: "Step", headers: year_headers(terms) + ["All years"], rows }
}

spec fn skipped_in(budget: Budget, year: Year) -> Int {
  Category.all.sum(category => if budget.terms.skipped.has(category) {
    category_in(budget, category, year)
  } else {
    0
  })
}

fn skipped_rows(budget: Budget) -> List<SheetRow> {
  claim every row in result { adds_across(row, budget.terms) }
  claim every year in budget.terms.years() { costs_down(result, year) == -skipped_in(budget, year) }

  skipped = Category.all.filter(category => budget.terms.skipped.has(category))
  rows = skipped.map(category => {
    label = "Less {category.label.lower_ascii()}"
    summed_row(budget.terms, label, :cost, year => -category_in(budget, category, year))
  })

  prove every year in budget.terms.years() {
    costs_down(rows, year) == -skipped_in(budget, year)
  } by {
    sheet.rows_add_up_as_their_items_do(
      rows,
      year,
      skipped,
      category => -category_in(budget, category, year),
    )
    skipped_categories_add_up(Category.all, budget, year)
  }

  rows
}

fn past_threshold_rows(budget: Budget) -> List<SheetRow> {
  claim every row in result { adds_across(row, budget.terms) }
  claim every year in budget.terms.years() {
    direct_in(budget, year) - skipped_in(budget, year) + costs_down(result, year)
      == base_in(budget, year)
  }

  terms = budget.terms
  proof the_base_is_what_is_left(budget)
  if terms.skipped.has(:partners) { return [] }
  partners = budget.lines.filter(line => line.is_partner())
  rows = partners.map(line => {
    label = "Less {line.name}, past {dollars(terms.partner_threshold)}"
    summed_row(terms, label, :cost, year => line.base_in(year, terms) - line.direct_in(year, terms))
  })

  prove every year in terms.years() {
    costs_down(rows, year) == past_thresholds(budget.lines, year, terms)
  } by {
    sheet.rows_add_up_as_their_items_do(
      rows,
      year,
      partners,
      line => line.base_in(year, terms) - line.direct_in(year, terms),
    )
  }

  rows
}

// The direct costs that count toward a cap on them. It's none if they all do.
pub fn counted_sheet(budget: Budget) -> Sheet? {
  claim (result is not none) == budget.terms.caps.leave_out_own_overhead
  claim if result is some(table) {
    table.rows.size == 3
      and shows(table.rows[0], budget.terms, year => direct_in(budget, year))
      and shows(table.rows[2], budget.terms, year => counted_in(budget, year))
      and table.adds_up_at(2)
  }

  terms = budget.terms
  if not terms.caps.leave_out_own_overhead { return none }
  rows: List<SheetRow> = [
    summed_row(terms, "Direct costs", :cost, year => direct_in(budget, year)),
    summed_row(terms, "Less partners' own overhead", :cost, year => -own_overhead_in(budget, year)),
    summed_row(terms, "Direct costs that count", :total, year => counted_in(budget, year)),
  ]
  Sheet { corner: "Step", headers: year_headers(terms) + ["All years"], rows }
}

fn has_university_part(line: Line, terms: Terms) -> Bool {
  terms.years().any(year => line.university_part_in(year, terms) > 0)
}

// What the salary limit leaves to the university. It's none if that's nothing.
pub fn university_sheet(budget: Budget) -> Sheet? {
  // It adds up across and down, to all that the university pays, though most lines are left out.
  claim if result is some(table) {
    table.adds_up_at(table.rows.size - 1)
      and (every row in table.rows { adds_across(row, budget.terms) })
      and shows(
        table.rows[table.rows.size - 1],
        budget.terms,
        year => totals.university_part_in(budget, year),
      )
  } else {
    every year in budget.terms.years() { totals.university_part_in(budget, year) == 0 }
  }

  terms = budget.terms
  people = budget.lines.filter(line => has_university_part(line, terms))
  if people.is_empty() { return none }

  rows = people.map(
    line => summed_row(terms, "{line.name}", :cost, year => line.university_part_in(year, terms))
  )
  total = summed_row(
    terms,
    "The university's total",
    :total,
    year => totals.university_part_in(budget, year),
  )
  prove every year in terms.years() {
    costs_down(rows, year) == totals.university_part_in(budget, year)
  } by {
    sheet.rows_add_up_as_their_items_do(
      rows,
      year,
      people,
      line => line.university_part_in(year, terms),
    )
  }

  proof the_last_column_adds_up_too(rows, total, terms)
  Sheet { corner: "Person", headers: year_headers(terms) + ["All years"], rows: rows + [total] }
}

fn summed_row(terms: Terms, label: Str, style: Style, cost_in: fn(Year) -> Int) -> SheetRow {
  claim result.label == label and result.style == style and shows(result, terms, cost_in)

  var row = yearly_row(terms, label, style, cost_in)
  row.cells.push(money(terms.years().sum(cost_in)))
  row
}
