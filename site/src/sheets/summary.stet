// The sheets that cover the whole project, with a column for each year and one for them all.
import ../rules/budget { Budget }
import ../rules/terms { Category, Terms }
import ../rules/totals { base_in, category_in, direct_in, overhead_in, total_in }
import ../rules/units { Year }
import ../words { dollars, percent }
import ./sheet { Sheet, SheetRow, Style, money, year_headers, yearly_row }

pub fn category_sheet(budget: Budget) -> Sheet {
  terms = budget.terms
  categories = Category.all.map(
    category => summed_row(
      terms,
      category.label,
      :cost,
      year => category_in(budget, category, year),
    )
  )
  rows = categories + [
    summed_row(terms, "Direct costs", :subtotal, year => direct_in(budget, year)),
    summed_row(terms, "Overhead", :cost, year => overhead_in(budget, year)),
    summed_row(terms, "Total request", :total, year => total_in(budget, year)),
  ]
  Sheet { corner: "Category", headers: year_headers(terms) + ["All years"], rows }
}

// Goes from the direct costs to the overhead, taking off each thing that the terms leave out.
pub fn overhead_sheet(budget: Budget) -> Sheet {
  terms = budget.terms
  rate = percent(terms.overhead_rate)
  rows = [summed_row(terms, "Direct costs", :cost, year => direct_in(budget, year))]
    + skipped_rows(budget)
    + past_threshold_rows(budget)
    + [
      summed_row(terms, "Overhead base", :subtotal, year => base_in(budget, year)),
      summed_row(terms, "Overhead at {rate}", :total, year => overhead_in(budget, year)),
    ]
  Sheet { corner: "Step", headers: year_headers(terms) + ["All years"], rows }
}

fn skipped_rows(budget: Budget) -> List<SheetRow> {
  Category.all.filter(category => budget.terms.skipped.has(category)).map(category => {
    label = "Less {category.label.lower_ascii()}"
    summed_row(budget.terms, label, :cost, year => -category_in(budget, category, year))
  })
}

fn past_threshold_rows(budget: Budget) -> List<SheetRow> {
  terms = budget.terms
  if terms.skipped.has(:partners) { return [] }
  budget.lines.filter(line => line.is_partner()).map(line => {
    label = "Less {line.name}, past {dollars(terms.partner_threshold)}"
    summed_row(terms, label, :cost, year => line.base_in(year, terms) - line.direct_in(year, terms))
  })
}

fn summed_row(terms: Terms, label: Str, style: Style, cost_in: fn(Year) -> Int) -> SheetRow {
  var row = yearly_row(terms, label, style, cost_in)
  row.cells.push(money(terms.years().sum(cost_in)))
  row
}
