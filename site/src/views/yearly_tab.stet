// The yearly budgets. On paper they follow a page of totals, and each has a page to itself.
import locale
import ../rules/budget { Budget }
import ../rules/terms { Category, Terms }
import ../sheets/yearly { year_sheet }
import ../words { dollars, percent, year_dates, year_name }
import ./sheet_table { SheetTable }
import ./totals_tab { TotalsTab }

pub view YearlyTab(budget: Budget) {
  <div class="print-only"><TotalsTab budget={budget}/></div>
  for year in budget.terms.years() {
    <section class="panel year" id="year-{year + 1}">
      <p class="eyebrow print-only">{budget.heading.title}</p>
      <h2>"{year_name(year)} " <small>{year_dates(budget.terms, year)}</small></h2>
      <SheetTable sheet={year_sheet(budget, year)} label={year_name(year)}/>
      <p class="footnote">{describe_terms(budget.terms)}</p>
      <p class="limits">{describe_limits(budget.terms)}</p>
    </section>
  }
}

fn describe_terms(terms: Terms) -> Text {
  skipped = Category.all.filter(it => terms.skipped.has(it)).map(it => it.label.lower_ascii())
  var text = "Salaries rise by {percent(terms.yearly_raise)} a year. "
  text += "Overhead is {percent(terms.overhead_rate)} of the base."
  if not skipped.is_empty() { text += " The base leaves out {locale.list(skipped)}." }
  if not terms.skipped.has(:partners) {
    text += " It counts only the first {dollars(terms.partner_threshold)} of each partner's total."
  }

  text
}

fn describe_limits(terms: Terms) -> Text {
  caps = terms.caps
  var sentences = List<Text>()
  if caps.project is :dollars(amount) {
    limited = if caps.project_basis == :total { "total cost is" } else { "direct costs are" }
    sentences.push("The project's {limited} capped at {dollars(amount)}.")
  }

  if caps.yearly is :dollars(amount) {
    sentences.push("Each year's direct costs are capped at {dollars(amount)}.")
  }

  if caps.leave_out_own_overhead {
    sentences.push("Partners' own overhead doesn't count toward a cap on direct costs.")
  }

  if terms.salary_limit is :dollars(amount) {
    sentences.push("The salary limit is {dollars(amount)} for twelve months.")
  }

  sentences.join(" ")
}
