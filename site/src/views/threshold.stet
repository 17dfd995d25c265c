// A partner's years laid end to end, to show where its threshold runs out.
import ../rules/partners { covered_in }
import ../rules/terms { Terms }
import ../rules/units { Amounts }
import ../words { dollars }
import ./bars { share }

pub view Threshold(amounts: Amounts, terms: Terms) {
  live total = amounts[..terms.year_count].sum()

  <section class="threshold">
    <h3>"The overhead threshold"</h3>
    if @total > 0 {
      <div aria-hidden="true">
        <div class="bar tone-partners">
          for year in terms.years() {
            <span style.width="{share(amounts[year], @total)}%">"Year {year + 1}"</span>
          }
        </div>
        <div
          class="covered"
          style.width="{share(min(@total, terms.partner_threshold), @total)}%"
        ></div>
      </div>
    }
    <p>{describe(amounts, terms)}</p>
  </section>
}

fn describe(amounts: Amounts, terms: Terms) -> Text {
  threshold = terms.partner_threshold
  rule = "Overhead covers this partner's first {dollars(threshold)}."
  crossed = terms.years().first_where(year => covered_in(amounts, year, threshold) < amounts[year])
  year =
    crossed else return "{rule} It has used {dollars(amounts[..terms.year_count].sum())} of that."

  covered = covered_in(amounts, year, threshold)
  if covered == 0 { return "{rule} None of that is left for year {year + 1}." }
  "{rule} That runs out in year {year + 1}, after {dollars(covered)} of the year's {dollars(amounts[year])}."
}
