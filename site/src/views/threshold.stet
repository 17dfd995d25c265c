// A partner's years laid end to end, to show where its threshold runs out.
import ../rules/partners { Costs, covered_in }
import ../rules/terms { Terms }
import ../words { dollars }
import ./bars { share }

pub view Threshold(costs: Costs, terms: Terms) {
  live total = costs[..terms.year_count].sum()

  <section class="threshold">
    <h3>"The overhead threshold"</h3>
    if @total > 0 {
      <div aria-hidden="true">
        <div class="bar tone-partners">
          for year in terms.years() {
            <span style.width="{share(costs[year], @total)}%">"Year {year + 1}"</span>
          }
        </div>
        <div
          class="covered"
          style.width="{share(min(@total, terms.partner_threshold), @total)}%"
        ></div>
      </div>
    }
    <p>{describe(costs, terms)}</p>
  </section>
}

fn describe(costs: Costs, terms: Terms) -> Text {
  threshold = terms.partner_threshold
  rule = "Overhead covers this partner's first {dollars(threshold)}."
  crossed = terms.years().first_where(year => covered_in(costs, year, threshold) < costs[year])
  year =
    crossed else return "{rule} It has used {dollars(costs[..terms.year_count].sum())} of that."

  covered = covered_in(costs, year, threshold)
  if covered == 0 { return "{rule} None of that is left for year {year + 1}." }
  "{rule} That runs out in year {year + 1}, after {dollars(covered)} of the year's {dollars(costs[year])}."
}
