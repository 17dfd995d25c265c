// The whole project's totals, and how its overhead comes about.
import ../rules/budget { Budget }
import ../rules/terms { Category }
import ../rules/totals { category_in, overhead_in, total_in }
import ../sheets/summary { category_sheet, counted_sheet, overhead_sheet, university_sheet }
import ../words { dollars, year_name }
import ./bars { share }
import ./sheet_table { SheetTable }

pub view TotalsTab(budget: Budget) {
  <div class="totals">
    <section class="panel categories">
      <h2>"By category and year"</h2>
      <SheetTable sheet={category_sheet(budget)} label="By category and year"/>
    </section>
    <div>
      <section class="panel screen-only">
        <h2>"Year by year"</h2>
        <YearBars budget={budget}/>
      </section>
      <section class="panel overhead">
        <h2>"What overhead is charged on"</h2>
        <SheetTable sheet={overhead_sheet(budget)} label="What overhead is charged on"/>
      </section>
    </div>
    if counted_sheet(budget) is some(sheet) {
      <section class="panel counted">
        <h2>"What a cap on direct costs counts"</h2>
        <SheetTable sheet={sheet} label="What a cap on direct costs counts"/>
      </section>
    }
    if university_sheet(budget) is some(sheet) {
      <section class="panel university">
        <h2>"Paid by the university"</h2>
        <p class="muted">
          "Pay and benefits above the salary limit. They aren't part of the request."
        </p>
        <SheetTable sheet={sheet} label="Paid by the university"/>
      </section>
    }
  </div>
}

view YearBars(budget: Budget) {
  live scale = budget.terms.years().map(year => total_in(budget, year)).max() else 0

  <ul class="year-bars">
    for year in budget.terms.years() {
      <li>
        <div class="muted">{year_name(year)}</div>
        <div class="bar" aria-hidden="true">
          for category in Category.all {
            <Segment
              tone={category.name}
              label={category.label}
              cost={category_in(budget, category, year)}
              scale={@scale}
            />
          }
          <Segment
            tone="overhead"
            label="Overhead"
            cost={overhead_in(budget, year)}
            scale={@scale}
          />
        </div>
        <b class="number">{dollars(total_in(budget, year))}</b>
      </li>
    }
  </ul>
}

view Segment(tone: Literal, label: Str, cost: Int, scale: Int) {
  <span
    class="tone-{tone}"
    style.width="{share(cost, scale)}%"
    data-tip="{label}: {dollars(cost)}"
  ></span>
}
