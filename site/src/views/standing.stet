// The headline totals, and a bar that shows how much of the cap each category takes.
import ../rules/budget { Budget }
import ../rules/cap
import ../rules/terms { Category }
import ../rules/totals
import ../words { dollars, year_name }
import ./bars { share }

data Part { key tone: Literal, label: Text, cost: Int }

pub view Standing(budget: Budget) {
  live room = cap.room_left(budget)

  <section class="standing panel" class.over={@room < 0} aria-label="Totals and the cap">
    <dl>
      <div><dt>"Direct costs"</dt><dd>{dollars(totals.direct_total(budget))}</dd></div>
      <div><dt>"Overhead"</dt><dd>{dollars(totals.overhead_total(budget))}</dd></div>
      <div><dt>"Total request"</dt><dd>{dollars(totals.grand_total(budget))}</dd></div>
      <div class="room" aria-live="polite" aria-atomic="true">
        <dt>
          if @room < 0 { "Over the cap by" } else { "Left under the cap" }
        </dt>
        <dd>{dollars(@room.abs())}</dd>
      </div>
    </dl>
    <CapBar budget={budget}/>
  </section>
}

view CapBar(budget: Budget) {
  live parts = capped_parts(budget)
  live scale = max(budget.terms.cap, cap.capped_cost(budget))

  <div class="cap-bar" aria-hidden="true">
    <div class="bar">
      for part in @parts {
        <span class="tone-{part.tone}" style.width="{share(part.cost, @scale)}%"></span>
      }
    </div>
    <div class="past-cap" style.left="{share(budget.terms.cap, @scale)}%"></div>
  </div>
  if budget.terms.cap_basis == :yearly_direct { <YearlyRoom budget={budget}/> }
  <div class="under-bar">
    <ul class="legend">
      for part in @parts {
        <li class="tone-{part.tone}">"{part.label} " <b>{dollars(part.cost)}</b></li>
      }
    </ul>
    <p class="cap-label">{describe_cap(budget)}</p>
  </div>
}

view YearlyRoom(budget: Budget) {
  <ul class="yearly-room" aria-label="Each year against the cap">
    for year in budget.terms.years() {
      room = cap.room_in(budget, year)
      <li class.is-over={room < 0}>
        "{year_name(year)}: "
        <strong>
          if room < 0 { "over by {dollars(-room)}" } else { "{dollars(room)} left" }
        </strong>
      </li>
    }
  </ul>
}

fn capped_parts(budget: Budget) -> List<Part> {
  var parts = Category.all.map(category => Part {
    tone: category.name,
    label: category.label,
    cost: cap.capped_part(budget, category),
  })

  if budget.terms.cap_basis == :total {
    parts.push(Part { tone: "overhead", label: "Overhead", cost: totals.overhead_total(budget) })
  }

  parts.filter(part => part.cost > 0)
}

fn describe_cap(budget: Budget) -> Text {
  amount = dollars(budget.terms.cap)
  match budget.terms.cap_basis {
    :total => "Cap: {amount} in all"
    :direct => "Cap: {amount} of direct costs"
    :yearly_direct => "Cap: {amount} of direct costs a year. This is year {cap.costliest_year(budget) + 1}, the costliest."
  }
}
