// The headline totals, and a bar that shows how much of the tightest cap each category takes.
import ../rules/budget { Budget }
import ../rules/cap {
  Cap, amount_of, caps_in_force, capped_cost, capped_part, is_on_total, room_under, tightest,
}
import ../rules/terms { Category, Terms }
import ../rules/totals
import ../words { cap_name, dollars }
import ./bars { share }

data Part { key tone: Literal, label: Text, cost: Int }

pub view Standing(budget: Budget) {
  live cap = tightest(budget)
  live room = room_under(budget, @cap)

  <section class="standing panel" class.over={@room < 0} aria-label="Totals and the cap">
    <dl>
      <div><dt>"Direct costs"</dt><dd>{dollars(totals.direct_total(budget))}</dd></div>
      <div><dt>"Overhead"</dt><dd>{dollars(totals.overhead_total(budget))}</dd></div>
      <div><dt>"Total request"</dt><dd>{dollars(totals.grand_total(budget))}</dd></div>
      <div class="room" aria-live="polite" aria-atomic="true">
        <dt>{describe_room(budget.terms, @cap, @room)}</dt>
        <dd>{dollars(@room.abs())}</dd>
      </div>
    </dl>
    <CapBar budget={budget} cap={@cap}/>
  </section>
}

view CapBar(budget: Budget, cap: Cap) {
  live parts = capped_parts(budget, cap)
  live amount = amount_of(budget.terms, cap)
  live scale = max(@amount, capped_cost(budget, cap))

  <div class="cap-bar" aria-hidden="true">
    <div class="bar">
      for part in @parts {
        <span class="tone-{part.tone}" style.width="{share(part.cost, @scale)}%"></span>
      }
    </div>
    <div class="past-cap" style.left="{share(@amount, @scale)}%"></div>
  </div>
  <ul class="legend">
    for part in @parts {
      <li class="tone-{part.tone}">"{part.label} " <b>{dollars(part.cost)}</b></li>
    }
  </ul>
  <div class="under-bar">
    if budget.terms.caps.yearly != :off { <EachRoom budget={budget}/> }
    <p class="cap-label">{describe_cap(budget.terms, cap)}</p>
  </div>
}

view EachRoom(budget: Budget) {
  <ul class="each-room" aria-label="The room under each cap">
    for cap in caps_in_force(budget.terms) key cap_name(cap) {
      room = room_under(budget, cap)
      <li class.is-over={room < 0}>
        "{cap_name(cap)}: "
        <strong>
          if room < 0 { "over by {dollars(-room)}" } else { "{dollars(room)} left" }
        </strong>
      </li>
    }
  </ul>
}

fn capped_parts(budget: Budget, cap: Cap) -> List<Part> {
  is_partial = budget.terms.caps.leave_out_own_overhead and not is_on_total(budget.terms, cap)
  var parts = Category.all.map(category => Part {
    tone: category.name,
    label: if category == :partners and is_partial {
      "Partners' direct costs"
    } else {
      category.label
    },
    cost: capped_part(budget, cap, category),
  })

  if is_on_total(budget.terms, cap) {
    parts.push(Part { tone: "overhead", label: "Overhead", cost: totals.overhead_total(budget) })
  }

  parts.filter(part => part.cost > 0)
}

// With both caps, this says which of them the figure is for.
fn describe_room(terms: Terms, cap: Cap, room: Int) -> Text {
  which = match cap {
    _ if not terms.caps.has_both() => "the cap"
    :project => "the project cap"
    :year(year) => "year {year + 1}'s cap"
  }

  if room < 0 { "Over {which} by" } else { "Left under {which}" }
}

fn describe_cap(terms: Terms, cap: Cap) -> Text {
  amount = dollars(amount_of(terms, cap))
  name = match cap {
    _ if not terms.caps.has_both() => "Cap"
    :project => "Project cap"
    :year(_) => "Yearly cap"
  }

  match cap {
    :project if terms.caps.project_basis == :total => "{name}: {amount} in all"
    :project => "{name}: {amount} of direct costs"
    :year(year) =>
      "{name}: {amount} of direct costs a year. This is year {year + 1}, the costliest."
  }
}
