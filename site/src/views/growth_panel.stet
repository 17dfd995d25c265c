// How far the chosen line could grow, with a button that takes it there.
import widgets/toasts
import ../advice/advice { advise }
import ../document
import ../rules/budget { Budget }
import ../rules/lines { Line }
import ../rules/steps { Span }
import ../rules/units { Year }
import ../words { describe_quantity, explain, year_name }
import ./bars { share }
import ./field

const double_click_ms = 500.0

pub view GrowthPanel(budget: Budget, position: Size) {
  var wanted = Span.every_year

  // The project may have been shortened since a year was picked.
  live span = if @wanted is :only(year) and year >= budget.terms.year_count {
    Span.every_year
  } else {
    @wanted
  }

  live answer = advise(budget, position, @span)

  fn make_change() {
    document.fit_to_cap(@answer.proposed, @span) catch refusal {
      toasts.show(explain(refusal), kind: :error)
    }
  }

  line = budget.lines[position]

  <section class="growth" tabindex="-1" class.over={not @answer.has_room}>
    <h3>
      if @answer.has_room { "How far could it grow?" } else { "How much of it fits under the cap?" }
    </h3>
    <div class="segmented" role="group" aria-label="Years to change">
      <button class="small" aria-pressed={@span == :every_year} on.click={@wanted = :every_year}>
        "Every year"
      </button>
      for year in budget.terms.years() {
        <button class="small" aria-pressed={@span == :only(year)} on.click={@wanted = :only(year)}>
          {year_name(year)}
        </button>
      }
    </div>
    <p class="answer">{@answer.headline}</p>
    <p class="detail">{@answer.detail}</p>
    if @answer.proposed != line {
      <Comparison line={line} proposed={@answer.proposed} years={budget.terms.years()}/>
      // A press would first enter the figure, and so take advice that nobody has read.
      if field.is_typing {
        <small class="muted typing">"Press Enter to count the figure that you're typing."</small>
      } else {
        <ChangeButton key={line.name.key} on.press={make_change()}/>
      }
    }
  </section>
}

// One press can put new advice over this button, which the rest of a double click mustn't take.
view ChangeButton(on.press) {
  // When it was last clicked, unless something else has been pressed since.
  var last_click_ms: F64? = none

  fn press(click: PointerEvent) {
    is_by_key = click.click_count == 0
    if is_by_key { return on.press() }

    // The browser doesn't report a double click if the hand moves a little between the two.
    is_too_soon = @last_click_ms is some(last) and click.time_stamp - last < double_click_ms
    @last_click_ms = click.time_stamp
    if click.click_count == 1 and not is_too_soon { on.press() }
  }

  <button class="primary" on.click={press(event)} on.blur={@last_click_ms = none}>
    "Make this change"
  </button>
}

view Comparison(line: Line, proposed: Line, years: [Year]) {
  live scale =
    years.map(year => max(line.quantity_in(year), proposed.quantity_in(year))).max() else 0

  <ul class="year-bars">
    for year in years {
      (before, after) = (line.quantity_in(year), proposed.quantity_in(year))
      <li>
        <div class="muted">{year_name(year)}</div>
        <div class="bar" aria-hidden="true">
          <span style.width="{share(min(before, after), @scale)}%"></span>
          <span class="change" style.width="{share((after - before).abs(), @scale)}%"></span>
        </div>
        <div class="number">
          {describe_quantity(line, before)}
          if after != before { " → " <b>{describe_quantity(line, after)}</b> }
        </div>
      </li>
    }
  </ul>
}
