// The worksheet, beside the panel about its chosen line.
import ../rules/budget { Budget }
import ./inspector { Inspector }
import ./worksheet { Worksheet }

var chosen_id: Int? = none

// In a narrow window the panel is below the table, where a change to it wouldn't be seen.
fn open_line(id: Int) {
  @chosen_id = id
  if Window.matches_media("(max-width: 66rem)") { Window.scroll_into_view("inspector") }
}

pub view LinesTab(budget: Budget) {
  live chosen = budget.lines.find_where(line => line.id == @chosen_id)
    else budget.positions_by_category().first()

  <div class="lines" class.with-panel={@chosen is not none}>
    <section class="panel">
      <Worksheet
        budget={budget}
        chosen={@chosen}
        on.choose={@chosen_id = value}
        on.open={open_line(value)}
      />
    </section>
    if @chosen is some(position) { <Inspector budget={budget} position={position}/> }
  </div>
}
