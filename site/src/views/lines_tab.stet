// The worksheet, beside the panel about its chosen line.
import icons { Icon }
import ../rules/budget { Budget }
import ./inspector { Inspector }
import ./line_dialog { LineDialog, Subject }
import ./worksheet { NamePress, Worksheet }

var chosen_id: Int? = none

fn open_line(press: NamePress) {
  @chosen_id = press.id

  // Tab would reach the panel by way of the later lines' fields, and so choose each of those.
  if press.is_by_key { Window.focus("inspector") }

  // In a narrow window the panel is below the table, where a change to it wouldn't be seen.
  if Window.matches_media("(max-width: 71.99rem)") { Window.scroll_into_view("inspector") }
}

pub view LinesTab(budget: Budget) {
  var editing: Subject? = none
  live chosen = budget.lines.find_where(line => line.id == @chosen_id)
    else budget.positions_by_category().first()

  <div
    class="lines"
    class.long={budget.terms.year_count > 3}
    class.with-panel={@chosen is not none}
  >
    <section class="panel">
      <header>
        <p class="muted">
          if @chosen is not none { "Choose a line to see how far it could grow." }
        </p>
        <button on.click={@editing = :new_person}>
          <Icon name={icons.user_plus}/>"Add person"
        </button>
        <button on.click={@editing = :new_expense(:equipment)}>
          <Icon name={icons.receipt}/>"Add expense"
        </button>
        <button on.click={@editing = :new_expense(:partner)}>
          <Icon name={icons.landmark}/>"Add partner"
        </button>
      </header>
      <Worksheet
        budget={budget}
        chosen={@chosen}
        on.choose={@chosen_id = value}
        on.open={open_line(value)}
      />
    </section>
    if @chosen is some(position) {
      <Inspector
        budget={budget}
        position={position}
        on.revise={@editing = :saved(budget.lines[position])}
        on.leave={Window.focus_match(".line-name [aria-current=true]", 0)}
      />
    }
    if @editing is some(subject) {
      <LineDialog
        subject={subject}
        terms={budget.terms}
        lines={budget.lines}
        on.saved={(@chosen_id, @editing) = (value, none)}
        on.close={@editing = none}
      />
    }
  </div>
}
