// The buttons that move the chosen line by a year.
import icons { Icon }
import widgets/toasts
import ../document
import ../rules/budget { Refusal }
import ../rules/lines { Line }
import ../rules/moving { Direction, Dropped }
import ../words { describe_quantity, explain, months }

fn move(line: Line, direction: Direction) {
  outcome = document.move(line, direction) catch refusal {
    toasts.show(explain_move(line, refusal), kind: :error)
    return
  }

  // Later toasts never replace a warning, so each of several quick moves is still told.
  if outcome is some(dropped) {
    toasts.show(describe_drop(dropped, direction), kind: :warning, duration: 10s)
  }
}

fn describe_drop(dropped: Dropped, direction: Direction) -> Text {
  amount = describe_quantity(dropped.line, dropped.quantity())
  verb = if amount.ends_with("months") { "were" } else { "was" }
  "{dropped.line.name} moved a year {direction.name}, and year {dropped.year + 1}'s {amount} {verb} dropped."
}

fn explain_move(line: Line, refusal: Refusal) -> Text {
  :not_available(year, available) = refusal else return explain(refusal)
  "{line.name} wasn't moved, since that needs more than the {months(available)} available in year {year + 1}. Press Edit to change that."
}

pub view MoveButtons(line: Line) {
  <div class="moves">
    <button class="small" on.click={move(line, :earlier)}>
      <Icon name={icons.arrow_left}/>"A year earlier"
    </button>
    <button class="small" on.click={move(line, :later)}>
      "A year later"<Icon name={icons.arrow_right}/>
    </button>
  </div>
}
