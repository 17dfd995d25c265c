// A field for a figure outside a form. It reads its own text, since Stet's would refuse a figure
// without saying what it takes.
import browser
import unicode
import widgets/toasts
import ../figures { Figure }
import ./presses { wait_for_click }

var decimal_mark = readers_decimal_mark()

// locale.decimal_mark goes by the page's language, which is always English.
fn readers_decimal_mark() -> Text {
  // A browser can report a language, such as "en-US@posix", that it then refuses.
  format = NumberFormat(navigator.language) catch _ { return "." }
  format.format_to_parts(0.5).first_where(part => part.type == "decimal")?.value else "."
}

// Why the figure that's being typed would be refused, if it would.
pub fn typing_problem() -> Text? {
  Window.find("input[data-problem]", "data-problem").first().map(found => found.0)
}

// Text that can't be read stays to be put right, until the field is left. `objection` says why
// `on.enter` would refuse a figure that can be read. A date's field `reports_each_key` as a change,
// so once a key has been pressed there, it waits for Enter or for the field to be left.
pub view FigureField<T: Owned + Copy>(
  label: Str,
  figure: Figure<T>,
  shown: Text,
  if_blank: T? = none,
  reports_each_key: Bool = false,
  objection: fn(T) -> Text?,
  on.enter: T,
  ...input,
) {
  var typed: Text? = none
  var is_refused = false
  var is_holding_back = false
  live problem = "{label}: Enter {figure.wanted}."
  live pending_problem = match @typed {
    some(text) if read(figure, text, if_blank) is some(entered) => objection(entered)
    some(_) => some(@problem)
    none => none
  }

  fn enter(text: Text) {
    await wait_for_click()
    if read(figure, text, if_blank) is some(entered) {
      @typed = none
      on.enter(entered)
    } else {
      @is_refused = true
      toasts.show(@problem, kind: :error)
    }
  }

  fn enter_what_was_held() {
    if @is_holding_back and not @is_refused and @typed is some(text) { await enter(text) }
  }

  fn leave() {
    await wait_for_click()
    await enter_what_was_held()
    (@typed, @is_refused, @is_holding_back) = (none, false, false)
  }

  <input
    aria-label={label}
    aria-invalid={@is_refused}
    inputmode={figure.keyboard}
    data-problem={@pending_problem}
    value={@typed else shown}
    on.input={(@typed, @is_refused) = (value, false)}
    on.keydown={@is_holding_back = reports_each_key}
    on.keydown.enter={await enter_what_was_held()}
    on.change={if @is_holding_back { event.stop_propagation() } else { await enter(value) }}
    on.blur={await leave()}
    ...
  />
}

// For a field in a form, which has its own way of showing a problem.
pub fn read_typed<T: Owned + Copy>(figure: Figure<T>, text: Str) -> T? { read(figure, text, none) }

fn read<T: Owned + Copy>(figure: Figure<T>, text: Str, if_blank: T?) -> T? {
  if unicode.trim(text).is_empty() { if_blank } else { figure.read(text, @decimal_mark) }
}
