// A field for a figure outside a form. It reads its own text, since Stet's would refuse a figure
// without saying what it takes.
import browser
import unicode
import widgets/toasts
import ../field_kinds { FieldKind }
import ./presses { wait_for_click }

var decimal_mark = readers_decimal_mark()

// locale.decimal_mark goes by the page's language, which is always English.
fn readers_decimal_mark() -> Text {
  // A browser can report a language, such as "en-US@posix", that it then refuses.
  format = NumberFormat(navigator.language) catch _ { return "." }
  format.format_to_parts(0.5).first_where(part => part.type == "decimal")?.value else "."
}

// Why the figure that's being typed would be refused, if it would.
pub fn typing_problem() -> Text? {
  Window.find("input[data-problem]", "data-problem").first().map(found => found.0)
}

// Says why a figure that can be read would be refused, if it would.
pub type Objection<T> = fn(T) -> Text?

// Text that can't be read stays to be put right, until the field is left. A date's field
// `reports_each_key` as a change, so once a key has been pressed there, it waits for Enter or for
// the field to be left.
pub view FigureField<T: Owned + Copy>(
  label: Str,
  kind: FieldKind<T>,
  current: T,
  reports_each_key: Bool = false,
  objection: Objection<T>? = none,
  on.enter: T,
  ...input,
) {
  var typed: Text? = none
  var is_refused = false
  var is_holding_back = false
  live problem = "{label}: Enter {kind.wanted}."
  live pending_problem = match @typed {
    some(text) if read_typed(kind, text) is some(entered) => if objection is some(object_to) {
      object_to(entered)
    } else {
      none
    }
    some(_) => some(@problem)
    none => none
  }

  fn enter(text: Text) {
    await wait_for_click()
    if read_typed(kind, text) is some(entered) {
      @typed = none
      on.enter(entered)
    } else {
      @is_refused = true
      toasts.show(@problem, kind: :error)
    }
  }

  fn enter_what_was_held() {
    if @is_holding_back and not @is_refused and @typed is some(text) { await enter(text) }
  }

  fn leave() {
    await wait_for_click()
    await enter_what_was_held()
    (@typed, @is_refused, @is_holding_back) = (none, false, false)
  }

  <input
    aria-label={label}
    aria-invalid={@is_refused}
    inputmode={kind.keyboard}
    data-problem={@pending_problem}
    value={@typed else kind.show(current)}
    on.input={(@typed, @is_refused) = (value, false)}
    on.keydown={@is_holding_back = reports_each_key}
    on.keydown.enter={await enter_what_was_held()}
    on.change={if @is_holding_back { event.stop_propagation() } else { await enter(value) }}
    on.blur={await leave()}
    ...
  />
}

// A field in a form uses this too, and has its own way of showing a problem.
pub fn read_typed<T: Owned + Copy>(kind: FieldKind<T>, text: Str) -> T? {
  if unicode.trim(text).is_empty() { kind.if_blank } else { kind.read(text, @decimal_mark) }
}
