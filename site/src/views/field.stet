// The field for anything that's typed outside a form. It reads its own text, since Stet's would
// refuse a figure without saying what it takes.
import browser
import runs { on_exit }
import unicode
import widgets/toasts
import ../field_kinds { FieldKind }
import ./presses { wait_for_click }

// Text that a field has, and the budget doesn't.
data Draft { text: Text, stage: Stage }

// Enter finishes the typing even if it enters nothing, as when the old text has been typed again.
type Stage = typing | finished | refused

// What can end some typing. A browser reports a `change` to text at Enter or as the field is left,
// if the text is new.
pub type Ending = change | enter_key | leaving

// Says why a figure that can be read would be refused, if it would.
pub type Objection<T> = fn(T) -> Text?

var fields_being_typed_in = 0
pub live is_typing = @fields_being_typed_in > 0

var decimal_mark = readers_decimal_mark()

// locale.decimal_mark goes by the page's language, which is always English.
fn readers_decimal_mark() -> Text {
  // A browser can report a language, such as "en-US@posix", that it then refuses.
  format = NumberFormat(navigator.language) catch _ { return "." }
  format.format_to_parts(0.5).first_where(part => part.type == "decimal")?.value else "."
}

// Why the figure that's being typed would be refused, if it would.
pub fn typing_problem() -> Text? {
  Window.find("input[data-problem]", "data-problem").first().map(found => found.0)
}

// Text that can't be read stays to be put right, until the field is left.
pub view Field<T: Owned + Copy>(
  label: Str,
  kind: FieldKind<T>,
  current: T,
  objection: Objection<T>? = none,
  entered_at: [Ending] = [:change],
  on.enter: T,
  ...input,
) {
  var draft: Draft? = none
  live problem = @draft.map(it => problem_with(it.text, label, kind, objection)) else none

  // Every ending comes through here, so the page keeps still under the press that caused it.
  fn end(ending: Ending, text: Text) {
    is_entry = entered_at.has(ending) and @draft is some(draft) and draft.stage != :refused
    await wait_for_click()
    if is_entry { enter(text) }
    if ending == :enter_key and @draft?.stage == :typing {
      @draft = Draft { text, stage: :finished }
    }

    if ending == :leaving { @draft = none }
  }

  fn enter(text: Text) {
    if read_typed(kind, text) is some(entered) {
      @draft = none
      on.enter(entered)
    } else {
      @draft = Draft { text, stage: :refused }
      toasts.show(ask_for(kind, label), kind: :error)
    }
  }

  <input
    aria-label={label}
    aria-invalid={@draft?.stage == :refused}
    inputmode={kind.keyboard}
    data-problem={@problem}
    value={@draft?.text else kind.show(current)}
    on.input={@draft = Draft { text: value, stage: :typing }}
    on.change={await end(:change, value)}
    on.keydown.enter={await end(:enter_key, value)}
    on.blur={await end(:leaving, value)}
    ...
  />
  if @draft?.stage == :typing { <CountAsTyping/> }
}

// The count follows the draft however the typing ends, even if another tab takes the field away.
view CountAsTyping() {
  task count {
    @fields_being_typed_in += 1
    on_exit(() => @fields_being_typed_in -= 1)
    await until false
  }
}

fn ask_for<T>(kind: FieldKind<T>, label: Str) -> Text { "{label}: Enter {kind.wanted}." }

fn problem_with<T: Owned + Copy>(
  text: Str,
  label: Str,
  kind: FieldKind<T>,
  objection: Objection<T>?,
) -> Text? {
  entered = read_typed(kind, text) else return ask_for(kind, label)
  object_to = try objection
  object_to(entered)
}

// A field in a form uses this too, and has its own way of showing a problem.
pub fn read_typed<T: Owned + Copy>(kind: FieldKind<T>, text: Str) -> T? {
  if kind.if_blank is not none and unicode.trim(text).is_empty() { return kind.if_blank }
  kind.read(text, @decimal_mark)
}
