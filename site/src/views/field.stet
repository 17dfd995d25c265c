// The field for anything that's typed outside a form. It reads its own text, since Stet's would
// refuse a figure without saying what it takes.
import browser
import runs { on_exit }
import unicode
import widgets/toasts
import ../field_kinds { FieldKind }
import ./presses { wait_for_click }

// Text that a field has, and the budget doesn't.
data Draft { text: Text, is_refused: Bool = false }

// What can end some typing. A browser reports a `change` to text at Enter or as the field is left,
// if the text is new. Its own undo can type in a field first, and only then report `arriving`
// there.
pub type Ending = change | enter_key | leaving | arriving

// Says why a figure that can be read would be refused, if it would.
pub type Objection<T> = fn(T) -> Text?

// An ending in any field stops the typing, even if a draft is left. One may be refused, or be the
// old text typed again, or have been put in another field by the browser's own undo.
pub var is_typing = false

var decimal_mark = readers_decimal_mark()

// locale.decimal_mark goes by the page's language, which is always English.
fn readers_decimal_mark() -> Text {
  // A browser can report a language, such as "en-US@posix", that it then refuses.
  format = NumberFormat(navigator.language) catch _ { return "." }
  format.format_to_parts(0.5).first_where(part => part.type == "decimal")?.value else "."
}

// Why the figure that's being typed would be refused, if it would.
pub fn typing_problem() -> Text? {
  Window.find("input[data-problem]", "data-problem").first().map(found => found.0)
}

// Text that can't be read stays to be put right, until the field is left.
pub view Field<T: Owned + Copy>(
  label: Str,
  kind: FieldKind<T>,
  current: T,
  objection: Objection<T>? = none,
  entered_at: [Ending] = [:change],
  on.enter: T,
  ...input,
) {
  var draft: Draft? = none
  live problem = @draft.map(it => problem_with(it.text, label, kind, objection)) else none

  // Every ending comes through here, so the page keeps still under the press that caused it.
  fn end(ending: Ending, text: Text) {
    is_due = entered_at.has(ending)
    has_text_to_enter = @draft is some(draft) and not draft.is_refused
    if ending == :change and not is_due { return }

    await wait_for_click()
    @is_typing = false
    if is_due and has_text_to_enter { enter(text) }
    if ending == :leaving { @draft = none }
  }

  fn enter(text: Text) {
    if read_typed(kind, text) is some(entered) {
      @draft = none
      on.enter(entered)
    } else {
      @draft = Draft { text, is_refused: true }
      toasts.show(ask_for(kind, label), kind: :error)
    }
  }

  <input
    aria-label={label}
    aria-invalid={@draft?.is_refused == true}
    inputmode={kind.keyboard}
    data-problem={@problem}
    value={@draft?.text else kind.show(current)}
    on.input={(@draft, @is_typing) = (Draft { text: value }, true)}
    on.change={await end(:change, value)}
    on.keydown.enter={await end(:enter_key, value)}
    on.focusin={await end(:arriving, value)}
    on.blur={await end(:leaving, value)}
    ...
  />
  if @draft is not none { <StopTypingIfRemoved/> }
}

// Another tab can take a field away as it's being typed in, and then the field hears no ending.
view StopTypingIfRemoved() {
  task watch {
    on_exit(() => @is_typing = false)
    await until false
  }
}

fn ask_for<T>(kind: FieldKind<T>, label: Str) -> Text { "{label}: Enter {kind.wanted}." }

fn problem_with<T: Owned + Copy>(
  text: Str,
  label: Str,
  kind: FieldKind<T>,
  objection: Objection<T>?,
) -> Text? {
  entered = read_typed(kind, text) else return ask_for(kind, label)
  object_to = try objection
  object_to(entered)
}

// A field in a form uses this too, and has its own way of showing a problem.
pub fn read_typed<T: Owned + Copy>(kind: FieldKind<T>, text: Str) -> T? {
  if kind.if_blank is not none and unicode.trim(text).is_empty() { return kind.if_blank }
  kind.read(text, @decimal_mark)
}
