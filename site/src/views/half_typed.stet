// A field outside a form is entered when it's left, or at Enter. Until then, the budget doesn't
// have what's in it.

pub var is_typing = false

// Goes round such fields. If one is removed as it's being typed in, this gets the focus.
pub view WatchTyping(children: view()) {
  <div
    on.input={@is_typing = true}
    on.change={@is_typing = false}
    on.keydown.enter={@is_typing = false}
    on.focusin={@is_typing = false}
    on.focusout={@is_typing = false}
    tabindex="-1"
  >
    children()
  </div>
}
