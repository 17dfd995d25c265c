// A field outside a form is entered when it's left, or at Enter. Until then, the budget doesn't
// have what's in it.
import ./presses { wait_for_click }

pub var is_typing = false

fn stop_typing() {
  await wait_for_click()
  @is_typing = false
}

// Goes round such fields. If one is removed as it's being typed in, this gets the focus.
pub view WatchTyping(children: view()) {
  <div
    on.input={@is_typing = true}
    on.change={await stop_typing()}
    on.keydown.enter={@is_typing = false}
    on.focusin={await stop_typing()}
    on.focusout={await stop_typing()}
    tabindex="-1"
  >
    children()
  </div>
}
