// A press takes the focus from a field as it begins, but it's only a click if it ends on the same
// control. So the page has to keep still in between, and a field that's left waits to be entered.
import browser

// A tap's click comes a moment after the finger lifts.
const tap_delay = 500ms

var is_pressing = false

// Returns once any press is over, and before the handler of the control that was clicked runs.
pub fn wait_for_click() { await until not @is_pressing }

task watch_presses {
  document.on_pointerdown(press => begin(press), capture: true)
  document.on_click(_ => @is_pressing = false, capture: true)

  // Some presses end with no click, such as a drag, or one on a disabled button.
  document.on_pointerup(
    press => end_after(if press.pointer_type == "mouse" { 0s } else { tap_delay }),
    capture: true,
  )
  document.on_pointercancel(_ => @is_pressing = false, capture: true)
  document.on_keydown(_ => @is_pressing = false, capture: true)

  // The listeners last as long as this task.
  await until false
}

// A select opens at once, as the browser's own menu does, and the page may not hear the release.
fn begin(press: browser.PointerEvent) {
  end_after.stop()
  @is_pressing = press.button == 0 and press.target?.as<HTMLSelectElement>() is none
}

action end_after(delay: Duration) {
  restart if running

  await sleep(delay)
  @is_pressing = false
}
