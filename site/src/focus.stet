// Whether the player reached the focused button by keyboard. A click leaves the focus on a button
// too, and a dialog hands it back there, so what happens inside a dialog doesn't count.
import browser

// The button that was clicked or tapped, until the focus moves on.
var clicked: Element? = none

// A tap sends this too, but a swipe that only begins on a button doesn't.
pub fn hear_mouse_down(event: PointerEvent) {
  if target_of(event.handle)?.closest("button") is some(button) { @clicked = button }
}

pub fn hear_focus(handle: EventHandle) {
  if target_of(handle) is some(target) and not target.is_same_node(@clicked) { @clicked = none }
}

// Tab may leave the page, and come back to the same button with nothing focused in between.
pub fn hear_key(event: KeyEvent) {
  if event.key == "Tab" and not (event.alt or event.ctrl or event.meta) { @clicked = none }
}

pub fn is_on_reached_button() -> Bool {
  focused = document.active_element else return false
  focused.matches("button") and not focused.is_same_node(@clicked)
}

fn target_of(handle: EventHandle) -> Element? {
  target = try browser.event_of(handle)?.target?.as<Element>()
  if target.closest("dialog") is none { target } else { none }
}
