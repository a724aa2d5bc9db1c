// What the keyboard does.
import widgets/shortcuts { Command }
import ./focus
import ./hand
import ./hints
import ./plate/rim { notches_per_note }
import ./undoing
import ./viewpoint

pub type Action = step(notches: Int) | clamp | unclamp | undo | hint | turn_view

pub const commands: List<Command<Action>> = [
  Command { id: :step(1), label: "Move the bow counterclockwise", keys: "right" },
  Command { id: :step(-1), label: "Move the bow clockwise", keys: "left" },
  Command { id: :step(notches_per_note), label: "Go up a note", keys: "up" },
  Command { id: :step(-notches_per_note), label: "Go down a note", keys: "down" },
  Command { id: :clamp, label: "Set a clamp where the bow is", keys: "c" },
  Command { id: :unclamp, label: "Take the clamps off", keys: "x" },
  Command { id: :undo, label: "Undo a stroke", keys: "mod+z" },
  Command { id: :hint, label: "Ask for a hint", keys: "h" },
  Command { id: :turn_view, label: "Look from above", keys: "v" },
]

var listener = shortcuts.Listener()

// Space that went down for the bow mustn't press a button that's clicked while it's held.
var is_space_for_bow = false

pub fn press(event: KeyEvent) {
  focus.hear_key(event)
  is_on_reached_button = focus.is_on_reached_button()
  if event.key == " " and not event.repeat { @is_space_for_bow = not is_on_reached_button }
  if event.key == " " and (@is_space_for_bow or not is_on_reached_button) {
    event.prevent_default()
    if event.repeat { return }
    hints.stand_back()
    hand.lower_bow(:key)
  } else if @listener.press(event, commands) is some(action) {
    if event.repeat and action is not :step(_) { return }
    run(action)
    Window.focus("plate")
  }
}

pub fn let_go(event: KeyEvent) {
  if event.key != " " { return }
  if @is_space_for_bow { event.prevent_default() }
  @is_space_for_bow = false
  hand.let_go_by(:key)
}

// A key that's let go in another window is never reported.
task forget_space_on_leaving {
  loop {
    await Window.wait_for(["blur", "visibilitychange"])
    @is_space_for_bow = false
  }
}

fn run(action: Action) {
  match action {
    :step(notches) => {
      hints.stand_back()
      hand.step_bow(notches)
    }
    :clamp => hand.clamp_at_bow()
    :unclamp => hand.remove_clamps()
    :undo => undoing.take_back()
    :hint => hints.ask()
    :turn_view => viewpoint.turn_view()
  }
}
