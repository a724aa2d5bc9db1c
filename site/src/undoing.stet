// What a press of Undo does.
import ./hand
import ./play
import ./saving

// In the middle of a stroke, this takes back that stroke.
pub fn take_back() {
  // If the stroke was dropped for another tab's work, the next step is one the player hasn't seen.
  if hand.interrupt() == :dropped { return }
  step = play.pop_step() else return
  if step.game.city != play.game.city { panic("the step is of a city that isn't on the table") }
  play.lay_out(step.value)
  saving.save()
}
