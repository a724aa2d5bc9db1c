// Keeping a building from rising, and releasing it.
import ./game/cities { Building }
import ./hand
import ./hints
import ./play
import ./saving

pub fn hold(building: Building) {
  play.set_holds(play.game.held + [building])
  saving.save()

  // This comes last, so that the architect's stroke can't raise the building as it's cut short.
  hints.forget()
}

pub fn release(building: Building) {
  hints.forget()
  before = hand.snapshot()
  play.set_holds(play.game.held.filter(other => other != building))
  if not hand.is_bowing { play.raise_released(before) }
  saving.save()
}
