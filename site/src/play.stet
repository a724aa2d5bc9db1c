// The game that's on the table, and what the player can do to it.
import ./game/game { Game }
import ./plate/figure { Figure }
import ./plate/hopping { ticks_per_second }
import ./plate/rim { Notch, Note }

pub var game = Game(:aubade)
pub var bow: Notch = Note.halo.middle()
pub var is_bowing = false

// The part of a tick that's left over from the last frame.
var ticks_owed = 0.0

pub live load = @game.load([])
pub live figure = Figure(@bow, @load)
pub live tally = @game.tally()
pub live progress = @game.progress()

pub fn move_bow(notch: Notch) { @bow = notch }

pub fn lower_bow() {
  if @is_bowing or @game.is_finished() { return }
  @is_bowing = true
  @ticks_owed = 0.0
}

pub fn lift_bow() {
  if not @is_bowing { return }
  @is_bowing = false
  @game.settle()
}

// The sand moves in whole ticks, so it takes the same path at any frame rate.
pub fn pass_time(seconds: F64) {
  if not @is_bowing { return }
  @ticks_owed += seconds * F64(ticks_per_second)
  ticks = @ticks_owed.round().to_int_clamped(0, ticks_per_second)
  @ticks_owed -= F64(ticks)
  @game.shake(@figure, ticks)
}
