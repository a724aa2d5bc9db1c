// The architect's help: a few strokes marked on the rim, or the whole city played for you.
import worker
import ./game/architect { Advice }
import ./hand
import ./plate/rim { Notch }
import ./play
import ./saving

// The most for one press of Play for me. Undo goes further back, to the plate that was handed over.
pub const strokes_per_press = 30
claim strokes_per_press < play.undo_steps

// Why the architect has stopped short of finishing the city.
pub type Halt = stumped | resting | all_held

// The strokes that are still to be made.
pub var advice: Advice? = none
pub var halt: Halt? = none

var strokes_at_handover: Size = 0
live strokes_played = play.game.strokes - @strokes_at_handover

tested claim not play_on.running or @strokes_played <= strokes_per_press

pub action ask() {
  skip if running

  play_on.stop()
  await think()
}

pub action play_on() {
  skip if running

  ask.stop()
  hand.let_go()
  @strokes_at_handover = play.game.strokes

  // Strokes made by hand leave the sand a little off from what was rehearsed.
  @advice = none
  loop {
    if @advice is none { await think() }
    notch = @advice?.notches.first() else return
    hand.move_bow(notch)
    await sleep(700ms)
    hand.lower_bow(:architect, for_ticks: architect.stroke_ticks)
    await until not hand.is_bowing
    if @strokes_played == strokes_per_press and not play.is_finished {
      return halt_for(if play.is_all_held { :all_held } else { :resting })
    }

    await sleep(if play.just_raised.is_empty() { 200ms } else { 2s })
  }
}

fn halt_for(reason: Halt) { (@advice, @halt) = (none, reason) }

// Rehearsing can take a second, so it's done off the page's own thread where that's possible.
fn think() {
  hand.let_go()
  saving.accept_loss()
  if play.is_all_held { return halt_for(:all_held) }
  @halt = none
  (game, clamps) = (copy play.game, copy play.tools.clamps)
  answer = await worker.run(() => architect.advise(game, clamps))
  @advice = answer else architect.advise(game, clamps)
  is_handover = play_on.running and @strokes_played == 0
  if @advice is some(advice) {
    hand.place_clamps(advice.clamps, is_handover)
  } else {
    halt_for(:stumped)
  }
}

// Call this when the player takes a hand, since what's being worked out would be out of date.
pub fn stand_back() {
  if play_on.running { hand.let_go() }
  ask.stop()
  play_on.stop()
}

pub fn forget() {
  stand_back()
  @advice = none
  @halt = none
}

// The rest of the advice only applies if it was followed, and if no building has changed the plate.
pub fn stroke_ended(path: [Notch], has_raised: Bool) {
  @advice = if has_raised { none } else { @advice?.after(path) }
  @halt = none
}
