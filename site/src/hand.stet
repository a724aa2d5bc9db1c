// The hand on the bow and the clamps, whether it's the player's or the architect's.
import ./game/game { Game }
import ./game/snapshots { Snapshot }
import ./game/tools { Tools, clamp_count }
import ./geometry { Point }
import ./hints
import ./plate/hopping { ticks_per_second }
import ./plate/rim { Notch }
import ./play
import ./saving { Outcome }

// A clamp grips the rim once it's carried this close.
const gripping_range = 0.25

// Who or what is working the bow.
pub type Bower = key | pointer | architect

// `before` is the tools as they were when a clamp was picked up, and `without` lacks that clamp.
type Hand =
  | empty
  | bowing(before: Frozen<Snapshot>, bower: Bower)
  | carrying(at: Point, before: Tools, without: Tools)

var hand = Hand.empty

// Where the bow has been at each tick of this stroke.
var path = List<Notch>()

// The part of a tick that's left over from the last frame.
var ticks_owed = 0.0
var last_tick: Int? = none

pub live is_bowing = @hand is :bowing(_, _)
pub live is_carrying = @hand is :carrying(_, _, _)

pub live clamp_in_air: Point? = if @hand is :carrying(at, _, _) and not grips_rim(at) {
  at
} else {
  none
}

pub live clamps_on_table =
  clamp_count - play.tools.clamps.size - (if @clamp_in_air is none { 0 } else { 1 })

// A stroke that's under way hasn't moved the sand until it ends.
pub fn game_at_rest() -> Game {
  if @hand is :bowing(before, _) { before.game } else { play.game }
}

// A clamp that's being carried hasn't moved until it's put down.
pub fn clamps_at_rest() -> List<Notch> {
  if @hand is :carrying(_, before, _) { before.clamps } else { play.tools.clamps }
}

// What a step of Undo would go back to, if it began now.
pub fn snapshot() -> Frozen<Snapshot> {
  Frozen.of(Snapshot { game: play.game, clamps: clamps_at_rest() })
}

pub fn move_bow(notch: Notch) {
  if not @is_carrying { play.change_tools(it => it.move_bow(notch)) }
}

pub fn step_bow(notches: Int) {
  if not @is_carrying { play.change_tools(it => it.step_bow(notches)) }
}

// With `for_ticks`, the bow lifts by itself after exactly that long.
pub fn lower_bow(bower: Bower, for_ticks: Size? = none) {
  if @hand is not :empty or play.is_finished { return }
  @hand = :bowing(snapshot(), bower)
  @path = []
  @ticks_owed = 0.0
  @last_tick = for_ticks.map(ticks => play.game.ticks + ticks)
}

// The sand moves in whole ticks, so it takes the same path at any frame rate.
pub fn pass_time(seconds: F64) {
  if not @is_bowing { return }
  @ticks_owed += seconds * F64(ticks_per_second)
  most = if @last_tick is some(last) { last - play.game.ticks } else { ticks_per_second }
  ticks = @ticks_owed.round().to_int_clamped(0, most)
  @ticks_owed -= F64(ticks)
  play.bow(ticks)
  @path.grow_by(ticks, play.tools.bow)
  if @last_tick == play.game.ticks { let_go() }
}

// Returns whether there's anything to save.
fn lift_bow(before: Frozen<Snapshot>) -> Bool {
  // This was too quick to be a stroke, but a building may have been released during it.
  if before.game.ticks == play.game.ticks { return play.raise_released(before) }
  play.settle(before)
  hints.stroke_ended(@path, not play.just_raised.is_empty())
  true
}

pub fn clamp_at_bow() {
  hints.forget()
  change_clamps(it => it.set_clamp(it.bow))
}

pub fn remove_clamps() {
  hints.forget()
  change_clamps(it => it.remove_clamps())
}

// At a handover, the player's own clamps are in no stroke's step of Undo, so they get their own.
pub fn place_clamps(notches: [Notch], is_handover: Bool) {
  if is_handover and not has_clamps_at(notches) { play.record_step(snapshot()) }
  change_clamps(it => it.place_clamps(notches))
}

fn change_clamps(change: fn(edit Tools)) {
  if @is_carrying { return }
  earlier = copy play.tools.clamps
  play.change_tools(change)

  // Any save costs another tab its own steps, so there's none for clamps that are where they were.
  if not has_clamps_at(earlier) { saving.save() }
}

fn has_clamps_at(notches: [Notch]) -> Bool { play.tools.clamps.sorted() == notches.sorted() }

// `from` is the clamp's notch, or none for one that's lying on the table.
pub fn pick_up_clamp(at: Point, from: Notch?) {
  if @hand is not :empty { return }
  hints.forget()
  var without = copy play.tools
  if from is some(notch) { without.remove_clamp(notch) }
  @hand = :carrying(at, play.tools, without)
}

pub fn carry_clamp(to: Point) {
  :carrying(_, before, without) = @hand else return
  play.change_tools(it => {
    it = copy without
    if grips_rim(to) { it.set_clamp(rim.notch_toward(to)) }
  })

  @hand = :carrying(to, before, without)
}

fn grips_rim(at: Point) -> Bool { (at.length() - 1.0).abs() < gripping_range }

// Lifts the bow, or puts down the clamp that's being carried.
pub fn let_go() -> ignorable Outcome {
  has_changed = match replace(edit @hand, :empty) {
    :empty => false
    :bowing(before, _) => lift_bow(before)
    :carrying(_, before, _) => not has_clamps_at(before.clamps)
  }

  if has_changed { saving.save() } else { :goes_on }
}

// Only whoever took up the bow can lift it, and only the pointer carries a clamp.
pub fn let_go_by(who: Bower) {
  match @hand {
    :empty => {}
    :bowing(_, bower) => if bower == who { let_go() }
    :carrying(_, _, _) => if who == :pointer { let_go() }
  }
}

// A stroke that's cut short still counts, but a clamp goes back to where it came from.
pub fn interrupt() -> ignorable Outcome {
  if @hand is :carrying(_, before, _) { play.change_tools(it => it = copy before) }
  outcome = let_go()
  hints.stand_back()
  outcome
}

// For when the game is replaced, so that a stroke or a drag comes to nothing.
pub fn drop() { @hand = :empty }
