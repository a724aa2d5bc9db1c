// The game that's on the table, and what the player can do to it.
import storage
import extra/undo
import widgets/dialog
import ./game/cities { Building, City }
import ./game/game { Bowing, Game }
import ./game/opening { Loss }
import ./game/saves { SavedGame }
import ./game/shelf { Draft, Shelf }
import ./game/snapshots { Snapshot }
import ./game/tools { Tools, clamp_count }
import ./geometry { Point }
import ./hints
import ./plate/figure { Figure }
import ./plate/hopping { ticks_per_second }
import ./plate/rim { Notch }
import ./storing
import ./trials

// A clamp grips the rim once it's carried this close.
const gripping_range = 0.25

pub const undo_steps = 60

// Who or what is working the bow.
pub type Bower = key | pointer | architect

// `before` is the tools as they were when a clamp was picked up, and `without` lacks that clamp.
type Hand =
  | empty
  | bowing(before: Frozen<Snapshot>, bower: Bower)
  | carrying(at: Point, before: Tools, without: Tools)

live other_tabs = storage.watch(storing.storage_key, on.outside_change: hear_other_tab())

type History = undo.History<Frozen<Snapshot>>

// One spell at a city, from when it opens. Opening a city replaces all of this.
data Sitting {
  game: Game,
  tools: Tools,
  history: History,
  // The revision of the stored save that the game carries on from.
  played_from: u32,
  // What the player has to be told of the city's save, until the next one replaces it.
  loss: Loss?,
  // Whether the latest change to the game was made in another tab.
  has_caught_up: Bool,
}

// The bow stays where it is in `tools`, unless one of the city's clamps pushes it aside.
fn Sitting.new(
  shelf: Shelf,
  city: City,
  take tools: Tools,
  has_caught_up: Bool = false,
) -> Sitting {
  tools.place_clamps(opening.clamps_of(shelf, city))
  var history = History.new(max_steps: undo_steps)
  if opening.step_of(shelf, city) is some(step) { history.record(Frozen.of(step)) }
  Sitting {
    game: opening.game_of(shelf, city),
    tools,
    history,
    played_from: shelf.played_from(city),
    loss: opening.loss_of(shelf, city),
    has_caught_up,
  }
}

var sitting = Sitting(storing.shelf, storing.shelf.stored.city, Tools())
var hand = Hand.empty

// The buildings that the latest stroke or release raised.
pub var just_raised = List<Building>()

// Where the bow has been at each tick of this stroke.
var path = List<Notch>()

// The part of a tick that's left over from the last frame.
var ticks_owed = 0.0
var last_tick: Int? = none

pub live game = @sitting.game
pub live tools = @sitting.tools
pub live played_from = @sitting.played_from
pub live loss = @sitting.loss
pub live has_caught_up = @sitting.has_caught_up
pub live is_bowing = @hand is :bowing(_, _)
pub live is_carrying = @hand is :carrying(_, _, _)
pub live can_undo = @sitting.history.can_undo()
pub live is_finished = @game.is_finished()
pub live is_all_held = not @is_finished and @game.unheld().is_empty()
pub live spare = @game.spare()
pub live note = rim.note_at(@tools.bow)
pub live load = @game.load(@tools.clamps)
live setup = @game.setup(@tools)
live bowing = Bowing(@setup)
pub live figure = @bowing.figure
pub live still_lines = @figure.still_lines()
pub live tally = @game.tally()
pub live progress = @game.progress()

live finished_saves = City.all.filter(city => opening.is_finished(storing.shelf, city))

// A release during a stroke can finish the save before it finishes the game on the table.
pub fn has_finished(city: City) -> Bool {
  if city == @game.city { @is_finished } else { @finished_saves.has(city) }
}

// While the bow is up, no unheld building waits with enough sand.
tested claim @is_bowing or not @progress.any(plot => plot.is_ready())

// No proof can see a live value, so the figure that's drawn is checked throughout each page test.
tested claim @figure == figure_of(@game, @tools)

fn figure_of(played: Game, tools: Tools) -> Figure { played.figure(tools.bow, tools.clamps) }

pub fn accept_loss() {
  if @loss is not none { save() }
}

// A clamp that's being carried hasn't moved until it's put down.
fn clamps_at_rest() -> List<Notch> {
  if @hand is :carrying(_, before, _) { before.clamps } else { @tools.clamps }
}

fn snapshot() -> Frozen<Snapshot> {
  Frozen.of(Snapshot { game: @game, clamps: clamps_at_rest() })
}

// What Undo would bring back. A history only shows that by undoing it, so this undoes a copy.
fn next_step() -> Frozen<Snapshot>? {
  var history = copy @sitting.history, step = snapshot()
  if history.undo(edit step) { step } else { none }
}

fn pop_step() -> Frozen<Snapshot>? {
  var step = snapshot()
  if @sitting.history.undo(edit step) { step } else { none }
}

// Whether the game on the table goes on, or was dropped for another tab's newer save of its city.
pub type Outcome = goes_on | dropped

fn save() -> ignorable Outcome {
  // A stroke isn't saved until it ends, even if a clamp or a hold is changed during it.
  var at_rest = if @hand is :bowing(before, _) { copy before.game } else { copy @game }
  at_rest.set_holds(@game.held)
  step = next_step().map(next => next.value.written())
  saved = SavedGame { ..SavedGame(at_rest, clamps: clamps_at_rest()), step }
  if not storing.keep(Draft { saved, played_from: @played_from }) {
    catch_up()
    return :dropped
  }

  note_saved()
  :goes_on
}

fn note_saved() {
  @sitting.played_from = storing.shelf.played_from(@game.city)
  @sitting.loss = none
  @sitting.has_caught_up = false
}

fn has_clamps_at(notches: [Notch]) -> Bool { @tools.clamps.sorted() == notches.sorted() }

fn change_clamps(change: fn(edit Tools)) {
  if @is_carrying { return }
  earlier = copy @tools.clamps
  change(edit @sitting.tools)

  // Any save costs another tab its own steps, so there's none for clamps that are where they were.
  if not has_clamps_at(earlier) { save() }
}

fn hear_other_tab() {
  storing.reconcile()
  catch_up()
}

fn catch_up() {
  city = @game.city
  if storing.shelf.played_from(city) > @played_from { open(city, has_caught_up: true) }
}

pub fn visit(city: City) {
  if city == @game.city { return }
  interrupt()
  storing.choose(city)
  tidy_table()
  open(city)
}

// Start again's question was about the game that this replaces, so that's withdrawn.
fn open(city: City, has_caught_up: Bool = false) {
  @sitting = Sitting(storing.shelf, city, @tools, has_caught_up: has_caught_up)
  forget_last_game()
  start_again.stop()
}

// This is for Undo and Start again, which stay within the sitting, and so keep its history.
fn lay_out(snapshot: Snapshot) {
  @sitting.game = snapshot.game
  @sitting.tools.place_clamps(snapshot.clamps)
  forget_last_game()
}

// Whatever replaces the game, all that came of it goes too, even a stroke that's under way.
fn forget_last_game() {
  @hand = :empty
  @just_raised = []
  hints.forget()
}

// A change of city and Start again put the tools back, and end all trying. Undo and following
// another tab don't, since the player is still at the same work.
fn tidy_table() {
  @sitting.tools = Tools()
  trials.end_all()
}

pub fn move_bow(notch: Notch) {
  if not @is_carrying { @sitting.tools.move_bow(notch) }
}

pub fn step_bow(notches: Int) {
  if not @is_carrying { @sitting.tools.step_bow(notches) }
}

pub fn clamp_at_bow() {
  hints.forget()
  change_clamps(it => it.set_clamp(it.bow))
}

pub fn remove_clamps() {
  hints.forget()
  change_clamps(it => it.remove_clamps())
}

// At a handover, the player's own clamps are in no stroke's step of Undo, so they get their own.
pub fn place_clamps(notches: [Notch], is_handover: Bool) {
  if is_handover and not has_clamps_at(notches) { @sitting.history.record(snapshot()) }
  change_clamps(it => it.place_clamps(notches))
}

pub fn hold(building: Building) {
  @sitting.game.set_holds(@game.held + [building])
  save()

  // This comes last, so that the architect's stroke can't raise the building as it's cut short.
  hints.forget()
}

pub fn release_hold(building: Building) {
  hints.forget()
  before = snapshot()
  @sitting.game.set_holds(@game.held.filter(other => other != building))
  if not @is_bowing { raise_released(before) }
  save()
}

// If anything rises, that's a step of Undo, which goes back to `before`.
fn raise_released(take before: Frozen<Snapshot>) -> ignorable Bool {
  risen = @sitting.game.raise_ready()
  if risen.is_empty() { return false }
  @sitting.history.record(before)
  @just_raised = risen
  true
}

// With `for_ticks`, the bow lifts by itself after exactly that long.
pub fn lower_bow(bower: Bower, for_ticks: Size? = none) {
  if @hand is not :empty or @game.is_finished() { return }
  @hand = :bowing(snapshot(), bower)
  @path = []
  @ticks_owed = 0.0
  @last_tick = for_ticks.map(ticks => @game.ticks + ticks)
}

// Only whoever took up the bow can lift it, and only the pointer carries a clamp.
pub fn let_go_by(who: Bower) {
  match @hand {
    :empty => {}
    :bowing(_, bower) => if bower == who { let_go() }
    :carrying(_, _, _) => if who == :pointer { let_go() }
  }
}

// Lifts the bow, or puts down the clamp that's being carried.
pub fn let_go() -> ignorable Outcome {
  has_changed = match replace(edit @hand, :empty) {
    :empty => false
    :bowing(before, _) => lift_bow(before)
    :carrying(_, before, _) => not has_clamps_at(before.clamps)
  }

  if has_changed { save() } else { :goes_on }
}

// Returns whether there's anything to save.
fn lift_bow(before: Frozen<Snapshot>) -> Bool {
  // This was too quick to be a stroke, but a building may have been released during it.
  if before.game.ticks == @game.ticks { return raise_released(before) }
  @sitting.history.record(before)
  @just_raised = @sitting.game.settle()
  hints.stroke_ended(@path, not @just_raised.is_empty())
  true
}

// In the middle of a stroke, this takes back that stroke.
pub fn take_back() {
  // If the stroke was dropped for another tab's work, the next step is one the player hasn't seen.
  if interrupt() == :dropped { return }
  step = pop_step() else return
  if step.game.city != @game.city { panic("the step is of a city that isn't on the table") }
  lay_out(step.value)
  save()
}

pub action start_again() {
  skip if running

  interrupt()
  shown = copy @game
  is_agreed = shown.raised.is_empty()
    or await dialog.confirm(
      "Start {shown.city.title} again?",
      detail: "{shown.raised.size.with_noun("building", "buildings")} will come down.",
      accept: "Clear the plate",
      decline: "Keep it",
      is_destructive: true,
    )

  if is_agreed { clear_plate(shown) }
}

// `agreed` is the city as it stood when the player chose to clear it.
fn clear_plate(agreed: Game) {
  if agreed != @game { panic("the city has changed since the player was asked") }
  @sitting.history.record(snapshot())
  tidy_table()
  lay_out(Snapshot { game: Game(agreed.city), clamps: [] })
  save()
}

// A stroke that's cut short still counts, but a clamp goes back to where it came from.
pub fn interrupt() -> ignorable Outcome {
  if @hand is :carrying(_, before, _) { @sitting.tools = before }
  outcome = let_go()
  hints.stand_back()
  outcome
}

// `from` is the clamp's notch, or none for one that's lying on the table.
pub fn pick_up_clamp(at: Point, from: Notch?) {
  if @hand is not :empty { return }
  hints.forget()
  var without = copy @tools
  if from is some(notch) { without.remove_clamp(notch) }
  @hand = :carrying(at, @tools, without)
}

pub fn carry_clamp(to: Point) {
  :carrying(_, before, without) = @hand else return
  @sitting.tools = without
  if grips_rim(to) { @sitting.tools.set_clamp(rim.notch_toward(to)) }
  @hand = :carrying(to, before, without)
}

fn grips_rim(at: Point) -> Bool { (at.length() - 1.0).abs() < gripping_range }

pub live clamp_in_air: Point? = if @hand is :carrying(at, _, _) and not grips_rim(at) {
  at
} else {
  none
}

pub live clamps_on_table =
  clamp_count - @tools.clamps.size - (if @clamp_in_air is none { 0 } else { 1 })

// The sand moves in whole ticks, so it takes the same path at any frame rate.
pub fn pass_time(seconds: F64) {
  if not @is_bowing { return }
  @ticks_owed += seconds * F64(ticks_per_second)
  most = if @last_tick is some(last) { last - @game.ticks } else { ticks_per_second }
  ticks = @ticks_owed.round().to_int_clamped(0, most)
  @ticks_owed -= F64(ticks)
  @sitting.game.bow(@tools, @bowing, ticks)
  @path.grow_by(ticks, @tools.bow)
  if @last_tick == @game.ticks { let_go() }
}
