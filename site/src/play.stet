// The city that's on the table, and the ways in which it can change. The modules hand, holds,
// undoing and start_again choose among those for the player, and then save.
import extra/undo
import ./game/cities { Building, City }
import ./game/game { Bowing, Game }
import ./game/opening { Loss }
import ./game/shelf { Shelf }
import ./game/snapshots { Snapshot }
import ./game/tools { Tools }
import ./hand
import ./hints
import ./plate/figure { Figure }
import ./plate/rim
import ./start_again
import ./storing
import ./trials

pub const undo_steps = 60

type History = undo.History<Frozen<Snapshot>>

// One spell at a city, from when it opens. Opening a city replaces all of this.
data Sitting {
  game: Game,
  tools: Tools,
  history: History,
  // The revision of the stored save that the game carries on from.
  played_from: u32,
  // What the player has to be told of the city's save, until the next one replaces it.
  loss: Loss?,
  // Whether the latest change to the game was made in another tab.
  has_caught_up: Bool,
}

// The bow stays where it is in `tools`, unless one of the city's clamps pushes it aside.
fn Sitting.new(
  shelf: Shelf,
  city: City,
  take tools: Tools,
  has_caught_up: Bool = false,
) -> Sitting {
  tools.place_clamps(opening.clamps_of(shelf, city))
  var history = History.new(max_steps: undo_steps)
  if opening.step_of(shelf, city) is some(step) { history.record(Frozen.of(step)) }
  Sitting {
    game: opening.game_of(shelf, city),
    tools,
    history,
    played_from: shelf.played_from(city),
    loss: opening.loss_of(shelf, city),
    has_caught_up,
  }
}

var sitting = Sitting(storing.shelf, storing.shelf.stored.city, Tools())

// The buildings that the latest stroke or release raised.
pub var just_raised = List<Building>()

pub live game = @sitting.game
pub live tools = @sitting.tools
pub live played_from = @sitting.played_from
pub live loss = @sitting.loss
pub live has_caught_up = @sitting.has_caught_up
pub live can_undo = @sitting.history.can_undo()
pub live is_finished = @game.is_finished()
pub live is_all_held = not @is_finished and @game.unheld().is_empty()
pub live spare = @game.spare()
pub live note = rim.note_at(@tools.bow)
pub live load = @game.load(@tools.clamps)
live setup = @game.setup(@tools)
live bowing = Bowing(@setup)
pub live figure = @bowing.figure
pub live still_lines = @figure.still_lines()
pub live tally = @game.tally()
pub live progress = @game.progress()

live finished_saves = City.all.filter(city => opening.is_finished(storing.shelf, city))

// A release during a stroke can finish the save before it finishes the game on the table.
pub fn has_finished(city: City) -> Bool {
  if city == @game.city { @is_finished } else { @finished_saves.has(city) }
}

// While the bow is up, no unheld building waits with enough sand.
tested claim hand.is_bowing or not @progress.any(plot => plot.is_ready())

// No proof can see a live value, so the figure that's drawn is checked throughout each page test.
tested claim @figure == figure_of(@game, @tools)

fn figure_of(played: Game, tools: Tools) -> Figure { played.figure(tools.bow, tools.clamps) }

pub fn visit(city: City) {
  if city == @game.city { return }
  hand.interrupt()
  storing.choose(city)
  tidy_table()
  open(city)
}

// Start again's question was about the game that this replaces, so that's withdrawn.
pub fn open(city: City, has_caught_up: Bool = false) {
  @sitting = Sitting(storing.shelf, city, @tools, has_caught_up: has_caught_up)
  forget_last_game()
  start_again.ask.stop()
}

// This is for Undo and Start again, which stay within the sitting, and so keep its history.
pub fn lay_out(snapshot: Snapshot) {
  @sitting.game = snapshot.game
  @sitting.tools.place_clamps(snapshot.clamps)
  forget_last_game()
}

// Whatever replaces the game, all that came of it goes too, even a stroke that's under way.
fn forget_last_game() {
  hand.drop()
  @just_raised = []
  hints.forget()
}

// A change of city and Start again put the tools back, and end all trying. Undo and following
// another tab don't, since the player is still at the same work.
pub fn tidy_table() {
  @sitting.tools = Tools()
  trials.end_all()
}

pub fn change_tools(change: fn(edit Tools)) { change(edit @sitting.tools) }

pub fn set_holds(buildings: [Building]) { @sitting.game.set_holds(buildings) }

pub fn bow(ticks: Size) { @sitting.game.bow(@tools, @bowing, ticks) }

// Ends a stroke, as a step of Undo that goes back to `before`.
pub fn settle(take before: Frozen<Snapshot>) {
  record_step(before)
  @just_raised = @sitting.game.settle()
}

// If anything rises, that's a step of Undo, which goes back to `before`.
pub fn raise_released(take before: Frozen<Snapshot>) -> ignorable Bool {
  risen = @sitting.game.raise_ready()
  if risen.is_empty() { return false }
  record_step(before)
  @just_raised = risen
  true
}

pub fn record_step(take before: Frozen<Snapshot>) { @sitting.history.record(before) }

pub fn pop_step() -> Frozen<Snapshot>? {
  var step = hand.snapshot()
  if @sitting.history.undo(edit step) { step } else { none }
}

// What Undo would bring back. A history only shows that by undoing it, so this undoes a copy.
pub fn next_step() -> Frozen<Snapshot>? {
  var history = copy @sitting.history, step = hand.snapshot()
  if history.undo(edit step) { step } else { none }
}

// The shelf has taken the game's own save, so there's no more to say of the one that it opened
// from.
pub fn note_saved() {
  @sitting.played_from = storing.shelf.played_from(@game.city)
  @sitting.loss = none
  @sitting.has_caught_up = false
}
