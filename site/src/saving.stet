// Saves the city that's on the table, or else follows another tab that has saved it first.
import storage
import ./game/saves { SavedGame }
import ./game/shelf { Draft }
import ./hand
import ./play
import ./storing

// Whether the game on the table goes on, or was dropped for another tab's newer save of its city.
pub type Outcome = goes_on | dropped

live other_tabs = storage.watch(storing.storage_key, on.outside_change: hear_other_tab())

pub fn save() -> ignorable Outcome {
  // A stroke isn't saved until it ends, but a hold or a clamp that's changed during it is.
  var game = hand.game_at_rest()
  game.set_holds(play.game.held)
  step = play.next_step().map(next => next.value.written())
  saved = SavedGame { ..SavedGame(game, clamps: hand.clamps_at_rest()), step }
  if not storing.keep(Draft { saved, played_from: play.played_from }) {
    catch_up()
    return :dropped
  }

  play.note_saved()
  :goes_on
}

// The player has gone on from the report of a lost save, so this replaces that save.
pub fn accept_loss() {
  if play.loss is not none { save() }
}

fn hear_other_tab() {
  storing.reconcile()
  catch_up()
}

fn catch_up() {
  city = play.game.city
  if storing.shelf.played_from(city) > play.played_from { play.open(city, has_caught_up: true) }
}
