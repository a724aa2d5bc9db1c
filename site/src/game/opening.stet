// What a city opens with, from the latest save of it that this tab knows.
import json { RawJson }
import ../plate/rim { Notch }
import ./cities { Building, City, Site }
import ./game { Game }
import ./lenient { clamps_numbered }
import ./places { point_at }
import ./saves { SavedGame }
import ./shelf { Shelf }
import ./snapshots { Snapshot }
import ./tools { Tools }

part claims/opening

// A city starts afresh if it has no save that can be used.
pub fn game_of(shelf: Shelf, city: City) -> Game {
  claim result.city == city

  var game = shelf.save_of(city)?.game() else return Game(city)

  // A save has the sand from before a stroke that's under way, but any release made during it.
  game.raise_ready()
  game
}

// Why a city starts afresh, though it may have been played: its own save, or the whole stored text.
pub type Loss = unusable | unreadable

pub fn loss_of(shelf: Shelf, city: City) -> Loss? {
  if shelf.has_lost_its_text() { return :unreadable }
  saved = try shelf.save_of(city)
  if saved.game() is none { :unusable } else { none }
}

// There are none if the city starts afresh, or if they couldn't all be set.
pub fn clamps_of(shelf: Shelf, city: City) -> List<Notch> {
  claim tools.can_be_set(result)

  saved = shelf.save_of(city) else return []
  if saved.game() is none { [] } else { clamps_numbered(saved.clamps) }
}

// There's none if the city starts afresh, or if its step can't be used.
pub fn step_of(shelf: Shelf, city: City) -> Snapshot? {
  claim if result is some(step) {
    step.game.city == city and step.game.is_settled() and tools.can_be_set(step.clamps)
  }

  claim if shelf.save_of(city)?.game() is none { result is none }

  saved = try shelf.save_of(city)
  step = try saved.step
  if saved.game() is none { none } else { snapshots.read(step, city) }
}

pub fn is_finished(shelf: Shelf, city: City) -> Bool {
  // Restoring a game is slow, so that's only done for a save that looks finished.
  saved = shelf.save_of(city) else return false
  city.sites().all(site => may_stand(saved, site)) and game_of(shelf, city).is_finished()
}

fn may_stand(saved: SavedGame, site: Site) -> Bool {
  saved.raised.has(site.building)
    or saved.loose.count(place => site.footprint.contains(point_at(place))) >= site.building.grains
}
