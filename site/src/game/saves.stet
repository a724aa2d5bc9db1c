// What's kept in the browser between visits.
import json { Json }
import ../geometry { point }
import ./cities { Building, City }
import ./game { Game }
import ./sand { Fate, Grain }

// `city` is the one that was last on the table.
pub data Saves { city: City = :aubade, games: List<SavedGame> = [] }
pub Saves is Json

// A place is kept in ten-thousandths of a radius, which is far finer than a pixel.
pub type Place = (i16, i16)
const steps_per_radius = 10000.0

pub data SavedGame {
  city: City,
  raised: List<Building>,
  loose: List<Place>,
  spilled: List<Place>,
  ticks: u32,
  strokes: u32,
}

pub SavedGame is Json

pub fn SavedGame.new(game: Game) -> SavedGame {
  SavedGame {
    city: game.city,
    raised: game.raised,
    loose: places_of(game, :loose),
    spilled: places_of(game, :spilled),
    ticks: u32.wrap(game.ticks),
    strokes: u32.wrap(game.strokes),
  }
}

fn places_of(game: Game, fate: Fate) -> List<Place> {
  grains = game.grains.filter(grain => grain.fate == fate)
  grains.map(grain => (in_steps(grain.at.x), in_steps(grain.at.y)))
}

fn in_steps(length: F64) -> i16 {
  i16((length * steps_per_radius).to_int_clamped(-20000, 20000))
}

fn grains_at(places: [Place], fate: Fate) -> List<Grain> {
  places.map(((x, y)) => Grain { at: point(F64(x), F64(y)) / steps_per_radius, fate })
}

pub fn Saves.keep(edit self, saved: SavedGame) {
  @games.retain(other => other.city != saved.city)
  @games.push(saved)
}

// A city starts afresh if it has no save, or if the sand in its save doesn't add up.
pub fn Saves.game_of(self, city: City) -> Game {
  saved = @games.first_where(game => game.city == city) else return Game(city)
  var grains = grains_at(saved.loose, :loose) + grains_at(saved.spilled, :spilled)
  for site in city.sites() {
    if not saved.raised.has(site.building) { continue }
    grains.grow_by(site.building.grains, Grain {
      at: site.footprint.center,
      fate: :built(site.building),
    })
  }

  Game.restored(city, grains, saved.raised, saved.ticks, saved.strokes) else Game(city)
}

pub fn Saves.is_finished(self, city: City) -> Bool {
  // Restoring a game is slow, so that's only done for a save that says it's finished.
  saved = @games.first_where(game => game.city == city) else return false
  city.sites().all(site => saved.raised.has(site.building)) and @game_of(city).is_finished()
}
