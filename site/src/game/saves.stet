// The format of what's kept in the browser between visits.
import json { Json, RawJson }
import ../plate/rim { Notch }
import ./cities { Building, City }
import ./game { Game }
import ./lenient { buildings_named, names_of, numbers_of }
import ./places { Place, grains_at, places_of }
import ./sand { Grain }

part claims/saves

pub data Saves {
  // The one that was last on the table.
  city: City = :aubade,
  games: List<SavedGame> = [],
  // Whether a change of city has saved these over text that couldn't be read. It's how a Shelf's
  // `is_unreadable` outlasts that text, and only a Shelf reads or sets it.
  was_unreadable: Bool = false,
}

pub Saves is Json

pub data SavedGame {
  city: City,
  raised: List<Building>,
  loose: List<Place>,
  spilled: List<Place>,
  ticks: u32,
  strokes: u32,
  // How many times the city has been saved. Unlike the strokes, it goes up on Undo too. It's 0
  // until `revisions.keep` takes this save.
  revision: u32 = 0,
  clamps: List<Int> = [],
  held: List<Text> = [],
  // The step that Undo would take back next. It's left unread here, so it can't spoil the rest.
  step: RawJson? = none,
}

pub SavedGame is Json

pub fn SavedGame.new(game: Game, clamps: [Notch] = []) -> SavedGame {
  SavedGame {
    city: game.city,
    raised: game.raised,
    loose: places_of(game, :loose),
    spilled: places_of(game, :spilled),
    ticks: u32.wrap(game.ticks),
    strokes: u32.wrap(game.strokes),
    clamps: numbers_of(clamps),
    held: names_of(game.held),
  }
}

pub fn Saves.save_of(self, city: City) -> read SavedGame? {
  @games.first_where(game => game.city == city)
}

// Returns none unless the save accounts for every grain.
pub fn SavedGame.game(self) -> Game? {
  var grains = grains_at(@loose, :loose) + grains_at(@spilled, :spilled)
  for site in @city.sites() {
    if not @raised.has(site.building) { continue }
    grains.grow_by(site.building.grains, Grain {
      at: site.footprint.center,
      fate: :built(site.building),
    })
  }

  Game.restored(@city, grains, @raised, @ticks, @strokes, held: buildings_named(@held))
}
