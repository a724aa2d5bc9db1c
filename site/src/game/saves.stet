// What's kept in the browser between visits.
import json { Json, RawJson }
import ../plate/rim { Notch }
import ./cities { Building, City, Site }
import ./game { Game }
import ./lenient { buildings_named, clamps_numbered, names_of, numbers_of }
import ./places { Place, grains_at, places_of, point_at }
import ./sand { Grain }
import ./snapshots { Snapshot }
import ./tools { Tools }

pub data Saves {
  // The one that was last on the table.
  city: City = :aubade,
  games: List<SavedGame> = [],
  // Whether a change of city has saved these over text that couldn't be read.
  was_unreadable: Bool = false,
}

pub Saves is Json

pub data SavedGame {
  city: City,
  raised: List<Building>,
  loose: List<Place>,
  spilled: List<Place>,
  ticks: u32,
  strokes: u32,
  // How many times the city has been saved. Unlike the strokes, it goes up on Undo too.
  revision: u32 = 0,
  clamps: List<Int> = [],
  held: List<Text> = [],
  // The step that Undo would take back next. It's left unread here, so it can't spoil the rest.
  step: RawJson? = none,
}

pub SavedGame is Json

pub fn SavedGame.new(game: Game, clamps: [Notch] = []) -> SavedGame {
  SavedGame {
    city: game.city,
    raised: game.raised,
    loose: places_of(game, :loose),
    spilled: places_of(game, :spilled),
    ticks: u32.wrap(game.ticks),
    strokes: u32.wrap(game.strokes),
    clamps: numbers_of(clamps),
    held: names_of(game.held),
  }
}

pub fn Saves.save_of(self, city: City) -> read SavedGame? {
  @games.first_where(game => game.city == city)
}

pub fn Saves.revision_of(self, city: City) -> u32 { @save_of(city)?.revision else 0 }

// `played_from` is the revision of the save that this game carries on from.
pub fn Saves.keep(edit self, saved: SavedGame, played_from: u32) -> ignorable Bool {
  // A save is never replaced by a game that was played without it. No other game is refused.
  claim result == ((old self).revision_of(saved.city) <= played_from)
  claim if result {
    @save_of(saved.city) == SavedGame { ..saved, revision: played_from.saturating_add(1) }
  } else {
    identical(self, old self)
  }

  // No other city loses its own.
  claim every city: City {
    city == saved.city or @save_of(city) == (old self).save_of(city)
  }

  if @revision_of(saved.city) > played_from { return false }
  @games.retain(other => other.city != saved.city)
  @games.push(SavedGame { ..saved, revision: played_from.saturating_add(1) })
  true
}

// Returns none unless the save accounts for every grain.
fn SavedGame.game(self) -> Game? {
  var grains = grains_at(@loose, :loose) + grains_at(@spilled, :spilled)
  for site in @city.sites() {
    if not @raised.has(site.building) { continue }
    grains.grow_by(site.building.grains, Grain {
      at: site.footprint.center,
      fate: :built(site.building),
    })
  }

  Game.restored(@city, grains, @raised, @ticks, @strokes, held: buildings_named(@held))
}

// A city starts afresh if it has no save that can be used.
pub fn Saves.game_of(self, city: City) -> Game {
  claim result.city == city

  var game = @save_of(city)?.game() else return Game(city)

  // A save has the sand from before a stroke that's under way, but any release made during it.
  game.raise_ready()
  game
}

// Why a city starts afresh, though it may have been played: its own save, or the whole stored text.
pub type Loss = unusable | unreadable

pub fn Saves.loss_of(self, city: City) -> Loss? {
  if @was_unreadable and @games.is_empty() { return :unreadable }
  saved = try @save_of(city)
  if saved.game() is none { :unusable } else { none }
}

pub proof fn no_save_is_dropped_without_a_word(saves: Saves, city: City) {
  claim if saves.save_of(city) is some(saved) and saves.game_of(city) returns opened {
    if saves.loss_of(city) == :unusable {
      opened.raised.is_empty() and opened.ticks == 0
    } else {
      saves.loss_of(city) is none
        and opened.raised.size >= saved.raised.size
        and opened.raised[..saved.raised.size] == saved.raised
        and opened.ticks == saved.ticks
    }
  }

  claim if saves.save_of(city) is none and not saves.was_unreadable { saves.loss_of(city) is none }
}

// No unheld building waits with its sand, and a save in which none did opens with just its own.
pub proof fn a_save_opens_settled(saves: Saves, city: City) {
  claim if saves.save_of(city) is some(saved)
      and saved.game() is some(kept)
      and saves.game_of(city) returns opened {
    opened.is_settled() and (not kept.is_settled() or opened.raised == saved.raised)
  }
}

// A saved hold is ignored just if its building stands, or isn't in the city.
pub proof fn which_holds_are_kept(saved: SavedGame, building: Building) {
  claim if saved.game() is some(kept) {
    kept.held.has(building)
      == (saved.held.has(building.name)
        and saved.city.has(building)
        and not saved.raised.has(building))
  }
}

pub proof fn holds_come_back_with_their_game(
  saves: Saves,
  game: Game,
  saved: SavedGame,
  building: Building,
) {
  require saves.save_of(game.city) == saved and saved.game() is not none
  require saved.raised == game.raised and saved.held == SavedGame(game).held

  claim if saves.game_of(game.city) returns opened {
    opened.held.has(building) == game.held.has(building)
  }

  which_holds_are_kept(saved, building)
  prove saved.held.has(building.name) == game.held.has(building)
  prove not game.held.has(building) or (saved.city.has(building) and not saved.raised.has(building))
}

pub proof fn no_holds_cost_a_city(saved: SavedGame, held: List<Text>) {
  claim (SavedGame { ..saved, held }.game() is none) == (saved.game() is none)
}

// There are none if the city starts afresh, or if they couldn't all be set.
pub fn Saves.clamps_of(self, city: City) -> List<Notch> {
  claim tools.can_be_set(result)

  saved = @save_of(city) else return []
  if saved.game() is none { [] } else { clamps_numbered(saved.clamps) }
}

pub proof fn clamps_come_back_with_their_game(
  saves: Saves,
  game: Game,
  tools: Tools,
  revision: u32,
  step: RawJson?,
) {
  spec saved = SavedGame { ..SavedGame(game, clamps: tools.clamps), revision, step }

  require saves.save_of(game.city) == saved and saved.game() is not none

  claim saves.clamps_of(game.city) == tools.clamps
}

pub proof fn no_clamps_cost_a_city(saved: SavedGame, clamps: List<Int>) {
  claim identical(SavedGame { ..saved, clamps }.game(), saved.game())
}

// There's none if the city starts afresh, or if its step can't be used.
pub fn Saves.step_of(self, city: City) -> Snapshot? {
  claim if result is some(step) {
    step.game.city == city and step.game.is_settled() and tools.can_be_set(step.clamps)
  }

  claim if @loss_of(city) is not none { result is none }

  saved = try @save_of(city)
  step = try saved.step
  if saved.game() is none { none } else { snapshots.read(step, city) }
}

pub proof fn step_comes_back_with_its_game(saves: Saves, saved: SavedGame, step: Snapshot) {
  require saves.save_of(step.game.city) == saved and saved.game() is not none
  require saved.step == step.written() and step.is_from_play()

  claim if saves.step_of(step.game.city) returns kept { identical(kept, some(step)) }

  snapshots.reads_back(step)
}

pub proof fn no_step_costs_a_city(saved: SavedGame, step: RawJson?) {
  claim identical(SavedGame { ..saved, step }.game(), saved.game())
}

pub fn Saves.is_finished(self, city: City) -> Bool {
  // Restoring a game is slow, so that's only done for a save that looks finished.
  saved = @save_of(city) else return false
  city.sites().all(site => saved.may_stand(site)) and @game_of(city).is_finished()
}

fn SavedGame.may_stand(self, site: Site) -> Bool {
  @raised.has(site.building)
    or @loose.count(place => site.footprint.contains(point_at(place))) >= site.building.grains
}
