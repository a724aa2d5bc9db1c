// What's kept in the browser between visits.
import json { Json, RawJson }
import ../geometry { Point, point }
import ../plate/rim { Notch }
import ./cities { Building, City, Site }
import ./game { Game }
import ./sand { Fate, Grain }
import ./snapshots { Snapshot }
import ./tools { Tools }

part lemmas/saves

pub data Saves {
  // The one that was last on the table.
  city: City = :aubade,
  games: List<SavedGame> = [],
  // Whether a change of city has saved these over text that couldn't be read.
  was_unreadable: Bool = false,
}

pub Saves is Json

// A place is kept in ten-thousandths of a radius, which is far finer than a pixel.
pub type Place = (i16, i16)
const steps_per_radius = 10000.0

pub data SavedGame {
  city: City,
  raised: List<Building>,
  loose: List<Place>,
  spilled: List<Place>,
  ticks: u32,
  strokes: u32,
  // How many times the city has been saved. Unlike the strokes, it goes up on Undo too.
  revision: u32 = 0,
  // These aren't Notches, since one that was out of range would make every city unreadable.
  clamps: List<Int> = [],
  // For the same reason, these are names and not Buildings.
  held: List<Text> = [],
  // The step that Undo would take back next. It's left unread here, so it can't spoil the rest.
  step: RawJson? = none,
}

pub SavedGame is Json

pub fn SavedGame.new(game: Game, clamps: [Notch] = []) -> SavedGame {
  SavedGame {
    city: game.city,
    raised: game.raised,
    loose: places_of(game, :loose),
    spilled: places_of(game, :spilled),
    ticks: u32.wrap(game.ticks),
    strokes: u32.wrap(game.strokes),
    clamps: clamps.map(notch => Int(notch)),
    held: game.held.map(building => "{building.name}"),
  }
}

fn places_of(game: Game, fate: Fate) -> List<Place> {
  grains = game.grains.filter(grain => grain.fate == fate)
  grains.map(grain => place_of(grain.at, game.city))
}

// Even the corner of a footprint has a place within two steps of its tip.
const nearby_steps = [-2.0, -1.0, 0.0, 1.0, 2.0]

// Where rounding would carry a grain over an edge, it's given the nearest place on its own side.
fn place_of(at: Point, city: City) -> Place {
  claim result == rounded(at) or sand.is_on_plate(point_at(result)) == sand.is_on_plate(at)

  if lie_alike(point_at(rounded(at)), at, city) { return rounded(at) }
  var best = rounded(at), best_gap = 1.0
  for east in nearby_steps {
    for north in nearby_steps {
      place = rounded(at + point(east, north) / steps_per_radius)
      gap = (point_at(place) - at).length()
      if gap < best_gap and lie_alike(point_at(place), at, city) { (best, best_gap) = (place, gap) }
    }
  }

  best
}

fn lie_alike(a: Point, b: Point, city: City) -> Bool {
  sand.is_on_plate(a) == sand.is_on_plate(b)
    and city.sites().all(site => site.footprint.contains(a) == site.footprint.contains(b))
}

fn rounded(at: Point) -> Place { (in_steps(at.x), in_steps(at.y)) }

fn point_at(place: Place) -> Point { point(F64(place.0), F64(place.1)) / steps_per_radius }

fn in_steps(length: F64) -> i16 {
  claim if length.abs() <= 1.1 {
    (F64(result) / steps_per_radius - length).abs() <= 0.000101
  } else {
    (F64(result) / steps_per_radius).abs() >= 1.05
  }

  i16((length * steps_per_radius).to_int_clamped(-20000, 20000))
}

fn grains_at(places: [Place], fate: Fate) -> List<Grain> {
  places.map(place => grain_at(place, fate))
}

// An older save may have a grain that was rounded just across the rim, so that is nudged back.
fn grain_at(place: Place, fate: Fate) -> Grain {
  at = point_at(place)
  match fate {
    :loose if not sand.is_on_plate(at) => Grain { at: at * 0.9997, fate }
    :spilled if sand.is_on_plate(at) => Grain { at: at * 1.0003, fate }
    else => Grain { at, fate }
  }
}

// So rounding is never the reason that a save is refused.
pub proof fn saved_grain_keeps_its_side_of_the_rim(at: Point, city: City) {
  spec place = place_of(at, city)
  claim if sand.is_on_plate(at) { sand.is_on_plate(grain_at(place, :loose).at) }
  claim if not sand.is_on_plate(at) { not sand.is_on_plate(grain_at(place, :spilled).at) }

  x = F64(in_steps(at.x)) / steps_per_radius
  y = F64(in_steps(at.y)) / steps_per_radius
  prove identical(at.length_squared(), at.x * at.x + at.y * at.y)
  if at.x.abs() <= 1.1 and at.y.abs() <= 1.1 {
    nudge_is_enough(at.x, at.y, x, y)
  } else {
    far_is_off(at.x, at.y)
    far_is_off(x, y)
  }
}

pub fn Saves.save_of(self, city: City) -> read SavedGame? {
  @games.first_where(game => game.city == city)
}

pub fn Saves.revision_of(self, city: City) -> u32 { @save_of(city)?.revision else 0 }

// `played_from` is the revision of the save that this game carries on from.
pub fn Saves.keep(edit self, saved: SavedGame, played_from: u32) -> ignorable Bool {
  // A save is never replaced by a game that was played without it. No other game is refused.
  claim result == ((old self).revision_of(saved.city) <= played_from)
  claim if result {
    @save_of(saved.city) == SavedGame { ..saved, revision: played_from.saturating_add(1) }
  } else {
    identical(self, old self)
  }

  // No other city loses its own.
  claim every city: City {
    city == saved.city or @save_of(city) == (old self).save_of(city)
  }

  if @revision_of(saved.city) > played_from { return false }
  @games.retain(other => other.city != saved.city)
  @games.push(SavedGame { ..saved, revision: played_from.saturating_add(1) })
  true
}

// Returns none unless the save accounts for every grain.
fn SavedGame.game(self) -> Game? {
  var grains = grains_at(@loose, :loose) + grains_at(@spilled, :spilled)
  for site in @city.sites() {
    if not @raised.has(site.building) { continue }
    grains.grow_by(site.building.grains, Grain {
      at: site.footprint.center,
      fate: :built(site.building),
    })
  }

  Game.restored(@city, grains, @raised, @ticks, @strokes, held: buildings_named(@held))
}

pub fn buildings_named(names: [Text]) -> List<Building> {
  claim every building: Building { result.has(building) == names.has(building.name) }

  names.filter_map(name => Building.from_name(name))
}

// A city starts afresh if it has no save that can be used.
pub fn Saves.game_of(self, city: City) -> Game {
  claim result.city == city

  var game = @save_of(city)?.game() else return Game(city)

  // A save has the sand from before a stroke that's under way, but any release made during it.
  game.raise_ready()
  game
}

// Why a city starts afresh, though it may have been played: its own save, or the whole stored text.
pub type Loss = unusable | unreadable

pub fn Saves.loss_of(self, city: City) -> Loss? {
  if @was_unreadable and @games.is_empty() { return :unreadable }
  saved = try @save_of(city)
  if saved.game() is none { :unusable } else { none }
}

pub proof fn no_save_is_dropped_without_a_word(saves: Saves, city: City) {
  claim if saves.save_of(city) is some(saved) and saves.game_of(city) returns opened {
    if saves.loss_of(city) == :unusable {
      opened.raised.is_empty() and opened.ticks == 0
    } else {
      saves.loss_of(city) is none
        and opened.raised.size >= saved.raised.size
        and opened.raised[..saved.raised.size] == saved.raised
        and opened.ticks == saved.ticks
    }
  }

  claim if saves.save_of(city) is none and not saves.was_unreadable { saves.loss_of(city) is none }
}

// No unheld building waits with its sand, and a save in which none did opens with just its own.
pub proof fn a_save_opens_settled(saves: Saves, city: City) {
  claim if saves.save_of(city) is some(saved)
      and saved.game() is some(kept)
      and saves.game_of(city) returns opened {
    opened.is_settled() and (not kept.is_settled() or opened.raised == saved.raised)
  }
}

// A saved hold is ignored just if its building stands, or isn't in the city.
pub proof fn which_holds_are_kept(saved: SavedGame, building: Building) {
  claim if saved.game() is some(kept) {
    kept.held.has(building)
      == (saved.held.has(building.name)
        and saved.city.has(building)
        and not saved.raised.has(building))
  }
}

pub proof fn holds_come_back_with_their_game(
  saves: Saves,
  game: Game,
  saved: SavedGame,
  building: Building,
) {
  require saves.save_of(game.city) == saved and saved.game() is not none
  require saved.raised == game.raised and saved.held == SavedGame(game).held

  claim if saves.game_of(game.city) returns opened {
    opened.held.has(building) == game.held.has(building)
  }

  which_holds_are_kept(saved, building)
  prove saved.held.has(building.name) == game.held.has(building)
  prove not game.held.has(building) or (saved.city.has(building) and not saved.raised.has(building))
}

pub proof fn no_holds_cost_a_city(saved: SavedGame, held: List<Text>) {
  claim (SavedGame { ..saved, held }.game() is none) == (saved.game() is none)
}

// There are none if the city starts afresh, or if they couldn't all be set.
pub fn Saves.clamps_of(self, city: City) -> List<Notch> {
  claim tools.can_be_set(result)

  saved = @save_of(city) else return []
  if saved.game() is none { [] } else { clamps_numbered(saved.clamps) }
}

pub fn clamps_numbered(numbers: [Int]) -> List<Notch> {
  if numbers.any(number => Notch.of(number) is none) { return [] }
  notches = numbers.map(number => Notch(number))
  if tools.can_be_set(notches) { notches } else { [] }
}

pub proof fn clamps_come_back_with_their_game(
  saves: Saves,
  game: Game,
  tools: Tools,
  revision: u32,
  step: RawJson?,
) {
  spec saved = SavedGame { ..SavedGame(game, clamps: tools.clamps), revision, step }

  require saves.save_of(game.city) == saved and saved.game() is not none

  claim saves.clamps_of(game.city) == tools.clamps
}

pub proof fn no_clamps_cost_a_city(saved: SavedGame, clamps: List<Int>) {
  claim identical(SavedGame { ..saved, clamps }.game(), saved.game())
}

// There's none if the city starts afresh, or if its step can't be used.
pub fn Saves.step_of(self, city: City) -> Snapshot? {
  claim if result is some(step) {
    step.game.city == city and step.game.is_settled() and tools.can_be_set(step.clamps)
  }

  claim if @loss_of(city) is not none { result is none }

  saved = try @save_of(city)
  step = try saved.step
  if saved.game() is none { none } else { snapshots.read(step, city) }
}

pub proof fn step_comes_back_with_its_game(saves: Saves, saved: SavedGame, step: Snapshot) {
  require saves.save_of(step.game.city) == saved and saved.game() is not none
  require saved.step == step.written() and step.is_from_play()

  claim if saves.step_of(step.game.city) returns kept { identical(kept, some(step)) }

  snapshots.reads_back(step)
}

pub proof fn no_step_costs_a_city(saved: SavedGame, step: RawJson?) {
  claim identical(SavedGame { ..saved, step }.game(), saved.game())
}

pub fn Saves.is_finished(self, city: City) -> Bool {
  // Restoring a game is slow, so that's only done for a save that looks finished.
  saved = @save_of(city) else return false
  city.sites().all(site => saved.may_stand(site)) and @game_of(city).is_finished()
}

fn SavedGame.may_stand(self, site: Site) -> Bool {
  @raised.has(site.building)
    or @loose.count(place => site.footprint.contains(point_at(place))) >= site.building.grains
}
