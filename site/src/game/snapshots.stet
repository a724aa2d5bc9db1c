// What one step of Undo brings back, and how that's kept with a city's save.
import json { Json, RawJson }
import ../geometry { point }
import ../plate/rim { Notch }
import ./cities { Building, City }
import ./game { Game }
import ./lenient { buildings_named, clamps_numbered, names_of, numbers_of }
import ./sand { Fate, Grain }
import ./tools

part lemmas/snapshots

// The holds are part of the game.
pub data Snapshot { game: Game, clamps: List<Notch> }

// A grain's hops depend on its number and its exact place. So that the same stroke gives the same
// result after Undo, these grains keep both. A SavedGame groups its grains by fate, and truncates
// their places.
pub data SavedSnapshot {
  city: City,
  grains: List<(F64, F64, Fate)>,
  raised: List<Building>,
  ticks: u32,
  strokes: u32,
  clamps: List<Int>,
  held: List<Text>,
}

pub SavedSnapshot is Json { is_saved = true }

pub fn Snapshot.saved(self) -> SavedSnapshot {
  SavedSnapshot {
    city: @game.city,
    grains: @game.grains.map(grain => (grain.at.x, grain.at.y, grain.fate)),
    raised: @game.raised,
    ticks: u32.wrap(@game.ticks),
    strokes: u32.wrap(@game.strokes),
    clamps: numbers_of(@clamps),
    held: names_of(@game.held),
  }
}

pub fn Snapshot.written(self) -> RawJson { json.encode_raw(@saved()) }

// Returns none unless this is a step of that city, and accounts for every grain.
pub fn read(written: RawJson, city: City) -> Snapshot? {
  saved = try json.try_decode<SavedSnapshot>(written.text())
  if saved.city != city { return none }
  var game = try saved.game()

  // As in any save, a building that was left waiting with its sand stands.
  game.raise_ready()
  Snapshot { game, clamps: clamps_numbered(saved.clamps) }
}

fn SavedSnapshot.game(self) -> Game? {
  grains = @grains.map(((x, y, fate)) => Grain { at: point(x, y), fate })
  Game.restored(@city, grains, @raised, @ticks, @strokes, held: buildings_named(@held))
}

// A step begins with the bow up. The counts of a save last for two years of bowing.
pub spec fn Snapshot.is_from_play(self) -> Bool {
  @game.is_settled()
    and tools.can_be_set(@clamps)
    and @game.ticks <= u32.max_value()
    and @game.strokes <= u32.max_value()
}

pub proof fn reads_back(step: Snapshot) {
  require step.is_from_play()
  claim if read(step.written(), step.game.city) returns kept { identical(kept, some(step)) }

  game_reads_back(step)
  prove clamps_numbered(step.saved().clamps) == step.clamps
  prove identical(json.try_decode<SavedSnapshot>(step.written().text()), some(step.saved()))
}
