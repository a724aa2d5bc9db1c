// What one step of Undo brings back, and how that's kept with a city's save.
import json { Json, RawJson }
import ../geometry { point }
import ../plate/rim { Notch }
import ./cities { Building, City }
import ./game { Game }
import ./sand { Fate, Grain }
import ./saves

// The holds are part of the game.
pub data Snapshot { game: Game, clamps: List<Notch> }

// A grain's hops depend on its number and its exact place. So that the same stroke gives the same
// result after Undo, these grains are neither sorted nor rounded, as a SavedGame's are.
pub data SavedSnapshot {
  city: City,
  grains: List<(F64, F64, Fate)>,
  raised: List<Building>,
  ticks: u32,
  strokes: u32,
  clamps: List<Int>,
  held: List<Text>,
}

pub SavedSnapshot is Json { is_saved = true }

pub fn Snapshot.saved(self) -> SavedSnapshot {
  SavedSnapshot {
    city: @game.city,
    grains: @game.grains.map(grain => (grain.at.x, grain.at.y, grain.fate)),
    raised: @game.raised,
    ticks: u32.wrap(@game.ticks),
    strokes: u32.wrap(@game.strokes),
    clamps: @clamps.map(notch => Int(notch)),
    held: @game.held.map(building => "{building.name}"),
  }
}

pub fn Snapshot.written(self) -> RawJson { json.encode_raw(@saved()) }

// Returns none unless this is a step of that city, and accounts for every grain.
pub fn read(written: RawJson, city: City) -> Snapshot? {
  saved = try json.try_decode<SavedSnapshot>(written.text())
  if saved.city != city { return none }
  grains = saved.grains.map(((x, y, fate)) => Grain { at: point(x, y), fate })
  held = saves.buildings_named(saved.held)
  var game = try Game.restored(city, grains, saved.raised, saved.ticks, saved.strokes, held: held)

  // As in any save, a building that was left waiting with its sand stands.
  game.raise_ready()
  Snapshot { game, clamps: saves.clamps_numbered(saved.clamps) }
}
