// Each save of a city is numbered, so that no tab replaces work that it hasn't seen.
import ./cities { City }
import ./saves { SavedGame, Saves }

// A city that has never been saved is at revision 0.
pub fn revision_of(saves: Saves, city: City) -> u32 { saves.save_of(city)?.revision else 0 }

// `played_from` is the revision of the save that this game carries on from.
pub fn keep(edit saves: Saves, saved: SavedGame, played_from: u32) -> ignorable Bool {
  // A save is never replaced by a game that was played without it. No other game is refused.
  claim result == (revision_of(old saves, saved.city) <= played_from)
  claim if result {
    saves.save_of(saved.city) == SavedGame { ..saved, revision: played_from.saturating_add(1) }
  } else {
    identical(saves, old saves)
  }

  // No other city loses its own.
  claim every city: City {
    city == saved.city or saves.save_of(city) == (old saves).save_of(city)
  }

  if revision_of(saves, saved.city) > played_from { return false }
  saves.games.retain(other => other.city != saved.city)
  saves.games.push(SavedGame { ..saved, revision: played_from.saturating_add(1) })
  true
}
