// Puts the saves in the browser's storage, and holds on to any that it has no room for.
import json
import storage
import ./game/cities { City }
import ./game/saves { SavedGame, Saves }
import ./game/shelf { Shelf }

pub const storage_key = "saves"

// This shows the notice for as long as its latest write has failed.
live slot = storage.slot(storage_key, Saves {})

pub var shelf = Shelf(@slot.value)
pub var is_unreadable = @slot.is_unreadable

// Returns false if the city has been saved since `played_from`.
pub fn keep(take saved: SavedGame, played_from: u32) -> Bool {
  read_again()
  if not @shelf.add(saved, played_from) { return false }
  store_waiting()
  true
}

pub fn choose(city: City) {
  read_again()
  @shelf.choose(city)
  store_waiting()
}

pub fn read_again() {
  if @slot.has_failed { return read_past_slot() }
  @slot.read_again()
  @shelf.take_in(@slot.value)
  @is_unreadable = @slot.is_unreadable
}

// After a failed write, the slot holds what it couldn't store, and takes in no other tab's saves.
fn read_past_slot() {
  text = Storage.get(:local, storage_key)
  found: Saves? = if text is some(written) { json.try_decode<Saves>(written) } else { Saves {} }
  @is_unreadable = found is none
  @shelf.take_in(found else return)

  // If another tab has replaced all that was waiting, this takes the notice down.
  if @shelf.is_all_stored() { @slot.set(@shelf.stored) }
}

// If anything is left waiting, this ends on a write that failed, and so with the notice up.
fn store_waiting() {
  for offer in @shelf.offers() {
    var wanted = @shelf.stored_with(offer)
    if @is_unreadable and wanted.games.is_empty() { wanted.was_unreadable = true }
    @slot.set(wanted)
    if @slot.has_failed { continue }
    @shelf.note_stored(offer, wanted)
    @is_unreadable = false
    if not @shelf.is_all_stored() { store_waiting() }
    return
  }
}
