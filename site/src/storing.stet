// Puts the saves in the browser's storage, and holds on to any that it has no room for.
import json
import storage
import ./game/cities { City }
import ./game/saves { SavedGame, Saves }
import ./game/shelf { Shelf }

pub const storage_key = "saves"

// This shows the notice for as long as its latest write has failed.
live slot = storage.slot(storage_key, Saves {})

pub var shelf = Shelf(@slot.value, is_unreadable: @slot.is_unreadable)

// Returns false if the city has been saved since `played_from`.
pub fn keep(take saved: SavedGame, played_from: u32) -> Bool {
  read_again()
  if not @shelf.add(saved, played_from) { return false }
  store_waiting()
  true
}

pub fn choose(city: City) {
  read_again()
  @shelf.choose(city)
  store_waiting()
}

pub fn read_again() {
  if @slot.has_failed { return read_past_slot() }
  @slot.read_again()
  @shelf.take_in(@slot.value)
  if @slot.is_unreadable { @shelf.note_unreadable() }
}

// After a failed write, the slot holds what it couldn't store, and takes in no other tab's saves.
fn read_past_slot() {
  text = Storage.get(:local, storage_key)
  found: Saves? = if text is some(written) { json.try_decode<Saves>(written) } else { Saves {} }
  stored = found else return @shelf.note_unreadable()
  @shelf.take_in(stored)

  // If another tab has replaced all that was waiting, this takes the notice down.
  if @shelf.is_all_stored() { @slot.set(@shelf.stored) }
}

// If anything is left waiting, this ends on a write that failed, and so with the notice up.
fn store_waiting() {
  for offer in @shelf.offers() {
    wanted = @shelf.stored_with(offer)
    @slot.set(wanted)
    if @slot.has_failed { continue }
    @shelf.note_stored(offer, wanted)
    if not @shelf.is_all_stored() { store_waiting() }
    return
  }
}
