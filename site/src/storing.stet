// Puts the saves in the browser's storage, and keeps any that it has no room for.
import json
import storage
import ./game/cities { City }
import ./game/saves { Saves }
import ./game/shelf { Draft, Shelf }

pub const storage_key = "saves"

// This shows the notice for as long as its latest write has failed.
live slot = storage.slot(storage_key, Saves {})

pub var shelf = Shelf(@slot.value, is_unreadable: @slot.is_unreadable)

// Returns false if the city has been saved since the revision that the draft was played from.
pub fn keep(take draft: Draft) -> Bool {
  reconcile()
  if not @shelf.add(draft) { return false }
  store_waiting()
  true
}

pub fn choose(city: City) {
  reconcile()
  @shelf.choose(city)
  store_waiting()
}

// Takes in other tabs' saves. If they've replaced all that was waiting, this takes the notice down,
// which only a write can do.
pub fn reconcile() {
  read_again()
  if @slot.has_failed and @shelf.is_all_stored() and not @shelf.is_unreadable {
    @slot.set(@shelf.stored)
  }
}

fn read_again() {
  if @slot.has_failed { return read_past_slot() }
  @slot.read_again()
  @shelf.take_in(@slot.value)
  if @slot.is_unreadable { @shelf.note_unreadable() }
}

// After a failed write, the slot keeps what it couldn't store, and takes in no other tab's saves.
fn read_past_slot() {
  text = Storage.get(:local, storage_key)
  found: Saves? = if text is some(written) { json.try_decode<Saves>(written) } else { Saves {} }
  if found is some(stored) { @shelf.take_in(stored) } else { @shelf.note_unreadable() }
}

// This ends, since each offer that's taken stores the change of city and, if any saves are waiting,
// at least one of them. If anything is left, it ends on a write that failed, with the notice up.
fn store_waiting() {
  while not @shelf.is_all_stored() {
    if not store_best_offer() { return }
  }
}

// Returns false if the browser has room for none of them.
fn store_best_offer() -> Bool {
  for offer in @shelf.offers() {
    wanted = @shelf.stored_with(offer)
    @slot.set(wanted)
    if @slot.has_failed { continue }
    @shelf.note_stored(offer, wanted)
    return true
  }

  false
}
