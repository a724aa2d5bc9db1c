// The saves as one tab knows them: those that the browser has stored, and its own that are waiting
// for room.
import ./cities { City }
import ./saves { SavedGame, Saves }

pub type Shelf {
  pub readonly stored: Saves,
  // Whether the browser has text that can't be read, in place of those.
  pub readonly is_unreadable: Bool = false,
  // The oldest is first. Each has the revision of the stored save that it carries on from.
  pub readonly waiting: List<SavedGame> = [],
  // A change of city that's waiting too.
  chosen: City? = none,
  // Those that were stored without their steps, which Undo in this tab can still take back.
  with_steps: List<SavedGame> = [],
}
  // Nothing waits to replace a save that it was played without.
  claim every saved in @waiting { @stored.revision_of(saved.city) <= saved.revision }

pub fn Shelf.new(take stored: Saves, is_unreadable: Bool = false) -> Shelf {
  Shelf { stored, is_unreadable }
}

pub fn Shelf.is_all_stored(self) -> Bool { @waiting.is_empty() and @chosen is none }

// The latest that this tab knows, whether or not it all fitted in the browser.
pub fn Shelf.save_of(self, city: City) -> read SavedGame? {
  if @waiting.first_where(saved => saved.city == city) is some(saved) { return saved }
  if @with_steps.first_where(saved => saved.city == city) is some(saved) { return saved }
  @stored.save_of(city)
}

pub fn Shelf.revision_of(self, city: City) -> u32 { @save_of(city)?.revision else 0 }

// A change of city writes over text that can't be read, but the loss counts until a city is saved.
pub fn Shelf.has_lost_its_text(self) -> Bool {
  @is_unreadable or (@stored.was_unreadable and City.all.all(city => @save_of(city) is none))
}

pub fn Shelf.note_unreadable(edit self) { @is_unreadable = true }

pub fn Shelf.choose(edit self, city: City) { @chosen = city }

// `played_from` is the revision of the stored save that this game carries on from.
pub fn Shelf.add(edit self, take saved: SavedGame, played_from: u32) -> Bool {
  // Only a newer stored save refuses a game, and never one that failed to be stored.
  claim result == (@stored.revision_of(saved.city) <= played_from)
  claim if result {
    @waiting.last() == SavedGame { ..saved, revision: played_from }
  }

  claim every other in old @waiting { other.city == saved.city or @waiting.has(other) }
  claim identical(@stored, old @stored)

  if @stored.revision_of(saved.city) > played_from { return false }
  @waiting.retain(other => other.city != saved.city)
  @waiting.push(SavedGame { ..saved, revision: played_from })
  true
}

// `stored` is what the browser now holds, whichever tab put it there.
pub fn Shelf.take_in(edit self, take stored: Saves) {
  // A save stops waiting only once its city has been saved again.
  claim every saved in old @waiting {
    @waiting.has(saved) == (stored.revision_of(saved.city) <= saved.revision)
  }

  @waiting.retain(saved => stored.revision_of(saved.city) <= saved.revision)
  @with_steps.retain(saved => stored.revision_of(saved.city) == saved.revision)

  // Another tab's change of city is later than the one that's waiting.
  if stored.city != @stored.city { @chosen = none }
  @stored = stored
  @is_unreadable = false
}

// The ways to store what's waiting, with the best first. Every step is given up before any city is.
pub fn Shelf.offers(self) -> List<List<SavedGame>> {
  // So neither a step nor another city that's waiting keeps out a city that fits.
  claim every saved in @waiting { result.has([without_step(saved)]) }

  var together: List<List<SavedGame>> = [[]]
  for saved in @waiting {
    together = together.flat_map(offer => [offer + [saved], offer + [without_step(saved)]])
  }

  if @waiting.size == 1 { return together }
  together + @waiting.reversed().map(saved => [without_step(saved)])
}

fn without_step(saved: SavedGame) -> SavedGame { SavedGame { ..saved, step: none } }

// What the browser is to hold, if it takes these of the waiting saves.
pub fn Shelf.stored_with(self, offer: [SavedGame]) -> Saves {
  // Each replaces its city's save, unless that's newer. A city waits just once.
  claim if offer.all_distinct(saved => saved.city) {
    every saved in offer {
      @stored.revision_of(saved.city) > saved.revision
        or result.save_of(saved.city)
          == SavedGame { ..saved, revision: saved.revision.saturating_add(1) }
    }
  }

  // No other city loses its save or its step.
  claim every city: City {
    offer.any(saved => saved.city == city) or result.save_of(city) == @stored.save_of(city)
  }

  var wanted = Saves { ..@stored, city: @chosen else @stored.city }
  for saved in offer { wanted.keep(saved, saved.revision) }
  if @is_unreadable and wanted.games.is_empty() { wanted.was_unreadable = true }
  wanted
}

// The browser has taken `offer`, and now holds `stored`.
pub fn Shelf.note_stored(edit self, offer: [SavedGame], take stored: Saves) {
  for saved in @waiting {
    if offer.has(without_step(saved)) {
      @with_steps.push(SavedGame { ..saved, revision: stored.revision_of(saved.city) })
    }
  }

  @waiting.retain(saved => not offer.any(offered => offered.city == saved.city))
  @chosen = none
  @take_in(stored)
}
