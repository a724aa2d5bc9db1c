// The saves as one tab knows them: those that the browser has stored, and its own that are waiting
// for room.
import ./cities { City }
import ./revisions { revision_of }
import ./saves { SavedGame, Saves }

// A save that isn't stored yet, and the revision of the stored one that it carries on from.
pub data Draft { saved: SavedGame, played_from: u32 }

fn Draft.is_out_of_date(self, stored: Saves) -> Bool {
  revision_of(stored, @saved.city) > @played_from
}

fn Draft.without_step(self) -> Draft { Draft { ..self, saved: SavedGame { ..@saved, step: none } } }

pub type Shelf {
  pub readonly stored: Saves,
  // Whether the browser has text that can't be read, in place of those.
  pub readonly is_unreadable: Bool = false,
  // The oldest is first.
  pub readonly waiting: List<Draft> = [],
  // A change of city that's waiting too.
  chosen: City? = none,
  // Those that were stored without their steps, which Undo in this tab can still take back.
  with_steps: List<SavedGame> = [],
}
  // Nothing waits to replace a save that it was played without.
  claim every draft in @waiting { revision_of(@stored, draft.saved.city) <= draft.played_from }

pub fn Shelf.new(take stored: Saves, is_unreadable: Bool = false) -> Shelf {
  Shelf { stored, is_unreadable }
}

pub fn Shelf.is_all_stored(self) -> Bool { @waiting.is_empty() and @chosen is none }

fn Shelf.draft_of(self, city: City) -> read Draft? {
  @waiting.first_where(draft => draft.saved.city == city)
}

// The latest that this tab knows, whether or not it all fitted in the browser.
pub fn Shelf.save_of(self, city: City) -> read SavedGame? {
  claim if @waiting.is_empty() and @with_steps.is_empty() { result == @stored.save_of(city) }

  if @draft_of(city) is some(draft) { return draft.saved }
  if @with_steps.first_where(saved => saved.city == city) is some(saved) { return saved }
  @stored.save_of(city)
}

// The revision that a game would carry on from, if it opened now.
pub fn Shelf.played_from(self, city: City) -> u32 {
  @draft_of(city)?.played_from else revision_of(@stored, city)
}

// A change of city writes over text that can't be read, but the loss counts until a city is saved.
pub fn Shelf.has_lost_its_text(self) -> Bool {
  @is_unreadable or (@stored.was_unreadable and City.all.all(city => @save_of(city) is none))
}

pub fn Shelf.note_unreadable(edit self) { @is_unreadable = true }

pub fn Shelf.choose(edit self, city: City) { @chosen = city }

pub fn Shelf.add(edit self, take draft: Draft) -> Bool {
  // Only a newer stored save refuses a game, and never one that failed to be stored.
  claim result == (revision_of(@stored, draft.saved.city) <= draft.played_from)
  claim if result { @waiting.last() == draft }
  claim every other in old @waiting { other.saved.city == draft.saved.city or @waiting.has(other) }
  claim identical(@stored, old @stored)

  if draft.is_out_of_date(@stored) { return false }
  @waiting.retain(other => other.saved.city != draft.saved.city)
  @waiting.push(draft)
  true
}

// `stored` is what the browser now has, whichever tab put it there.
pub fn Shelf.take_in(edit self, take stored: Saves) {
  // A save stops waiting only once its city has been saved again.
  claim every draft in old @waiting {
    @waiting.has(draft) == (revision_of(stored, draft.saved.city) <= draft.played_from)
  }

  @waiting.retain(draft => not draft.is_out_of_date(stored))
  @with_steps.retain(saved => revision_of(stored, saved.city) == saved.revision)

  // Another tab's change of city is later than the one that's waiting.
  if stored.city != @stored.city { @chosen = none }
  @stored = stored
  @is_unreadable = false
}

// The ways to store what's waiting, with the best first. Every step is given up before any city is.
// An offer is only empty if no save is waiting.
pub fn Shelf.offers(self) -> List<List<Draft>> {
  // So neither a step nor another city that's waiting keeps out a city that fits.
  claim every draft in @waiting { result.has([draft.without_step()]) }

  var together: List<List<Draft>> = [[]]
  for draft in @waiting {
    together = together.flat_map(offer => [offer + [draft], offer + [draft.without_step()]])
  }

  if @waiting.size == 1 { return together }
  together + @waiting.reversed().map(draft => [draft.without_step()])
}

// What the browser is to store, if it takes these of the waiting saves.
pub fn Shelf.stored_with(self, offer: [Draft]) -> Saves {
  // Each replaces its city's save, unless that's newer. A city waits just once.
  claim if offer.all_distinct(draft => draft.saved.city) {
    every draft in offer {
      revision_of(@stored, draft.saved.city) > draft.played_from
        or result.save_of(draft.saved.city)
          == SavedGame { ..draft.saved, revision: draft.played_from.saturating_add(1) }
    }
  }

  // No other city loses its save or its step.
  claim every city: City {
    offer.any(draft => draft.saved.city == city) or result.save_of(city) == @stored.save_of(city)
  }

  var wanted = Saves { ..@stored, city: @chosen else @stored.city }
  for draft in offer { revisions.keep(edit wanted, draft.saved, draft.played_from) }
  if @is_unreadable and wanted.games.is_empty() { wanted.was_unreadable = true }
  wanted
}

// The browser has taken `offer`, and now has `stored`.
pub fn Shelf.note_stored(edit self, offer: [Draft], take stored: Saves) {
  for draft in @waiting {
    if offer.has(draft.without_step()) {
      @with_steps.push(SavedGame { ..draft.saved, revision: revision_of(stored, draft.saved.city) })
    }
  }

  @waiting.retain(draft => not offer.any(offered => offered.saved.city == draft.saved.city))
  @chosen = none
  @take_in(stored)
}
