// What a player can rely on when a city opens.
part of opening

pub proof fn no_save_is_dropped_without_a_word(shelf: Shelf, city: City) {
  claim if shelf.is_unreadable { loss_of(shelf, city) == :unreadable }
  claim if shelf.save_of(city) is some(saved) and game_of(shelf, city) returns opened {
    if saved.game() is none {
      (shelf.is_unreadable or loss_of(shelf, city) == :unusable)
        and opened.raised.is_empty()
        and opened.ticks == 0
    } else {
      (shelf.is_unreadable or loss_of(shelf, city) is none)
        and opened.raised.size >= saved.raised.size
        and opened.raised[..saved.raised.size] == saved.raised
        and opened.ticks == saved.ticks
    }
  }

  claim if shelf.save_of(city) is none
      and not shelf.is_unreadable
      and not shelf.stored.was_unreadable {
    loss_of(shelf, city) is none
  }
}

// No unheld building waits with its sand, and a save in which none did opens with just its own.
pub proof fn a_save_opens_settled(shelf: Shelf, city: City) {
  claim if shelf.save_of(city) is some(saved)
      and saved.game() is some(kept)
      and game_of(shelf, city) returns opened {
    opened.is_settled() and (not kept.is_settled() or opened.raised == saved.raised)
  }
}

pub proof fn holds_come_back_with_their_game(
  shelf: Shelf,
  game: Game,
  saved: SavedGame,
  building: Building,
) {
  require shelf.save_of(game.city) == saved and saved.game() is not none
  require saved.raised == game.raised and saved.held == SavedGame(game).held

  claim if game_of(shelf, game.city) returns opened {
    opened.held.has(building) == game.held.has(building)
  }

  saves.which_holds_are_kept(saved, building)
  prove saved.held.has(building.name) == game.held.has(building)
  prove not game.held.has(building) or (saved.city.has(building) and not saved.raised.has(building))
}

pub proof fn clamps_come_back_with_their_game(
  shelf: Shelf,
  game: Game,
  tools: Tools,
  revision: u32,
  step: RawJson?,
) {
  spec saved = SavedGame { ..SavedGame(game, clamps: tools.clamps), revision, step }

  require shelf.save_of(game.city) == saved and saved.game() is not none

  claim clamps_of(shelf, game.city) == tools.clamps
}

pub proof fn step_comes_back_with_its_game(shelf: Shelf, saved: SavedGame, step: Snapshot) {
  require shelf.save_of(step.game.city) == saved and saved.game() is not none
  require saved.step == step.written() and step.is_from_play()

  claim if step_of(shelf, step.game.city) returns kept { identical(kept, some(step)) }

  snapshots.reads_back(step)
}
