// What a save's holds, clamps and kept step can do to its game.
part of saves

// A saved hold is ignored just if its building stands, or isn't in the city.
pub proof fn which_holds_are_kept(saved: SavedGame, building: Building) {
  claim if saved.game() is some(kept) {
    kept.held.has(building)
      == (saved.held.has(building.name)
        and saved.city.has(building)
        and not saved.raised.has(building))
  }
}

pub proof fn no_holds_cost_a_city(saved: SavedGame, held: List<Text>) {
  claim (SavedGame { ..saved, held }.game() is none) == (saved.game() is none)
}

pub proof fn no_clamps_cost_a_city(saved: SavedGame, clamps: List<Int>) {
  claim identical(SavedGame { ..saved, clamps }.game(), saved.game())
}

pub proof fn no_step_costs_a_city(saved: SavedGame, step: RawJson?) {
  claim identical(SavedGame { ..saved, step }.game(), saved.game())
}
