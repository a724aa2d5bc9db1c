// Each part of a step's game comes back as it was written.
part of snapshots

proof fn game_reads_back(step: Snapshot) {
  require step.is_from_play()
  claim identical(step.saved().game(), some(step.game))

  names_read_back(step.game.held)
  prove identical(
    step.saved().grains.map(((x, y, fate)) => Grain { at: point(x, y), fate }),
    step.game.grains,
  )
  game.every_game_is_restored(step.game)
}

proof fn names_read_back(buildings: [Building]) {
  claim buildings_named(names_of(buildings)) == buildings

  if not buildings.is_empty() { names_read_back(buildings[..buildings.size - 1]) }
}
