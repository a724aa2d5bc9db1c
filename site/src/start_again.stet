// Clearing the plate, which asks first if any building stands.
import widgets/dialog
import ./game/game { Game }
import ./game/snapshots { Snapshot }
import ./hand
import ./play
import ./saving

pub action ask() {
  skip if running

  hand.interrupt()
  shown = copy play.game
  is_agreed = shown.raised.is_empty()
    or await dialog.confirm(
      "Start {shown.city.title} again?",
      detail: "{shown.raised.size.with_noun("building", "buildings")} will come down.",
      accept: "Clear the plate",
      decline: "Keep it",
      is_destructive: true,
    )

  if is_agreed { clear_plate(shown) }
}

// `agreed` is the city as it stood when the player chose to clear it.
fn clear_plate(agreed: Game) {
  if agreed != play.game { panic("the city has changed since the player was asked") }
  play.record_step(hand.snapshot())
  play.tidy_table()
  play.lay_out(Snapshot { game: Game(agreed.city), clamps: [] })
  saving.save()
}
