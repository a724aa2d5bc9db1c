import widgets/dialog
import ./caption { Caption }
import ./finale { Plaque }
import ./focus
import ./game/architect
import ./game/game { Game }
import ./game/opening
import ./game/sand
import ./holds
import ./keys
import ./panel
import ./play
import ./saving
import ./stage { Stage }
import ./start_again

// Nothing shakes the sand without going through Game.bow, which keeps it to the game's own figure.
// The architect only rehearses, on a copy.
claim never uses sand.shake except [Game.bow, architect.advise]

// No plate is cleared of a building without a yes, and nothing else pours fresh sand, apart from
// opening a city.
claim before start_again.clear_plate(cleared) {
  cleared.raised.is_empty() or dialog.confirm returned true
}

claim never uses Game.new except [start_again.clear_plate, opening.game_of]

// Only the player changes a hold. Saving just copies the holds to the sand from before a stroke.
claim never uses Game.set_holds except [holds.hold, holds.release, saving.save]

view Page() {
  <main
    class="light"
    on.keydown={keys.press(event)}
    on.keyup={keys.let_go(event)}
    on.mousedown={focus.hear_mouse_down(event)}
    on.focusin={focus.hear_focus(event.handle)}
  >
    <aside>
      <panel.Title/>
      <panel.Cities/>
      <panel.Buildings/>
      <panel.Ledger/>
      <panel.Controls/>
    </aside>
    <section class="stage" class.zoomed={stage.is_zoomed}>
      <Stage/>
      <Caption/>
      if play.is_finished { <Plaque/> }
    </section>
    <dialog.ConfirmDialog/>
  </main>
}
