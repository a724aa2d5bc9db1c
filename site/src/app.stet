import ./caption { Caption }
import ./finale { Plaque }
import ./keys
import ./panel
import ./play
import ./stage { Stage }

view Page() {
  <main
    class="light"
    on.keydown={keys.press(event, event.target_is_self or stage.has_focus)}
    on.keyup={keys.release(event)}
  >
    <aside>
      <panel.Title/>
      <panel.Cities/>
      <panel.Buildings/>
      <panel.Ledger/>
      <panel.Controls/>
    </aside>
    <section class="stage">
      <Stage/>
      <Caption/>
      if play.is_finished { <Plaque/> }
    </section>
  </main>
}
