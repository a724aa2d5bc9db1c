import ./caption { Caption }
import ./panel
import ./stage { Stage }

view Page() {
  <main class="light">
    <aside>
      <h1>"The City the Plate Sang"</h1>
      <panel.Cities/>
      <panel.Buildings/>
      <panel.Ledger/>
      <panel.Controls/>
    </aside>
    <section class="stage"><Stage/><Caption/></section>
  </main>
}
