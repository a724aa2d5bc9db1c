import ./stage { Stage }

view Page() {
  <main>
    <aside><h1>"The City the Plate Sang"</h1></aside>
    <section class="stage"><Stage/></section>
  </main>
}
