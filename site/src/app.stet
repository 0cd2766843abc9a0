import ./art/scenery { Scenery }

view Page() {
  <main class="welcome">
    <svg class="backdrop" viewBox="-640 0 1280 520" aria-hidden="true"><Scenery dusk={0.3}/></svg>
    <h1>"Three Glasses Each"</h1>
  </main>
}
