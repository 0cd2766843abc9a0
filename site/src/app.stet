import ./views/welcome { Welcome }

view Page() {
  <main class="light"><Welcome/></main>
}
