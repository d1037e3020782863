import ./scenery { Scenery }

view Page() {
  <main class="light"><Scenery/></main>
}
