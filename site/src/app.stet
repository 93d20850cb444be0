import ./puzzles/catalog
import ./views/playfield { Playfield }

view Page() {
  <main class="game dark">
    <h1>"Pull the Peg"</h1>
    <Playfield board={catalog.numbered(15).board}/>
  </main>
}
