import icons { Icon }
import widgets/shortcuts
import ./state/commands
import ./state/game
import ./views/caption { Caption }
import ./views/panel { Brief, Gauges, Score, Tools }
import ./views/picker { Picker }
import ./views/playfield { Playfield }

view Page() {
  var listener = shortcuts.Listener()

  <div
    class="app dark"
    on.keydown={if @listener.press(event, commands.all) is some(command) { commands.run(command) }}
  >
    <header class="masthead">
      <h1><img src="/icon.svg" alt=""/>"Pull the Peg"</h1>
      <button class="ghost" on.click={commands.run(:puzzles)}>
        <Icon name={icons.layout_grid}/>"Puzzles"
      </button>
    </header>
    <main class="game">
      <Brief/>
      <div class="stage">
        <Playfield key={game.number}/>
        <Caption/>
      </div>
      <aside>
        <Score/>
        <Tools/>
        <Gauges/>
      </aside>
    </main>
    if commands.popup == :puzzles { <Picker/> }
  </div>
}
