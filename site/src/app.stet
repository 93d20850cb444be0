import icons { Icon }
import widgets/shortcuts
import widgets/tooltips
import ./state/commands
import ./state/double_press
import ./state/game
import ./state/screen
import ./state/sound
import ./state/subject { Opened }
import ./views/bad_link { BadLink }
import ./views/caption { Caption }
import ./views/help { Help }
import ./views/panel { Brief, Gauges, HintButton, Legend, Score, Tools }
import ./views/picker { Picker }
import ./views/playfield { Playfield }
import ./views/share { Share }
import ./views/trial { Trial }
import ./views/workshop { Workshop }
import ./words

view Page() {
  var listener = shortcuts.Listener()

  <div
    class="app dark"
    on.mount={double_press.guard()}
    on.keydown={
      if @listener.press(event, commands.available) is some(command) { commands.run(command) }
    }
  >
    <Masthead/>
    match screen.current {
      :playing => match game.subject {
        :puzzle(opened) => <Game opened={opened}/>
        :draft(_, _) => <Trial/>
      }
      :building => <Workshop/>
      :bad_link => <BadLink/>
    }
    if commands.popup == :puzzles { <Picker/> }
    if commands.popup == :help { <Help/> }
    if commands.popup == :share { <Share/> }
    <tooltips.Tooltips/>
  </div>
}

view Game(opened: Opened) {
  <main class="game">
    <Brief opened={opened}/>
    <div class="stage">
      <Playfield key={"{opened.source.address()}"}/>
      <Caption/>
    </div>
    <aside>
      <Score label={words.par_label(opened.puzzle)} target={opened.puzzle.par()}/>
      <Tools><HintButton/></Tools>
      <Gauges/>
      <Legend/>
    </aside>
  </main>
}

view Masthead() {
  <header class="masthead">
    <h1><img src="/icon.svg" alt=""/>"Pull the Peg"</h1>
    <button class="ghost" on.click={commands.run(:puzzles)}>
      <Icon name={icons.layout_grid}/>"Puzzles"
    </button>
    <button
      class="ghost icon"
      aria-label="How to play"
      data-tip="How to play"
      on.click={commands.run(:help)}
    >
      <Icon name={icons.circle_question_mark}/>
    </button>
    <button
      class="ghost icon"
      aria-label="Mute"
      data-tip="Mute"
      aria-pressed={not sound.is_on}
      on.click={commands.run(:sound)}
    >
      <Icon name={if sound.is_on { icons.volume_2 } else { icons.volume_x }}/>
    </button>
  </header>
}
