// What a link shows if it can't be opened.
import icons { Icon }
import ../state/commands
import ../state/progress

pub view BadLink() {
  live number = progress.first_unsolved(1)

  <main class="bad-link">
    <Icon name={icons.unlink}/>
    <h2 role="alert">"This link isn't a puzzle that can be played."</h2>
    <p>"It may have been cut short on its way. Ask its maker to send it again."</p>
    <div class="row">
      <button class="primary" on.click={commands.open_puzzle(@number)}>
        "Play puzzle {@number}"
      </button>
      <button on.click={commands.run(:puzzles)}>"Choose a puzzle"</button>
    </div>
  </main>
}
