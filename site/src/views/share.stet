// The button that shares the draft, and the dialog that shows its link.
import icons { Icon }
import ../state/bench
import ../state/commands
import ../state/screen
import ../state/sharing { Shared }
import ../words
import ../workshop/remarks
import ./parts { Popup }
import ./picker { Thumbnail }

pub view ShareButton() {
  live lacks = bench.draft.lacks()

  <button
    class.primary={@lacks.is_empty()}
    aria-describedby="readiness"
    on.click={commands.run(:share)}
  >
    <Icon name={icons.link}/>"Share"
  </button>
  <p id="readiness" class.ready={@lacks.is_empty()}>{remarks.readiness(@lacks)}</p>
}

pub view Share() {
  <Popup title="Share your puzzle">
    <div class="share">
      if sharing.shared is some(shared) { <Link shared={shared}/> } else { <NotReady/> }
    </div>
  </Popup>
}

view NotReady() {
  <p>{remarks.readiness(bench.draft.lacks())}</p>
  <footer>
    <p>"In a try, “Put the cups here” gives each bead a cup, and counts as your win."</p>
    if screen.current == :building {
      <button class="primary" autofocus on.click={commands.run(:try_draft)}>"Try it now"</button>
    }
  </footer>
}

view Link(shared: Shared) {
  var note = "The link holds the whole puzzle, and opens in any browser."

  <figure>
    <Thumbnail board={shared.puzzle.board}/>
    <figcaption>
      <h3 dir="auto">{shared.puzzle.title}</h3>
      <p>"{words.par_label(shared.puzzle)} {shared.puzzle.par()}"</p>
    </figcaption>
  </figure>
  <div class="address">
    <input aria-label="Link" readonly value={shared.link}/>
    <button
      class="primary"
      autofocus
      on.click={
        is_copied = await Clipboard.write(shared.link)
        @note = if is_copied {
          "Copied."
        } else {
          "This browser wouldn’t copy it. Copy it from the field."
        }
      }
    >
      "Copy link"
    </button>
  </div>
  <footer>
    <p role="status">{@note}</p>
    <button on.click={commands.open_made(shared.code)}>"Play it"</button>
  </footer>
}
