// The screen on which a maker plays their draft.
import icons { Icon }
import ../state/bench
import ../state/commands
import ../workshop/remarks
import ../workshop/title
import ./caption { Caption }
import ./panel { Gauges, Score, Tools }
import ./playfield { Playfield }
import ./share { ShareButton }

pub view Trial() {
  <main class="game">
    <section class="brief">
      <p class="eyebrow">"Workshop · Trying"</p>
      <h2 dir="auto">{title.shown(bench.draft.title)}</h2>
      <p class="tip">{remarks.trial_tip(bench.draft.board)}</p>
    </section>
    <div class="stage">
      <Playfield/>
      <Caption/>
    </div>
    <aside>
      <Score label="Your best" target={bench.draft.win?.size}/>
      <Tools/>
      <div class="pair launch">
        <button class="whole" on.click={commands.run(:put_cups)}>
          <Icon name={icons.circle_dot}/>"Put the cups here"
        </button>
        <button on.click={commands.run(:workshop)}><Icon name={icons.arrow_left}/>"Go back"</button>
        <ShareButton/>
      </div>
      <Gauges/>
    </aside>
  </main>
}
