// The dialog that explains the rules.
import widgets/shortcuts
import ../state/commands
import ./parts { Popup }

pub view Help() {
  <Popup title="How to play">
    <p class="goal">
      "Land every bead in a cup, in as few moves as you can. Par is the fewest possible."
    </p>
    <div class="rules">
      <Rule title="Pull a peg">
        "Each band that leaned on it snaps tight against the pegs that are left. Point at a peg, or "
        "tap it once, to see the snap first. From the keyboard, use Tab and Enter."
      </Rule>
      <Rule title="Flick the beads">
        "A bead in the swept area moves one hole, straight or diagonally, square to the line between "
        "the corner’s two neighbors. A stretch that the snap drags off its peg flicks the same way "
        "if that heads toward the line between its own neighbors, and otherwise square to that line. "
        "A peg or the rim stops a bead."
      </Rule>
      <Rule title="Hook a band">
        "A brass peg is spare. Drag a band onto it, or press the peg and choose a hook. The band "
        "can’t pass another peg, cross itself or stretch past its limit. A hook moves no beads. "
        "On a brass peg, the left and right keys show each hook, or why it’s refused."
      </Rule>
      <Rule title="Mind the clash">
        "A pull that would leave two beads in one hole is refused, and the hole is marked. A refused "
        "move costs nothing."
      </Rule>
      <Rule title="On the line">
        "A bead that’s exactly where the band lands is flicked. One that’s exactly under the band as "
        "it leaves isn’t."
      </Rule>
      <Rule title="Two snaps at once">
        "If snaps cross a bead in different directions, those are added, and it still moves just "
        "one hole. Opposite snaps cancel."
      </Rule>
    </div>
    <h3 class="eyebrow">"The Workshop"</h3>
    <div class="rules">
      <Rule title="Build a board">
        "Open the Workshop from the list of puzzles. Choose pegs, beads or cups, and press a hole to "
        "place one, or again to remove it. From the keyboard, use the arrows and Enter. Every edit "
        "can be undone, and the draft is kept."
      </Rule>
      <Rule title="String a band">
        "Choose Bands, press two or more pegs in order, and then the first again. It goes round the "
        "outside of each bend, and keeps a peg that it runs straight past on its right. Its slider "
        "sets how far it can stretch."
      </Rule>
      <Rule title="Try it, and share it">
        "Win your own board, or play a few moves and put the cups where the beads are. With a win "
        "and a cup for each bead, Share gives you a link. If the page can’t settle the par, stars "
        "go by the maker’s best, which you may be able to beat."
      </Rule>
      <Rule title="Start from a position">
        "A move or more into any puzzle or try, “Edit from here” makes the position your draft. If "
        "a draft can’t hold a band as it is, the caption says what was changed or left out. The "
        "puzzle waits, and Undo brings back your earlier draft."
      </Rule>
    </div>
    <h3 class="eyebrow">"Keys"</h3>
    <shortcuts.Sheet commands={commands.all}/>
  </Popup>
}

view Rule(title: Str, children: view()) {
  <div>
    <h3>{title}</h3>
    <p>children()</p>
  </div>
}
