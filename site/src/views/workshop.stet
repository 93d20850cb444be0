// The screen on which a puzzle is built.
import icons { Icon }
import ../rules/band { Band }
import ../rules/grid { Hole, length_unit }
import ../state/bench
import ../state/commands
import ../state/game
import ../words
import ../workshop/layout { least_limit, most_slack }
import ../workshop/remarks
import ../workshop/tool { Tool, all_tools }
import ./drafting { DraftBoard }
import ./pieces { PegHead }
import ./share { ShareButton }

pub view Workshop() {
  <main class="game workshop">
    <section class="brief">
      <h2 class="eyebrow">"Workshop"</h2>
      <input
        aria-label="Title"
        placeholder="Untitled"
        dir="auto"
        autocomplete="off"
        value={bench.draft.title}
        on.input={bench.retitle(value)}
        on.change={bench.end_undo_step()}
      />
      <div class="tools" role="group" aria-label="Pieces">
        for tool in all_tools key tool.name() { <ToolButton tool={tool}/> }
      </div>
    </section>
    <div class="stage">
      <DraftBoard/>
      <DraftCaption/>
    </div>
    <aside>
      <div class="pair">
        <button disabled={not bench.can_undo} on.click={commands.run(:undo)}>
          <Icon name={icons.undo_2}/>"Undo"
        </button>
        <button disabled={not bench.can_redo} on.click={commands.run(:redo)}>
          <Icon name={icons.redo_2}/>"Redo"
        </button>
      </div>
      <div class="pair launch">
        <button on.click={commands.run(:try_draft)}><Icon name={icons.play}/>"Try it"</button>
        <ShareButton/>
      </div>
      <Limits/>
      <div class="pair afresh"><FreshStarts/></div>
    </aside>
  </main>
}

pub view FreshStarts() {
  <button on.click={commands.run(:start_empty)}><Icon name={icons.eraser}/>"Empty board"</button>
  <button on.click={commands.run(:start_copy)}>
    <Icon name={icons.copy_plus}/>
    if game.last_opened.number() is some(number) {
      "Copy puzzle {number}"
    } else {
      "Copy open puzzle"
    }
  </button>
}

table label_of(tool: Tool) -> Str {
  :piece(:peg)  => "Pegs"
  :piece(:bead) => "Beads"
  :piece(:cup)  => "Cups"
  :band         => "Bands"
}

view ToolButton(tool: Tool) {
  (count, most) = tool.tally(bench.draft.board)

  <button
    id="tool-{tool.name()}"
    aria-pressed={bench.tool == tool}
    on.click={commands.run(:choose(tool))}
  >
    <svg class="sample" viewBox="-30 -34 60 60" aria-hidden="true">
      match tool {
        :piece(:peg) => <PegHead is_spare={false}/>
        :piece(:bead) => <circle fill="url(#glass)" cy="-5" r="21"/>
        :piece(:cup) => <g class="cup">
          <circle class="rim" cy="-5" r="27"/><circle class="well" cy="-5" r="20"/>
        </g>
        :band => <path class="band-0 band-body" d="M0 -26 L24 16 H-24 Z"/>
      }
    </svg>
    {label_of(tool)}
    <small>"{count}/{most}"</small>
  </button>
}

view DraftCaption() {
  <div class="caption" class.warns={bench.remark?.is_warning == true}>
    <p role="status">{message()}</p>
    if bench.route.last() is some(last) {
      <div class="choices">
        <button
          disabled={bench.route.size < 2}
          on.click={
            bench.close_loop()
            go_back_to(last)
          }
        >
          "Close the loop"
        </button>
        <button
          on.click={
            bench.empty_hands()
            go_back_to(last)
          }
        >
          "Let go"
        </button>
      </div>
    }
  </div>
}

fn go_back_to(hole: Hole) { Window.focus("hole-{hole.name()}") }

fn message() -> Text {
  if bench.remark is some(remark) { return remark.text }
  if bench.route.is_empty() {
    remarks.instruction(bench.tool)
  } else {
    remarks.stringing(bench.route)
  }
}

view Limits() {
  <section class="limits" tabindex="-1">
    <h3 class="eyebrow">"Stretch limits"</h3>
    bands = bench.draft.board.bands

    // The rows are made afresh when one goes, or a double click would take the next for the same.
    for index, band in bands key "{index} of {bands.size}" { <Limit index={index} band={band}/> }
    if bands.is_empty() {
      <p>"Place some pegs, and then choose Bands to string one round them."</p>
    }
  </section>
}

view Limit(index: Int, band: Band) {
  name = words.band_names[index]
  least = least_limit(band)

  <div class="limit band-{index}">
    <span class="name"><span class="swatch"></span>{name}</span>
    <span class="reading">"{words.length_text(band.length())} of {band.limit / length_unit}"</span>
    <button
      id="remove-{name}"
      class="ghost icon small"
      aria-label="Remove the {name} band"
      on.click={
        bench.change(:unstring(index))
        if index < bench.draft.board.bands.size { Window.focus("remove-{name}") }
      }
    >
      <Icon name={icons.trash_2}/>
    </button>
    <div class="slider">
      <small>"{least}"</small>
      <input
        type="range"
        key={least}
        aria-label="Limit of the {name} band"
        min={least}
        max={least + most_slack}
        value={band.limit / length_unit}
        on.input={bench.change(:set_limit(index, value))}
        on.change={bench.end_undo_step()}
      />
      <small>"{least + most_slack}"</small>
    </div>
  </div>
}
