# Pull the Peg

Pull the Peg is a web page for people who like geometric puzzles. Rubber bands are stretched round
the pegs of a board. Pull a peg, and each band that leaned on it snaps tight, flicking the beads that
it sweeps one hole along. The aim is to land every bead in a cup, in as few moves as you can.

There are eighteen set puzzles, and each number from 19 to 9999 generates another. In the Workshop
you can make your own, and send it to a friend by link.

## A first game

The page is written in Stet. Run this in the project's folder, with Node 22.15 or later, and open the
address that it prints.

    stet run --watch

A first visit shows puzzle 1, "First Snap", which is also at `?puzzle=1`. Here the band goes round the
pegs marked `O`. Each `o` is a spare peg, each `*` is a bead, and each `u` is a cup.

       A B C D E F G H I
    1  . . . . O . . . .
    2  . . . . . . . . .
    3  . . . o * u . . .
    4  . . . . . * u . .
    5  . . . . . . o . .
    6  O . . . . . . . O
    7  . . . . . . . . .

1. Point at the top peg, E1. The board shades the area that the band would sweep, and the caption
   under it says "Pull E1: E3 → E4, F4 → F5."
2. Click that peg. The band snaps down until it catches on D3, and both beads move down a hole.
3. Click the peg at A6. The band sweeps both beads into their cups. You earn three stars, and the
   caption says "Solved in 2 moves. Nobody can do it in fewer!"

Press `?` in the page to see the rules and all the keys.

## The rules

The owner's brief is in SPEC.md. The rules here fill in what it leaves open.

### Pulling

Point at a peg to see its snap, and click to pull it. With a finger, tap once to see and again to
pull. With a keyboard, use Tab and Enter.

- Pegs are points on a grid of 9 by 7. A band can have dents, and can cross itself or another band.
  Where it's looped right round a peg, it's drawn as a wide loop that stands clear of the peg.
- A snap can drag a band off a peg that's still standing. On its last peg a band hangs, and then it
  drops off.
- A bead is struck if it's in the swept area, even where the band sweeps out over it and back. That
  area includes the line where the band lands, but not the line that it left.
- A corner snaps square to the line between its two neighbors, rounded to the nearest of eight
  directions.
- A stretch that's dragged off its peg flicks the way of the corner that dragged it, if that's
  *forward* for its own corner. Forward means from the tip toward the line through its two neighbors,
  at any slant but parallel. Otherwise the stretch takes its own direction, as a pulled corner does.
  If it drags another, it hands on the direction that it really took.
- Corners let go one at a time, those on the pulled peg first. When several are loose, the first one
  clockwise goes next, counting from the peg before the corner that has just gone. Where and which
  way round the band was strung make no difference, and nor do the moves that led there.
  - Clockwise is the way in which the band bends more to the right than to the left.
  - The count begins just after the band's rightmost peg, which settles it for a band that goes
    round the pulled peg twice. A band that has no clockwise, such as a figure of eight, is followed
    from that peg toward its neighbor that's further right. Of two in one column, the lower counts.
- If snaps cross a bead in different directions, those are added. The bead stays put if they cancel,
  or if a peg or the rim is in its way. A cup doesn't protect a bead, and any bead fits any cup.
- A pull is refused, with the clash shown, if two beads would end in one hole, even if one stays put.

### Hooking

A spare peg is one that no band leans on, and is drawn in brass. To hook a band over it, drag the
band there, or press the peg and choose a hook. With the focus on that peg, the left and right keys
show each hook or why it's refused, and Enter tries it.

- A hook takes a move, and moves no beads.
- It's refused if the band would pass another peg, cross itself, make no corner or stretch past its
  limit, so a band never breaks. Each span's length is rounded up to a millionth of the gap between
  holes.
- A drag takes the band that's drawn nearest to where it began, and on a tie the one on top. The hook
  buttons reach a band that's hidden under another.
- Where strands of one band share a span, a hook takes the one that faces the peg.

### Stars, hints and saved games

- Par is the fewest moves that can win, and is 4 for every generated puzzle. Par earns three stars, up
  to two moves more earn two, and any other win earns one. The browser keeps your best results.
- Undo and hints are free. A hint's search is limited, so it may give up though a win is left.
- A half-played game waits while you look at other puzzles or use the Workshop, but it isn't saved. A
  reload or a link opens a fresh board, and so does going back to a solved puzzle.
- The address names the puzzle, so you can send it to a friend. A number always means the same
  puzzle, since links and saved results have nothing else to go by.

### The page

- In a window of 1280 by 800, the board, up to seven hooks and the caption are all in sight. More
  hooks, or a smaller window, may need scrolling. The board stays put as the hooks come and go.
- The second half of a double click or tap on a button never works a control that has appeared in its
  place. Half a second later, that control works as usual.
- While a dialog is open, the page behind it is dimmed, and doesn't scroll.

One bug is known. On a touch screen 320 pixels wide, the Puzzles button covers the end of the page's
name. Stet's pages are experimental, and this one has only been tried in Chromium.

### Building a draft

Open the Workshop from the list of puzzles, or by `w`. It has your last draft. You can start afresh
from an empty board or from the open puzzle's starting board, which clears the title and the win.

- Choose pegs, beads or cups (`1` to `3`), and press a hole to place one, or again to remove it. With
  a keyboard, Tab to the board, and use the arrow keys and Enter.
- A draft has at most 16 pegs, 6 beads, 6 cups and 4 bands. A cup may lie under a peg or a bead, but
  not under another cup.
- To string a band (`4`), press two or more different pegs in order, and then the first again. Undo
  takes back a peg, and Escape lets go. A band may run over no other peg. It presses on the outside
  of each bend, and keeps a peg that it runs straight past on its right.
- Each band has a slider for its limit, which is a whole number from its length rounded up to 20
  more, and starts at one more. Each has a button to remove it too. Colors go by the bands' order, so
  removing one changes the colors of those after it.
- A title has up to 40 characters as a reader counts them, so an emoji or a letter with its accents
  is one. It also has to fit in 2000 bytes, which only a pile of accents could miss.
- Undo brings back an earlier draft with its title and its win. A reload keeps the draft and its win,
  but not the steps to undo.
- Tabs share one draft. An edit in one tab ends the others' tries, and an edit or a win clears their
  steps to undo.

### Editing from a position

Once a move has been made in any puzzle or try, "Edit from here" (`e`) makes the position on screen
the draft, even a solved one. That's one step to undo.

- It copies the standing pegs, the beads, the cups, and each band that's still on the board, with its
  limit. The new draft has no win. It keeps its title in a try, and has none if it came from a puzzle.
- Play can leave a band as no draft may have it. The rules for a draft then come first, the rest of
  the position is still copied, and the caption says what's different:
  - A band that hangs on one peg, or goes round a peg twice, is left out.
  - A limit that's more than 20 above its band's rounded length is lowered to that.
  - A band is strung afresh round the same pegs if it's looped right round a peg, makes a figure of
    eight on two, or runs straight past pegs on both of its sides. One that only has such pegs on its
    left is strung the other way round, which counts as the same band.

### Trying and sharing

"Try it" (`t`) plays the draft, without hints or stars. Win it, or press "Put the cups here" once you
like where the beads are. "Share" (`s`) then gives the link, or says what the draft still needs.

- The maker's win is their shortest on this board. It ends at the first move that leaves every bead
  in a cup, even if they played on before they put the cups there.
- A draft with no beads, or with every bead in a cup, can be tried but not won. "Put the cups here"
  is refused while the beads fill the holes that they started in.
- A link holds the title, the board and the maker's win, and is checked each time that it's opened.
  It doesn't hold the par, so the page searches for that, and shows Maker's best if it can't settle
  it. The search stops after a fixed amount of work, and not of time, so every browser shows the same.
- A puzzle that you share or open is kept at the top of the list, under "Your puzzles". A board is
  listed once, by the link that was last shared or opened, and choosing it there doesn't move it.
  Removing it keeps its result, in case it's opened again.
- Results belong to the board and its limits. The title, the bands' colors, and where and which way
  each was strung make no difference. A copy of a numbered puzzle has results of its own.
- A link whose win no longer works is refused, and is left out of "Your puzzles". A saved draft whose
  win no longer works keeps its board and its title, and wants a new win. Saved results are kept.

## What's proved

These hold for every board that can be made or reached, whenever the code returns. They're about the
rules, and not about what the page draws, says or saves.

**Bands**
- Each band is one unbroken loop. It presses on a standing peg at each bend, and runs through none.
- No move changes how many times a band goes round a standing peg, but for the one that's hooked. A
  snapping corner passes no standing peg in the triangle between it and its two neighbors.
- No band is ever over its limit. A snap never lengthens a band, no move changes a limit, and a span
  is never measured as shorter than it is.
- A pull leaves a band as it was, unless that band leaned on the peg.
- A hook is only accepted over a spare peg, with no other peg in the way. It changes nothing but
  that band.

**Beads**
- No hole ever holds two beads, two pegs, or a bead and a peg.
- A bead is struck exactly when it's in the swept area of some band's snap. A pull loses no bead,
  moves only those that are struck, and moves none by more than one hole.
- If a band was clear of a hole, a snap can't lay a span over that hole, or change how many times
  the band goes round it, without sweeping it.
- Every stretch of band pushes forward for its own corner. A dragged one pushes the same way as the
  last neighboring corner that swept any area, if that's forward for it, and otherwise its own way.
- A band flicks a bead in any hole just as it would if it ran the other way round.
- If all that strike a bead push one way, it's sent that way. It takes that step unless a peg or the
  rim is in the way.
- Pulling a standing peg is refused exactly when two beads would end in one hole, and the holes that
  are reported as clashes are exactly those. A refused pull or hook changes nothing.

**Drafts and links**
- A draft is always a lawful board, so all that's above holds on it. It has no more pieces than are
  allowed, and no two cups in a hole. Each band goes round two or more different pegs, and has a
  whole limit that's at most 20 above its rounded length.
- A refused edit changes nothing. Changing a piece or a limit drops the maker's win, and a new title
  doesn't. A win that's kept always wins on the draft as it stands.
- "Edit from here" gives a draft with the position's pegs, beads and cups, and no win. Unless it
  reports a difference, the bands still on the board keep their shapes and limits too. One may
  be strung the other way round.
- Any link that opens, whoever wrote it, is a lawful draft, with as many cups as beads and a bead that
  isn't in one. It can be won in the moves that it's given, which are only marked as par if the moves
  on offer make no shorter win. That every lawful move is on offer is only tested.
- Once a link has been read as a draft with a win and as many cups as beads, it opens.

**The solver,** which finds hints, only takes two positions as one if they have the same pegs, beads
in the same holes, and bands that are wound the same way.

## What's only tested

Nothing proves that the code always returns. The rest of this list is checked by examples, and by
random games that are compared with a separate model of bands or with a plain search.

- A band keeps the order in which it winds round the pegs. The proof counts laps round each peg
  alone, so it would miss two passes through one peg that cancel.
- Each corner sweeps only the holes that it has to cross. So does a whole snap, for bands that start
  as a plain loop, but not always for one that goes round the pulled peg twice.
- The geometry that the proofs share with the code is right. It says whether a band presses on a peg,
  and whether a hole is on a span or in a corner's triangle.
- A corner's own direction is the nearest to square, and different directions add up.
- The clockwise corner goes first. A band plays the same from whichever peg it was strung, and hooks
  the same either way round.
- Lawful boards and hooks are accepted, and no hook makes a band cross itself.
- A hint starts a shortest win, a numbered puzzle's par is exact, and each number keeps its meaning.
- An edit does what was asked, and is only refused for the reason given. Titles keep to their limit,
  and the right boards share a result.
- Any position can be made a draft, and a band is only changed where it has to be. A copy that reports
  no difference plays as its position does.
- A link holds the draft that was shared, and is refused if it's cut short.
- The search settles the par of a copy of each set puzzle. Timed by hand, the slowest of 24 of the
  fullest boards opened in under 0.7 seconds.
- A band is drawn as it's wound, and a drag takes the nearest band, and hooks it as its button would.
- The page draws, says and saves the right things. Its tests play the game above and each set puzzle,
  and use the mouse, touch and the keyboard. They measure the layout without scrollbars. No test
  listens to the sounds, and the dimming behind a dialog was checked by hand.

## The code

    stet test       # runs the tests, which need Chromium
    stet prove      # proves the claims
    stet release    # writes the site to site/dist

After a change to the rules, the solver or the generator, check all 9999 puzzles by
`stet run slow/every_puzzle.stet` and `stet run slow/every_par.stet`. Each takes a few minutes.

| In site/src | What it has |
|-|-|
| rules/ | The game, in whole numbers. Read sweep, wrap, listing, band and board, and then hook and strands. shape has the words that claims use, and wins settles a made puzzle's par |
| rules/proofs/ | The lemmas behind the claims |
| puzzles/ | The set puzzles, the generator, the hints, and the checks of par and of what each number means |
| workshop/ | Made puzzles. Read layout, tool, draft, code and made. position makes a draft from the middle of a game |
| drawing/ | Where a band is drawn (outline) and which one a press takes (grip), in floats that never decide a rule |
| state/ | What's being played and what a win there does (subject), its moves (game), the player's aim (hand), the draft (bench) and saved results (progress and shelf) |
| views/ | The markup and the SVG, which site/styles dresses |
| words.stet | What the caption says in a game. The Workshop's sentences are in workshop/remarks |
| page_helpers/ | How the page tests, which lie beside app.stet, open the page, act on it and read it back |

The spec functions, rules/model.tests, drawing/tracing.tests and the plain searches repeat the code
on purpose, so keep each apart from what it checks.

The page uses Stet's look, icons, dialog, tooltips, shortcuts and undo. It leaves out toasts, since a
refusal has to stay beside the board for as long as its clash is marked. It leaves out tabs for
the Workshop's tools, which have no panels, and list_keys for its holes, which aren't in one line.
