# Pull the Peg

A geometric puzzle on a pegboard. Pull a peg, and each rubber band that leaned on it snaps tight,
flicking the beads that it sweeps one hole along. Land every bead in a cup, in as few moves as you
can. There are eighteen set puzzles, and each number from 19 to 9999 generates another. In the
Workshop you can make your own, and send it by link.

It's written in Stet, whose pages are experimental. It has only been tried in Chromium.

    stet run --watch    # serves the page, and prints its address
    stet test           # needs Node 22.15 or later, and Chromium
    stet prove
    stet release        # writes the site to site/dist

After a change to the rules, the solver or the generator, check that all 9999 numbers still mean the
same puzzles, by `stet run slow/every_puzzle.stet`, and that each one's par is exact, by
`stet run slow/every_par.stet`. Each takes up to three minutes.

## Playing

- **Pull:** point at a peg to see its snap, and click to pull it. With a finger, tap once to see and
  again to pull. With a keyboard, use Tab and Enter.
- **Hook:** drag a band onto a brass peg, or press that peg and choose a hook. With the focus on
  that peg, the left and right keys show each hook or why it's refused, and Enter tries it.
- A drag takes the band that's drawn nearest to where it began, and on a tie the one on top. The hook
  buttons reach a band that's hidden under another.
- Where a band is looped right round a peg, so that it crosses itself there, it's drawn as a wide loop
  that stands clear of the peg.
- In a window of 1280 by 800, the board, up to seven hooks and the caption are all in sight. More
  hooks, or a smaller window, may need scrolling. The board stays put as the hooks come and go.
- The second half of a double click or tap on a button never works a control that has appeared in its
  place. Half a second later, that control works as usual.
- While a dialog is open, the page behind it is dimmed, and doesn't scroll.
- Undo and hints are free. A hint's search is limited, so it may give up though a win is left.
- `?` shows the rules and the keys.
- Par earns three stars, and up to two moves more earn two. The browser keeps your best results.
- A half-played game waits while you look at other puzzles. A solved puzzle opens afresh.
- The address names the puzzle, so you can send it to a friend.

## The Workshop

Open it from the list of puzzles, or by `w`. It has your last draft, and can start afresh from an
empty board or from a copy of the open puzzle's starting board.

- **Edit from here** (`e`) is beside the board in any puzzle or try, and works once a move has been
  made. It makes the position on screen the draft, even a solved one. A half-played puzzle waits as
  you left it, and one Undo brings back the earlier draft, with its title and its win.
- **Build:** choose pegs, beads or cups (`1` to `3`), and press a hole to place one, or again to
  remove it. With a keyboard, Tab to the board, and use the arrow keys and Enter.
- **String a band** (`4`): press its pegs in order, and then the first again. Undo takes back a peg,
  and Escape lets go. Beside the board, each band has a slider for its limit and a button to remove it.
- **Try it** (`t`) plays the draft, without hints. Win it, or press "Put the cups here" once you like
  where the beads are.
- **Share** (`s`) gives the link, or says what the draft still needs. The link shows Par if the page
  can settle the fewest moves, and otherwise Maker's best.
- A puzzle that you share or open is kept at the top of the list, under "Your puzzles".

## The rules

The brief is in SPEC.md. Where it's silent, these were decided here.

- Pegs are points on a grid of 9 by 7. A band can have dents, and can cross itself or another band.
  A snap can drag it off a peg that's still standing. On its last peg it hangs, and then drops off.
- The swept area includes the line where the band lands, but not the line that it left.
- A band that sweeps out over a hole and back does strike a bead there, as the preview shows.
- A corner snaps square to the line between its two neighbors, rounded to the nearest of eight
  directions.
- A direction is *forward* for a corner if it heads from the tip toward the line through its two
  neighbors, at any slant. One that's parallel to that line isn't.
- A stretch that's dragged off its peg flicks the way of the corner that dragged it, if that's
  forward for its own corner. Otherwise it takes its own direction, as a pulled corner does. If it
  drags another, it hands on the direction that it really took.
- Corners let go one at a time, those on the pulled peg first. **When several are loose, the first one
  clockwise goes next,** counting from the peg before the corner that has just gone. Where and which
  way round the band was strung make no difference, and nor do the moves that led there.
  - Clockwise is the way in which the band bends more to the right than to the left.
  - The count begins just after the band's rightmost peg, which settles it for a band that goes
    round the pulled peg twice. A band that has no clockwise, such as a figure of eight, is followed
    from that peg toward its neighbor that's further right. Of two in one column, the lower counts.
- If snaps cross a bead in different directions, those are added. The bead stays put if they cancel,
  or if a peg or the rim is in its way. A cup doesn't protect a bead, and any bead fits any cup.
- A bead that would land on one that stays put is a clash too.
- A spare peg is one that no band leans on. A hook takes a move, and moves no beads. It's refused if
  the band would pass another peg, cross itself or make no corner. Where strands of a band share a
  span, a hook takes the one that faces the peg.
- A hook that would overstretch a band is refused, so a band never breaks. Each span's length is
  rounded up to a millionth of the gap between holes.
- A reload or a link opens a fresh board, so a half-played game isn't saved.
- A number always means the same puzzle, since links and saved results have nothing else to go by.
  Every generated puzzle has a par of 4.

**In the Workshop**
- A draft has at most 16 pegs, 6 beads, 6 cups and 4 bands. A cup may lie under a peg or a bead, but
  not under another cup.
- A band goes round two or more different pegs, and runs over no other. Its limit is a whole number,
  from its length rounded up to 20 more, and starts at one more. It presses on the outside of each
  bend, and keeps a peg that it runs straight past on its right. Colors go by the bands' order, so
  removing one changes the colors of those after it.
- A title has up to 40 characters as a reader counts them, so an emoji or a letter with its accents
  is one. It also has to fit in 2000 bytes, which only a pile of accents could miss.
- Starting afresh clears the title and the win. Undo brings back the win that a board had. A reload
  keeps the draft and its win, but not the steps to undo. Tabs share one draft, and an edit in one
  ends the others' tries and clears their steps. A win in one tab's try clears the other tabs' steps
  to undo too.
- "Edit from here" copies the standing pegs, the beads, the cups, and each band with its limit, but
  for any that has dropped off the board. The new draft has no win. It keeps its title in a try, and
  has none if it came from a puzzle.
- Play can leave a band as no draft may have it. The rules for a draft then come first, the rest of
  the position is still copied, and the caption says what's different:
  - A band that hangs on one peg, or goes round a peg twice, is left out.
  - A limit that's more than 20 above its band's rounded length is lowered to that.
  - A band is strung afresh round the same pegs if it's looped right round a peg, makes a figure of
    eight on two, or runs straight past pegs on both of its sides. One that only has such pegs on its
    left is strung the other way round, which counts as the same band.
- The maker's win is their shortest on this board. It ends at the first move that leaves every bead
  in a cup, even if they played on before they put the cups there.
- A draft with no beads, or with every bead in a cup, can be tried but not won. "Put the cups here"
  is refused while the beads fill the holes that they started in.

**Made puzzles**
- A link holds the title, the board and the maker's win, and is checked each time that it's opened.
  It doesn't hold the par. The search for that stops after a fixed amount of work, and not of time,
  so a link shows the same score in every browser.
- A link whose win no longer works is refused, and is left out of "Your puzzles". A saved draft whose
  win no longer works keeps its board and its title, and wants a new win. Saved results are kept.
- Results belong to the board and its limits. The title, the bands' colors, and where and which way
  each was strung make no difference. A copy of a numbered puzzle has results of its own, and
  the maker's win in a try earns no stars.
- "Your puzzles" lists a board once, by the link that was last shared or opened. Choosing one from
  the list doesn't move it. Removing one keeps its result, in case it's opened again.

## What's proved

These hold for every board that can be made or reached, whenever the code returns. They're about the
rules, and not about what the page draws, says or saves.

**Bands**
- Each band is one unbroken loop. It presses on a standing peg at each bend, and runs through none.
- No move changes how many times a band goes round a standing peg, as getting through that peg would.
  The one exception is the peg that's hooked.
- As a corner snaps, it passes no standing peg in the triangle between it and its two neighbors.
- No band is ever over its limit. A snap never lengthens a band, no move changes a limit, and a span
  is never measured as shorter than it is.
- A pull leaves a band as it was, unless that band leaned on the peg.
- A hook is only accepted over a spare peg, with no other peg in the way. It changes nothing but
  that band.

**Beads**
- No hole ever holds two beads, two pegs, or a bead and a peg.
- A bead is struck exactly when it's in the swept area of some band's snap. A pull loses no bead,
  moves only those that are struck, and moves none by more than one hole.
- If a band was clear of a hole, a snap can't lay a span over that hole, or change how many times
  the band goes round it, without sweeping it.
- Every stretch of band pushes forward for its own corner, whether it was pulled or dragged.
- A dragged stretch pushes the same way as the last neighboring corner that swept any area, if that's
  forward for it. Otherwise it pushes its own way.
- A band flicks a bead in any hole just as it would if it ran the other way round.
- If all that strike a bead push one way, it's sent that way. It takes that step unless a peg or the
  rim is in the way.
- Pulling a standing peg is refused exactly when two beads would end in one hole, and the holes that
  are reported as clashes are exactly those. A refused pull or hook changes nothing.

**Drafts and links**
- A draft is always a lawful board, so all that's above holds on it. It has no more pieces than are
  allowed, and no two cups in a hole. Each band goes round two or more different pegs, and has a
  whole limit that's at most 20 above its rounded length.
- A refused edit changes nothing. Changing a piece or a limit drops the maker's win, and a new title
  doesn't. A win that's kept always wins on the draft as it stands.
- "Edit from here" gives a draft with the position's pegs, beads and cups, and no win. Unless it
  reports a difference, the bands still on the board keep their shapes and limits too. One may
  be strung the other way round.
- Any link that opens, whoever wrote it, is a lawful draft, with as many cups as beads and a bead that
  isn't in one. It can be won in the number of moves that it's given.
- That number is only marked as par if no shorter win can be made from the moves on offer. That every
  lawful move is on offer is only tested.
- Once a link has been read as a draft with a win and as many cups as beads, it opens.

**The solver,** which finds hints, only takes two positions as one if they have the same pegs, beads
in the same holes, and bands that are wound the same way.

## What's only tested

- **That the code always returns.**
- **The order in which a band winds round the pegs.** The proof counts laps round each peg alone, so
  it would miss two passes through one peg that cancel. Random games on tangled bands are compared
  with a separate model of winding, which wouldn't. That model checks the count of laps too.
- **That the swept area is no larger than it should be.** In random tangles, each corner sweeps
  just the holes that the model says it has to cross. So does a whole snap, for random bands that
  start as a plain loop, and in every position of puzzles 6 and 13. But a band that goes round
  the pulled peg twice can sweep out over a hole and back, even if it doesn't cross itself.
- **The geometry that the proofs share with the code,** which says whether a band presses on a peg,
  and whether a hole is on a span or in a corner's triangle. The model checks the first and the
  last, and the second has examples.
- **The rest of a flick's direction:** that a corner's own direction is the nearest to square, and
  how different directions add up. These have examples, and the rounding is compared with angles.
- **The rest of "bands that lie the same way play the same".** In random games, each band is reversed
  and listed from another peg. Every pull has to flick every hole as before, and every pull and hook
  has to leave the bands lying alike, or be refused for the same reason. That it's the clockwise
  corner which goes first has examples.
- **That lawful hooks are accepted, and that none makes a band cross itself.** Random games fold a
  band up, and each hook is compared with a model that counts crossings. A drag is compared with the
  button for the same span. That lawful boards are accepted has only examples.
- **Hints, and a numbered puzzle's par.** The solver is compared with a plain search of every position on small random
  boards, and so is the hint for every position of puzzles 1, 2, 7 and 13. Random games check that
  positions which it takes as one do play alike. A plain search confirms par for the set puzzles
  and a few generated ones, and slow/every_par.stet runs it on all 9999.
- **That a link holds the draft that was shared.** Random drafts are written and read back, and are
  refused if they're cut short at any point. One link's bytes are pinned.
- **That an edit does what was asked, and is only refused for the reason given.** These have
  examples, and random bands are compared with the model. The title's limit, and which boards share
  a result, have examples too.
- **That any position can be made a draft, and that a band is only changed where it has to be.** Each
  kind of difference has an example, and so does what the caption says of it. In random games, each
  position's draft is saved and read back. If no difference is reported, each pull has to send the
  beads to the same holes as in the game, and each peg has to offer as many hooks.
- **That the search settles a made puzzle's par.** It does for each set puzzle's own solution, and for
  small random boards if it's given enough effort. Its time was measured by hand, in Chromium: the
  slowest of 24 of the fullest boards took under 0.7 seconds to open.
- **What each number means.** The tests pin the set puzzles, 182 generated ones and the cups of 17
  more, and the slow check pins them all.
- **Which band a drag takes.** In random games, and in the page, each press is compared with the
  bands' SVG paths, read back by separate code.
- **That a band is drawn as it's wound.** In random tangles, its path has to go round each peg as often
  as the model says, and show each loop clear of the peg's head.
- **All that the page draws, says and saves.** Page tests play each set puzzle, and try the mouse,
  touch and the keyboard, in the Workshop too. They double-click and double-tap buttons that leave
  another control in their place. They measure the layout with one to seven hooks on offer, in a
  browser that draws no scrollbars. No test listens to the sounds, and the dimming behind a dialog
  was checked by hand.

## The code

| In site/src | What it has |
|-|-|
| rules/ | The game, in whole numbers. Read sweep, wrap, band and board, in that order, and then hook and strands. shape has the words that claims use, and wins settles a made puzzle's par |
| rules/proofs/ | The lemmas behind those claims, which never run |
| puzzles/ | The set puzzles, the generator, the hints, and the checks of par and of what each number means |
| workshop/ | Made puzzles. Read layout, draft, code and made, in that order. position makes a draft from the middle of a game |
| drawing/ | The curves of bands, and which one a press takes, in floats that never decide a rule |
| state/ | The game in play, what the player has in hand, the draft on the bench, saved results, sound, and the guard against double presses |
| views/ | The markup and the SVG, which site/styles dresses |

The page uses Stet's look, icons, dialog, tooltips, shortcuts and undo. It leaves out toasts, since a
refusal has to stay beside the board for as long as its clash is marked. It leaves out tabs for
the Workshop's tools, which have no panels, and list_keys for its holes, which aren't in one line.
