# Reviews

## 2027-01-09, of commit 91593bf

Each case below was seen in the built page, in Chromium.

### Bugs, worst first

**1. "Edit from here" says "Copied the position.", but the draft plays differently.**
- Input: open `?puzzle=2116`. Pull B5, press D5 and choose "Hook red A7–I5". Pull A7, and undo that.
  Press "Edit from here", then "Try it", and pull A7.
- Right: the beads go where they did in the puzzle, which is F4 → G3, G3 → H2 and F5 → G6. The
  ticket makes the position on screen the draft, and README.md says that the caption names anything
  that's different.
- Seen: the caption names no difference, and the try gives F4 → G5, G3 → H4 and F5 → G6. Two beads
  go down that went up.
- Another: in puzzle 2202, pull H1 and choose "Hook green A2–F6" at D4. Pulling A2 then sends
  F4 → G3. In the copy it's refused, with a clash in G5.
- It's rare. A search of the first few moves of puzzles 1 to 2500 found it in six, and in none of the
  set puzzles.

**2. The same band flicks a bead another way if it was strung the other way round.** The two boards
then have different pars, but share their stars and their place in "Your puzzles".
- Input: on an empty board, place pegs at C1, B5, F5, F6 and H7, a bead at D4 and a cup at D3. String
  the band F5, C1, B5, F6, H7, try it, and pull H7. Do the same with the band F5, H7, F6, B5, C1.
- Right: one answer for both. It's the same plain loop, and nothing on the board shows which way it
  runs. README.md only lets that matter for a band that goes round the pulled peg twice. It calls a
  reversed band "the same band", and says that the way it was strung makes no difference to results.
- Seen: the first gives D4 → D3, and wins. The second gives D4 → C4.
- Their links are `?made=AQUCJSkyPQEeARUBBSkCJTI9FANPbmU9gA` ("One", Par 1) and
  `?made=AQUCJSkyPQEeARUBBSk9MiUCFANUd28yPYA` ("Two", Par 2). Solve One, and open Two. One is gone
  from "Your puzzles", and Two has three stars without being played, for a win that doesn't work on it.
- Of about 190,000 random drafts with one band, 23 had a first pull that differed like this.

**3. A double click on "Put the cups here" changes a limit, and drops the win.** This one is small.
- Input: at 1280 by 800, place pegs at A6, E1 and I6, a band round them, and a bead at E3. Try it,
  pull E1, and double-click the middle of "Put the cups here".
- Right: the band still reads 20.9 of 22, and the draft is "Ready to share.", as after one click.
  The maker asked for no other edit.
- Seen: it reads 20.9 of 31, and "needs a win on this board". The caption gives the new limit, and
  Undo mends it. It's the same at 1366 by 768 and 1920 by 1080. With two bands, a double click on
  "Go back" changes the green one's limit.

### For the owner to decide

These are gaps that README.md names, or choices that may be deliberate.

- **Should a draft be able to hold every band that play can leave?** The ticket copies "each band"
  that hasn't dropped off. In puzzle 10, pull A2, choose "Hook red C4–C7" at F5, and pull I2. That's
  one pull from par, but "Edit from here" leaves out the only band, so the copy can't be won. Puzzle
  2 loses its only band after pulling I4. Puzzle 9, after pulling H2, loses a hanging band that could
  still be hooked. The caption does say so each time.
- **Should a replaced draft be safer?** `e` is next to `r` for Restart, and replaces the draft without
  asking. Only Undo has the earlier one, and a reload then loses it for good. So does winning a try
  in a second tab, though README.md only says that of an edit there.
- **Should "Your puzzles" lose an entry so easily?** Remove has no undo and doesn't ask. A friend's
  link to the same board replaces your own title and link. Once the draft has moved on, that entry
  may be the maker's only copy.
- **Should a solved puzzle wait too?** Solve puzzle 1, press "Edit from here", and open it again. It's
  a fresh board, though README.md says that "the puzzle waits as you left it". The ticket only asks
  that of a half-played one.

### What else was tried, and held

- 65 random made puzzles, up to the fullest, showed the same par in the page as in a native build,
  and opened in under 0.3 seconds. For 45 of them, that build's solution was played in the page, and won.
  The slowest of four hints on boards of 16 pegs took about a second.
- In up to 40,000 positions of each set puzzle, no bead went against every stretch that struck it,
  and "Edit from here" never panicked.
- A link cut short at each character, or with a false win or limit, was refused. Stray parameters,
  and puzzle numbers out of range, did no harm.
- Titles with markup, a byte order mark, half an emoji, 45 characters or 1500 accents came through a
  reload and a link as they should.
- Two tabs shared a draft, and an edit in one ended the other's try. Full storage gave a warning.
  `e` and `z` did nothing behind a dialog. A drag made a hook that could be copied and won, and a
  draft was built and tried by touch at a phone's size.
- Not tried: other browsers, sound, and the two slow checks.

## 2027-01-09, a second review, of commit 85ba695

This one looked where the first didn't: at dragging, drawing, hints, sound and small screens. The code
is the same, so the bugs above are still open. Each case was seen in the built page, in Chromium.

### Bugs, worst first

**4. Dragging one band hooks another.**
- Input: open `?puzzle=82`, and pull E4 and I5. The hint is "hook the red band over H2, from F1–G5".
  Press on the red band halfway between F1 and G5, and drag it onto H2.
- Right: red is hooked, and reads 15.4 of 18, as it does after the button "Hook red F1–G5". README.md
  and the help say to drag a band onto a brass peg, and offer that button as another way to do it.
- Seen: green is hooked, and goes from 17.5 to 18.8 of 20. Red stays at 14.1, and the move counts.
  It's the same a quarter of the way from either end, and with a finger on a phone's screen.
- It can refuse a lawful hook too. In puzzle 247, pull A1, and drag red's span F6–H2 onto F2, as the
  hint says. Red is drawn well apart from green there, on the side nearer F2. But the caption says
  "Can’t hook the green band over F2: it would overstretch to 18.3, and its limit is 18."
- In 11 of the first 1000 puzzles, the hints call for such a hook, from a span that two bands share.
  They needn't share one, though. On the starting board of puzzle 23, dragging red's span B6–C4
  picks up green.

**5. A band that's looped right round a peg is drawn with no loop,** so a hook is refused for a reason
that can't be seen. This one is rare.
- Input: copy puzzle 13, add a peg at A7, and try it. Pull A3, C7 and I3. Then drag the span E4–G7
  onto A7.
- Right: the picture shows that the band goes all the way round E4, since that decides the move. A
  player has only the picture to plan by.
- Seen: a plain triangle round E1, G7 and E4, and "Can’t hook the red band over A7: it would cross
  itself." Press "Edit from here" and "Try it". The band's SVG path is exactly the same, and the same
  drag is now accepted.
- Puzzle 13 itself shows that triangle after the same three pulls. There, "Edit from here" says that
  it restrung a band which looks no different.

**6. On a screen 320 pixels wide, the "Puzzles" button is drawn over the page's name.** This one is small.
- Input: open any puzzle at 320 by 568, with a touch screen.
- Right: both can be read, as they can from a width of 340.
- Seen: the button's icon covers the end of "Pull the Peg".

### For the owner to decide

- **Should a hint give up one move from the start of a set puzzle?** In puzzle 17, pull A4, and ask for
  a hint. It says "No win turned up in a quick search. Undo a move, and ask again." But the puzzle's
  own six moves still win from there, for two stars. It gives up after 30 of the 52 first moves of
  puzzles 14, 16, 17 and 18, and at least 16 of those can be won. README.md doesn't say that a hint
  may give up.
- **Should typing in a full title drop its end?** With 40 characters, each one that's typed at the
  front removes the last. The caption gives the limit, but doesn't say that anything was lost.

### What else was tried, and held

- Both slow checks pass.
- 150 random games were played in the page by the keyboard. After each of their 894 moves, the beads and
  the drawn bands were as in a native build.
- In a native build, random games on 20,000 tangled drafts made 284,000 moves, with no panic or hang.
  Each position could be copied, saved and read back, and "Put the cups here" gave a win
  whenever it was accepted.
- About 17,000 drawings of a band at rest were compared with how it winds round each peg. They
  differed at 29 pegs, as in bug 5. Those were in tangled drafts and in puzzle 13.
- The hints of nine set puzzles with hooks, and of puzzles 19 to 69, were followed by dragging the
  middle of each span. All won but two: in 14 the middle is on a peg, and in 61 it's under the green band.
- Of 573 tangled made puzzles, the six slowest in a native build took at most 0.5 seconds to open in
  the page, and 1.3 seconds for a hint.
- A double click, a double tap or a held Enter on Remove took one entry from "Your puzzles". A double
  click on a puzzle's tile, or on "Edit from here", did no more than one click.
- The browser's Back button came back to the newest draft, with no stale Undo. A limit over 100, and a
  title typed through an input method, were shown as they should be.
- Pulls and wins started their notes, and none while muted, even after a reload. Nothing scrolled
  sideways at ten sizes from 320 to 2560 pixels wide.
- Not tried: other browsers, a screen reader, and listening to the sounds.
