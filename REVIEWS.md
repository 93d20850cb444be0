# Reviews

## 2027-01-09, of commit 91593bf

Each case below was seen in the built page, in Chromium.

### Bugs, worst first

**1. "Edit from here" says "Copied the position.", but the draft plays differently.**
- Input: open `?puzzle=2116`. Pull B5, press D5 and choose "Hook red A7–I5". Pull A7, and undo that.
  Press "Edit from here", then "Try it", and pull A7.
- Right: the beads go where they did in the puzzle, which is F4 → G3, G3 → H2 and F5 → G6. The
  ticket makes the position on screen the draft, and README.md says that the caption names anything
  that's different.
- Seen: the caption names no difference, and the try gives F4 → G5, G3 → H4 and F5 → G6. Two beads
  go down that went up.
- Another: in puzzle 2202, pull H1 and choose "Hook green A2–F6" at D4. Pulling A2 then sends
  F4 → G3. In the copy it's refused, with a clash in G5.
- It's rare. A search of the first few moves of puzzles 1 to 2500 found it in six, and in none of the
  set puzzles.

**2. The same band flicks a bead another way if it was strung the other way round.** The two boards
then have different pars, but share their stars and their place in "Your puzzles".
- Input: on an empty board, place pegs at C1, B5, F5, F6 and H7, a bead at D4 and a cup at D3. String
  the band F5, C1, B5, F6, H7, try it, and pull H7. Do the same with the band F5, H7, F6, B5, C1.
- Right: one answer for both. It's the same plain loop, and nothing on the board shows which way it
  runs. README.md only lets that matter for a band that goes round the pulled peg twice. It calls a
  reversed band "the same band", and says that the way it was strung makes no difference to results.
- Seen: the first gives D4 → D3, and wins. The second gives D4 → C4.
- Their links are `?made=AQUCJSkyPQEeARUBBSkCJTI9FANPbmU9gA` ("One", Par 1) and
  `?made=AQUCJSkyPQEeARUBBSk9MiUCFANUd28yPYA` ("Two", Par 2). Solve One, and open Two. One is gone
  from "Your puzzles", and Two has three stars without being played, for a win that doesn't work on it.
- Of about 190,000 random drafts with one band, 23 had a first pull that differed like this.

**3. A double click on "Put the cups here" changes a limit, and drops the win.** This one is small.
- Input: at 1280 by 800, place pegs at A6, E1 and I6, a band round them, and a bead at E3. Try it,
  pull E1, and double-click the middle of "Put the cups here".
- Right: the band still reads 20.9 of 22, and the draft is "Ready to share.", as after one click.
  The maker asked for no other edit.
- Seen: it reads 20.9 of 31, and "needs a win on this board". The caption gives the new limit, and
  Undo mends it. It's the same at 1366 by 768 and 1920 by 1080. With two bands, a double click on
  "Go back" changes the green one's limit.

### For the owner to decide

These are gaps that README.md names, or choices that may be deliberate.

- **Should a draft be able to hold every band that play can leave?** The ticket copies "each band"
  that hasn't dropped off. In puzzle 10, pull A2, choose "Hook red C4–C7" at F5, and pull I2. That's
  one pull from par, but "Edit from here" leaves out the only band, so the copy can't be won. Puzzle
  2 loses its only band after pulling I4. Puzzle 9, after pulling H2, loses a hanging band that could
  still be hooked. The caption does say so each time.
- **Should a replaced draft be safer?** `e` is next to `r` for Restart, and replaces the draft without
  asking. Only Undo has the earlier one, and a reload then loses it for good. So does winning a try
  in a second tab, though README.md only says that of an edit there.
- **Should "Your puzzles" lose an entry so easily?** Remove has no undo and doesn't ask. A friend's
  link to the same board replaces your own title and link. Once the draft has moved on, that entry
  may be the maker's only copy.
- **Should a solved puzzle wait too?** Solve puzzle 1, press "Edit from here", and open it again. It's
  a fresh board, though README.md says that "the puzzle waits as you left it". The ticket only asks
  that of a half-played one.

### What else was tried, and held

- 65 random made puzzles, up to the fullest, showed the same par in the page as in a native build,
  and opened in under 0.3 seconds. For 45 of them, that build's solution was played in the page, and won.
  The slowest of four hints on boards of 16 pegs took about a second.
- In up to 40,000 positions of each set puzzle, no bead went against every stretch that struck it,
  and "Edit from here" never panicked.
- A link cut short at each character, or with a false win or limit, was refused. Stray parameters,
  and puzzle numbers out of range, did no harm.
- Titles with markup, a byte order mark, half an emoji, 45 characters or 1500 accents came through a
  reload and a link as they should.
- Two tabs shared a draft, and an edit in one ended the other's try. Full storage gave a warning.
  `e` and `z` did nothing behind a dialog. A drag made a hook that could be copied and won, and a
  draft was built and tried by touch at a phone's size.
- Not tried: other browsers, sound, and the two slow checks.
