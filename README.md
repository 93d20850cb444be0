# Pull the Peg

A geometric puzzle on a pegboard. Pull a peg, and each rubber band that leaned on it snaps tight,
flicking the beads that it sweeps one hole along. Land every bead in a cup, in as few moves as you
can. There are eighteen set puzzles, and each number from 19 to 9999 generates another.

It's written in Stet, whose pages are experimental. It has only been tried in Chromium.

    stet run --watch    # serves the page, and prints its address
    stet test           # needs Node 22.15 or later, and Chromium
    stet prove
    stet release        # writes the site to site/dist

## Playing

- **Pull:** point at a peg to see its snap, and click to pull it. With a finger, tap once to see and
  again to pull. With a keyboard, use Tab and Enter.
- **Hook:** drag a band onto a brass peg, or press that peg and choose a hook.
- Undo and hints are free. `?` shows the rules and the keys.
- Par earns three stars, and up to two moves more earn two. The browser keeps your best results, but
  not a game that's half played. The address names the puzzle, so you can send it to a friend.

## The rules

The brief is in SPEC.md. Where it's silent, these were decided here.

- Pegs are points on a grid of 9 by 7. A band can have dents, and can cross itself or another band.
  A snap can drag it off a peg that's still standing. On its last peg it hangs, and then drops off.
- The swept area includes the line where the band lands, but not the line that it left.
- A corner snaps square to the line between its two neighbors, rounded to the nearest of eight
  directions. A stretch that it drags along goes the same way.
- If snaps cross a bead in different directions, those are added. The bead stays put if they cancel,
  or if a peg or the rim is in its way. A cup doesn't protect a bead, and any bead fits any cup.
- A bead that would land on one that stays put is a clash too.
- A spare peg is one that no band leans on. A hook takes a move, and moves no beads. It's refused if
  the band would pass another peg, cross itself or make no corner.
- A hook that would overstretch a band is refused, so a band never breaks. Each span's length is
  rounded up to a millionth of the gap between holes.

## What's proved

These hold for every board, whenever the code returns. That it always returns is only tested.

- No hole ever holds two beads, or a bead and a peg.
- Every bend of every band is at a standing peg.
- When a corner lets go, the path that's found for it passes none of the standing pegs in that
  corner's triangle, and runs through no standing peg.
- A pull loses no bead, moves none by more than one hole, and moves only those in a swept area. A
  swept bead does take the step that's worked out for it, unless a peg or the rim is in the way.
- Pulling a standing peg is refused exactly when two beads would end in one hole, and the holes that
  are reported as clashes are exactly those. A refused pull or hook changes nothing.
- A hook that's accepted is over a spare peg, has no other peg in its triangle, and leaves the band
  within its limit. It changes nothing but that band. A span is never measured as shorter than it is.

## What's only tested

- **That a band as a whole never gets through a peg.** The proof is about one corner at a time, and
  not about joining the paths up, or about when a band lifts off a peg. So random games on tangled
  bands are compared with a separate model of how a loop winds round pegs.
- **The geometry that the proofs share with the code,** which says what's in a triangle or a swept
  area. That's compared with the same model, for bands that don't cross themselves. A snap's
  direction, and that lawful hooks are accepted, are tested by examples.
- **Par.** A search of every position confirms it for the set puzzles, and for a few generated ones.
- **Hints, and all that the page draws, says and saves.** Page tests play each set puzzle, and try
  the mouse, touch and the keyboard. No test listens to the sounds.

## The code

| In site/src | What it has |
|-|-|
| rules/ | The game, in whole numbers. Read sweep, wrap, band and board, in that order |
| puzzles/ | The set puzzles, the generator and the hints |
| drawing/ | The curves of bands, in floats that never decide a rule |
| state/ | The game in play, what the player has in hand, saved results and sound |
| views/ | The markup and the SVG, which site/styles dresses |

The page uses Stet's look, icons, dialog, tooltips, shortcuts and undo. It leaves out toasts, since a
refusal has to stay beside the board for as long as its clash is marked.
