/* The page round the board. */

/* If many choices make the page scroll, its scrollbar mustn't push the board aside. */
html { scrollbar-gutter: stable; background: var(--bench) }

.app {
  /* The board is as large as it can be while its caption fits in the window, with two rows of
     choices. That room is kept when there are none, so the board stays put as they come and go. */
  --choice-height: 2rem;
  --board-width: clamp(26rem, (100dvh - 8.5rem - 2 * var(--choice-height)) * 980 / 780, 66rem);

  display: grid;
  grid-template-columns: minmax(0, calc(var(--board-width) + 22rem));
  place-content: start center;
  min-height: 100dvh;
  padding: 0 1.25rem;
  background: radial-gradient(ellipse at 40% 40%, #21484c, var(--bench) 75%);
  color: var(--cream);
}

:where(.app) :where(h1, h2, h3, p, dl, ul, li) { margin: 0 }

.masthead { display: flex; align-items: center; gap: 0.25rem; height: 4rem }
.masthead h1 { display: flex; align-items: center; gap: 0.6rem; margin-inline-end: auto; font-size: 1.5rem; white-space: nowrap }
.masthead img { width: 1.9rem }

.game {
  display: grid;
  grid-template: "stage brief" auto "stage aside" 1fr / minmax(0, 1fr) 20rem;
  gap: 1.25rem 2rem;
}

.stage { grid-area: stage }
.brief { grid-area: brief }
.game aside { grid-area: aside; display: flex; flex-direction: column; gap: 1rem }

#board {
  display: block;
  width: 100%;
  border-radius: 3.5% / 4.4%;
  outline: none;
  box-shadow: 0 0.35rem 0 #4a2b14, 0 1rem 2rem #0007;
  touch-action: pinch-zoom;
  user-select: none;
  -webkit-user-select: none;
  -webkit-tap-highlight-color: transparent;
}

.eyebrow, .score dt { color: var(--quiet); font: 600 0.75rem/1.5 var(--font-sans); letter-spacing: 0.09em; text-transform: uppercase }
.brief h2 { margin: 0.15rem 0 0.5rem; font: 700 2.25rem/1.15 var(--font-heading) }
/* A made puzzle's title may be one long word, or a pile of accents. */
.brief h2 { overflow: clip; overflow-clip-margin: 0.25rem; overflow-wrap: anywhere }
.tip { min-height: 4.5em; font-size: 1rem; line-height: 1.5 }

.score { display: grid; grid-template-columns: repeat(3, 1fr); gap: 0; padding: 0.75rem 0; border-radius: 0.75rem; background: var(--panel); text-align: center }
.score div { display: block }
.score div + div { border-inline-start: 1px solid var(--line) }
.score dt { padding-inline: 0.4rem; white-space: nowrap }
.score dd { margin: 0; font-size: 1.75rem; font-weight: 700; line-height: 1.2; font-variant-numeric: tabular-nums }

.tools { display: grid; grid-auto-columns: 1fr; grid-auto-flow: column; gap: 0.5rem }
.tools button { flex-direction: column; gap: 0.2rem; height: auto; padding: 0.6rem 0 }
.app button:not(.primary, .ghost, .plain) { border-color: var(--line); background: var(--panel) }
.app button:not(.primary, :disabled):hover { background: var(--line) }

.gauges ul { display: grid; gap: 0.4rem; margin: 0.4rem 0 0; padding: 0 }
.gauges li { display: grid; grid-template-columns: 3.2rem 1fr minmax(4.6rem, auto); align-items: center; gap: 0.6rem; margin: 0 }
.gauges .name { text-transform: capitalize }
.track { height: 0.55rem; border-radius: 1rem; background: #0a1a1c }
.track span { display: block; height: 100%; border-radius: inherit; background: var(--rubber); transition: width 0.2s }
.reading { color: var(--quiet); text-align: end; white-space: nowrap; font-variant-numeric: tabular-nums }
.over .track { outline: 2px solid #ff9aa4; outline-offset: 2px }
.over .reading { color: #ff9aa4; font-weight: 700 }

.legend { display: grid; gap: 0.5rem; padding: 1rem 0 0; border-top: 1px solid var(--line); color: var(--quiet) }
.legend li { display: flex; align-items: center; gap: 0.7rem }
.legend svg { flex: none; width: 1.5rem }
.legend .peg-shadow { display: none }

.caption {
  display: flex;
  flex-wrap: wrap;
  align-items: center;
  place-content: center;
  gap: 0.35rem 0.9rem;
  min-height: 4.9rem;
  margin-top: 1rem;
  padding: 0.4rem 0.9rem;
  border-radius: 0.75rem;
  background: #0c1f21b0;
  font-size: 1rem;
  text-align: center;
}

.caption.warns { background: #5c1520; color: #ffe1e1 }
.caption.victory { background: #14543a; font-size: 1.1rem; font-weight: 600 }
.victory .stars { font-size: 1.9rem }

.stars, .stars span { display: inline-flex; gap: 0.1em }
.stars svg { width: 1em; height: 1em; color: #6b8d8d }
.stars .earned svg { color: var(--gold); fill: var(--gold) }

/* The choices come first, so that they stay put when the words about them change length. */
.caption:has(.choices) { align-content: start }
.choices { order: -1; display: flex; flex-basis: 100%; flex-wrap: wrap; justify-content: center; gap: 0.4rem }
/* In a window of 1280 by 800, four fit in a row, whatever the font. */
.choices button { height: var(--choice-height); max-width: 10.5rem; padding-inline: 0.6rem; font-size: min(1em, 0.875rem); white-space: nowrap }
.swatch { flex: none; width: 0.85rem; height: 0.85rem; border: 3px solid var(--rubber); border-radius: 50% }

.bad-link { display: grid; justify-items: center; gap: 1rem; padding: 18dvh 0 2rem; text-align: center }
.bad-link > svg { width: 3.5rem; height: 3.5rem; color: var(--gold) }
.bad-link h2 { font: 700 1.9rem/1.2 var(--font-heading) }
.bad-link p { color: var(--quiet); font-size: 1rem }

@media (pointer: coarse) {
  .app { --choice-height: 2.75rem }
}

@media (width < 52rem) and (orientation: portrait), (width < 40rem) {
  .app { padding: 0 0.6rem 1.5rem }
  .masthead { height: 3.25rem }
  .masthead h1 { font-size: 1.15rem }
  .game { grid-template: "brief" "stage" "aside" / minmax(0, 1fr); gap: 0.6rem }
  .game aside { gap: 0.6rem }
  .brief h2 { margin: 0 0 0.2rem; font-size: 1.5rem }
  .tip, .caption { font-size: 0.9rem }
  .tip { min-height: 3em }
  #board .rank { font-size: 25px }
  .score { padding: 0.4rem 0 }
  .score dd { font-size: 1.3rem }
}

/* On a phone that's held sideways, the caption moves beside the board. */
@media (height < 30rem) and (width >= 40rem) {
  .app { --board-width: calc((100dvh - 3.6rem) * 980 / 780) }
  .masthead { height: 2.75rem }
  .masthead h1, .brief h2 { margin-block: 0; font-size: 1.2rem }
  .game { grid-template: "stage brief" auto "stage caption" auto "stage aside" 1fr / minmax(0, 1fr) 21rem; gap: 0.5rem 1rem }
  .stage { display: contents }
  #board { grid-area: stage; position: sticky; top: 0.5rem }
  .caption { grid-area: caption; min-height: 3.4rem; margin: 0 }
  .tip { min-height: 0 }
  .tip, .caption { font-size: 0.85rem }
  .tools { order: -1 }
}
