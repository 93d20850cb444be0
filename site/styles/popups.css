/* The dialogs. */

/* A backdrop doesn't reach the scrollbar's gutter. So that's emptied, and dimmed to match. */
:root { --dimming: 56% }
.popup::backdrop { background: rgb(0 0 0 / var(--dimming)) }

@media screen {
  :root:has(.popup) { overflow: hidden; background: color-mix(in srgb, black var(--dimming), var(--bench)) }
}

.popup { width: min(58rem, 100vw - 1.2rem); max-width: none; border: 1px solid var(--line); background: var(--bench); color: var(--cream) }
.popup header { display: flex; flex-direction: row; align-items: center; justify-content: space-between; margin: 0 0 0.6rem }
.popup h2 { font: 700 1.6rem/1.2 var(--font-heading) }
.popup h3 { margin: 0.9rem 0 0.35rem }
.popup h3:first-child { margin-top: 0 }

.tiles { display: grid; grid-template-columns: repeat(6, minmax(0, 1fr)); gap: 0.3rem }
.tile { display: grid; align-content: start; justify-items: center; gap: 0.2rem; padding: 0.4rem; border-radius: 0.7rem; font-size: 0.85rem; text-align: center }
.tile[aria-current] { background: var(--panel); box-shadow: inset 0 0 0 2px var(--gold) }
.thumbnail { width: 100%; height: auto; border-radius: 0.4rem; background: #f0d9ae }
.thumbnail path { fill: none; stroke: var(--rubber); stroke-width: 22; stroke-linejoin: round }
.thumbnail .cup { fill: #fffdf6; stroke: #5f82bd; stroke-width: 14 }

.picker, .shelf { outline: none }
.shelf > p { grid-column: 1 / -1; color: var(--quiet) }
.made { position: relative; display: grid }
.made .title { max-width: 100%; overflow: clip; overflow-wrap: anywhere }
.made .icon { position: absolute; inset: 0 0 auto auto; border-radius: 50% }

.beyond { display: flex; flex-wrap: wrap; gap: 0.9rem 1.5rem; margin-top: 0.6rem }
.beyond section { flex: 1 1 auto; display: grid; grid-template-rows: auto 1fr auto; justify-items: start; gap: 0.3rem }
.beyond section:first-child { flex: 1 1 20rem }
.beyond h3 { margin: 0 }
.beyond .row { --gap: 0.4rem }

.goal { font-size: 1.1rem }
.rules, .popup .shortcuts { display: grid; grid-template-columns: repeat(auto-fit, minmax(15rem, 1fr)); gap: 0.3rem 2rem }
.rules { margin: 1.2rem 0 1.5rem; row-gap: 1.2rem }
.rules h3 { color: var(--gold) }

@media (width < 44rem) {
  .tiles { grid-template-columns: repeat(3, minmax(0, 1fr)) }
  .tile { font-size: 0.75rem }
}
