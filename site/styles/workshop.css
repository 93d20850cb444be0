/* The Workshop. */

.workshop { row-gap: 0.75rem }
.workshop aside { gap: 0.75rem }
.workshop .brief h2 { margin: 0; font: 600 0.75rem/1.5 var(--font-sans) }
.workshop .brief input { width: 100%; height: 3rem; margin: 0.25rem 0 0.75rem; border-color: var(--line); background: #0c1f21b0; color: var(--cream); font: 700 1.5rem var(--font-heading) }

.workshop .tools button { gap: 0; padding: 0.45rem 0 }
.workshop .tools small { color: var(--quiet); font-variant-numeric: tabular-nums }
.app .workshop .tools [aria-pressed="true"] { border-color: var(--gold); background: var(--line); color: var(--cream); box-shadow: inset 0 0 0 1px var(--gold) }
.workshop .tools [aria-pressed="true"] small { color: inherit }
.workshop .sample { width: 2rem; height: 2rem }
.sample .peg-shadow { display: none }
.sample .band-body { fill: none; stroke-linejoin: round }

.pair { display: grid; grid-template-columns: 1fr 1fr; gap: 0.5rem }
.pair button { padding-inline: 0.4rem; white-space: nowrap }
.launch button { height: 2.75rem; font-size: 1rem }
.launch .whole { grid-column: 1 / -1 }
.launch p { grid-column: 1 / -1; min-height: 3em; color: var(--quiet); line-height: 1.5 }
.launch .ready { color: #7ce8a8 }
.afresh { padding-top: 0.75rem; border-top: 1px solid var(--line) }

.limits { display: grid; gap: 0.3rem; outline: none }
.limits p, .limits small { color: var(--quiet) }
.limit { display: grid; grid-template-columns: 1fr auto auto; align-items: center; gap: 0 0.4rem }
.limit .name { display: flex; align-items: center; gap: 0.5rem; text-transform: capitalize }
.limit .reading { color: var(--cream) }
.slider { grid-column: 1 / -1; display: flex; align-items: center; gap: 0.5rem }
.slider input { flex: 1; min-width: 0; margin: 0 }

.popup:has(.share) { width: min(36rem, 100vw - 1.2rem) }
.share { display: grid; gap: 1rem; font-size: 1rem }
.share figure { display: grid; grid-template-columns: 9rem minmax(0, 1fr); align-items: center; gap: 1rem; margin: 0 }
.share figcaption { margin: 0; color: var(--quiet); font-size: inherit }
.share h3 { overflow: clip; overflow-wrap: anywhere; color: var(--cream); font: 700 1.4rem/1.3 var(--font-heading) }
.share .address { display: flex; gap: 0.5rem }
.share input { flex: 1; min-width: 0; border-color: var(--line); background: #0c1f21b0; color: var(--cream) }
.share footer { display: flex; align-items: center; justify-content: space-between; gap: 1rem; margin: 0 }
.share footer p { color: var(--quiet); font-size: 0.875rem }
.share button { flex: none }

.spot { cursor: pointer; outline: none }
.spot .halo { fill: #fff3 }
.spot:focus-visible .halo { opacity: 1; stroke-width: 5 }

.route .strung { fill: none; stroke: var(--rubber); stroke-width: 8; stroke-linejoin: round }
.route circle { fill: var(--rubber-edge); stroke: white; stroke-width: 3 }
.route text { fill: white; font-size: 23px; font-weight: 700; text-anchor: middle; dominant-baseline: central }

@media (hover: hover) {
  .spot:hover .halo { opacity: 1 }
}

@media (height < 30rem) and (width >= 40rem) {
  .workshop .brief input { height: 2.25rem; margin-bottom: 0.4rem; font-size: 1.1rem }
  .workshop .sample { width: 1.4rem; height: 1.4rem }
}
