/* The pegboard, and the things on it. */

.frame { fill: #7d4e2a }
.face { fill: url(#wood); stroke: #59351a; stroke-width: 4 }
.figure { fill: url(#grain) }
.grain { fill: none; stroke: #a9793c; stroke-opacity: 0.11; stroke-width: 2.5 }
.hole { fill: #9a7547 }
.hole-lip { fill: #fff6e2 }
.rank { fill: #f0d9ae; font-size: 17px; font-weight: 600; text-anchor: middle; dominant-baseline: central }

.cup circle { transition: fill 0.2s, stroke 0.2s }
.cup .rim { fill: #fffdf6; stroke: #7390bd; stroke-width: 2.5 }
.cup .well { fill: #7d9fd3 }
.cup .floor { fill: #b9d1f2 }
.cup .ripple { fill: none; stroke: #1fa864; stroke-width: 5; opacity: 0 }
.cup.filled .rim { fill: #7ce8a8; stroke: #14804b }
.cup.filled .well { fill: #1fa864 }
.cup.filled circle { transition-delay: 0.4s }

.bead .shadow { fill: #3d2408; opacity: 0.3 }
.bead .glint { fill: white; opacity: 0.75 }

.band-0 { --rubber: #ee4f3c; --rubber-edge: #a02417 }
.band-1 { --rubber: #17b08e; --rubber-edge: #086350 }
.band-2 { --rubber: #a569e6; --rubber-edge: #5d2f96 }
.band-3 { --rubber: #ff9a1f; --rubber-edge: #a85600 }

.band path { fill: none; stroke-linejoin: round; stroke-linecap: round }
.band-shadow { stroke: #3d2408; stroke-opacity: 0.2; stroke-width: 10; translate: 3px 7px }
.band-edge { stroke: var(--rubber-edge); stroke-width: 9.5 }
.band-body { stroke: var(--rubber); stroke-width: 6.5 }

.peg-shadow { stroke: #3d2408; stroke-opacity: 0.28; stroke-width: 26; stroke-linecap: round }
.shank { fill: #6f7c88; stroke: #2f3942; stroke-width: 2 }
.cap { fill: #cfd8df; stroke: #2f3942; stroke-width: 2 }
.gleam { fill: none; stroke: white; stroke-width: 3; stroke-linecap: round }
.spare .shank { fill: #b57c10; stroke: #5f3e04 }
.spare .cap { fill: #ffcb45; stroke: #5f3e04 }
