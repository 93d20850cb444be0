/* What the board shows of a move before it's made. */

.scene, .solved .peg, .solved .handle { pointer-events: none }

.handle { fill: none; stroke: transparent; stroke-width: 70; stroke-linecap: round; cursor: grab }
.handle.outline { stroke-width: 36; stroke-linejoin: round }
.dragging .handle { cursor: grabbing }

.peg { cursor: pointer; outline: none }
.reach { fill: transparent }
.halo { fill: #fff5; stroke: #12292c; stroke-width: 3; opacity: 0; transition: opacity 0.12s }
.head { transition: scale 0.12s }
.aimed .halo, .peg:focus-visible .halo { opacity: 1 }
.aimed .head { scale: 1.15 }

.swept { fill: var(--rubber); fill-opacity: 0.3 }
.new-span { fill: none; stroke: var(--rubber-edge); stroke-width: 3.5; stroke-dasharray: 9 9; stroke-linejoin: round }

.hook-line { fill: var(--rubber); fill-opacity: 0.12; stroke: var(--rubber); stroke-width: 8; stroke-dasharray: 16 14; stroke-linecap: round; stroke-linejoin: round }
.hook-line.refused { fill: none; stroke: #5b4a3a; stroke-width: 4 }

.flick { fill: none; stroke: #12306e; stroke-linecap: round; stroke-linejoin: round }
.flick.clashing { stroke: var(--alarm) }
.arrow { stroke-width: 7 }
.landing { fill: #2470e055; stroke-width: 3; stroke-dasharray: 5 7.5 }

.cross { fill: none; stroke: var(--alarm); stroke-width: 7; stroke-linecap: round }
.cross circle { fill: #ff334444 }
.cross .casing { stroke: white; stroke-width: 13 }
