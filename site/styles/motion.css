/* How the pieces move. The bands are moved by src/drawing/snapping.stet. */

.pulled .head { opacity: 0 }

@media (prefers-reduced-motion: no-preference) {
  .pulled .head { animation: pull-out 0.35s ease-out }
  .bead { transition: translate 0.32s cubic-bezier(0.2, 0.8, 0.35, 1.1) 0.17s }
  .ball { animation: hop 0.34s ease-out 0.17s }
  .cup.filled .ripple { animation: ripple 0.7s ease-out 0.42s }
  .solved .cup .ripple { animation-iteration-count: 3 }
  .cross { animation: throb 0.35s 2 }
}

@keyframes pull-out {
  from { opacity: 1; scale: 1.3 }
  to { scale: 2.6; translate: -12px -46px }
}

@keyframes hop {
  40% { scale: 1.3; translate: -3px -14px }
}

@keyframes ripple {
  from { opacity: 1 }
  to { scale: 2.3 }
}

@keyframes throb {
  50% { scale: 1.2 }
}
