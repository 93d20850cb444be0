/* How the pieces move. The bands are moved by src/drawing/snapping.stet. */

.pulled .head { opacity: 0 }

@media (prefers-reduced-motion: no-preference) {
  .pulled .head { animation: pull-out 0.35s ease-out }
  .bead { transition: translate 0.32s cubic-bezier(0.2, 0.8, 0.35, 1.1) 0.17s }
  .ball { animation: hop 0.34s ease-out 0.17s }
  .cup.filled .ripple { animation: ripple 0.7s ease-out 0.42s }
  .solved .cup .ripple { animation-iteration-count: 3 }
  .cross { animation: throb 0.35s 2 }
  .victory .earned { animation: pop 0.45s cubic-bezier(0.3, 1.8, 0.5, 1) 0.5s backwards }
  .victory .earned:nth-child(2) { animation-delay: 0.65s }
  .victory .earned:nth-child(3) { animation-delay: 0.8s }
}

@keyframes pop {
  from { scale: 0; rotate: -70deg }
}

@keyframes pull-out {
  from { opacity: 1; scale: 1.3 }
  to { scale: 2.6; translate: -12px -46px }
}

@keyframes hop {
  40% { scale: 1.3; translate: -3px -14px }
}

@keyframes ripple {
  from { opacity: 1 }
  to { scale: 2.3 }
}

@keyframes throb {
  50% { scale: 1.2 }
}
