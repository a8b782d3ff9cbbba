svg { display: block; width: 100%; overflow: visible; stroke-linejoin: round; stroke-linecap: round }
text { font-weight: 800; text-anchor: middle }

.board, .trestle, .tire, .plate { stroke: var(--ink); stroke-width: 1.8 }
.board { fill: #e3ab66 }
.trestle { fill: #a9713f }
.tire { fill: #57505a }
.bolt { fill: var(--ink) }
.plate { fill: var(--paper) }
.seat-number { fill: var(--ink); font-size: 14px }
.shadow { fill: #2c5a1e24 }
.grass { fill: none; stroke: #5c9a3f; stroke-width: 2.5 }
.tag rect { fill: var(--paper); stroke: var(--team); stroke-width: 2 }
.tag text { fill: var(--team); font-size: 17px }
.hunch circle { fill: var(--blue); stroke: var(--paper); stroke-width: 2 }
.hunch text { fill: white; font-size: 15px }
.hunch > * { animation: pop 0.4s 0.6s backwards }

/* A plank is settled in order: the child lands, the blankets fly off, it tips, and the losers go. */
.rider { animation: land 0.4s ease-in }
.blanket.off { visibility: hidden; opacity: 0; translate: 20px -70px; rotate: 25deg; transition: all 0.5s 0.35s }
.beam { rotate: -7deg }
.beam.risen { rotate: 7deg; transition: rotate 0.45s var(--tip-delay) cubic-bezier(0.6, 0, 0.6, 1.4) }
.risen .passenger { animation: launch 1s calc(var(--tip-delay) + 0.28s) }
.cheering { --arms: -150deg; --arms-delay: var(--tip-delay) }
.gone .body, .gone .tag { animation: fade 0.5s calc(var(--tip-delay) + 0.9s) backwards }
.gone .body { opacity: 0.25 }
.gone .tag { opacity: 0.75 }

@keyframes land {
  from { opacity: 0; translate: 0 -60px }
  60% { opacity: 1; translate: 0 0; scale: 1 }
  80% { scale: 1.12 0.86 }
}

@keyframes fade {
  from { opacity: 1 }
}

@keyframes launch {
  from, 60% { translate: 0 0; rotate: 0deg; animation-timing-function: ease-out }
  30% { translate: 0 -70px; rotate: -12deg; animation-timing-function: ease-in }
  80% { translate: 0 -14px; rotate: 3deg; animation-timing-function: ease-in }
}
