.child { stroke: var(--ink); stroke-width: 1.6; stroke-linejoin: round; stroke-linecap: round }
.shirt { fill: var(--team) }
.eyes { stroke-width: 3 }
.cheeks { stroke: #f0605066; stroke-width: 5 }
.plaid { stroke: #ffffff40; stroke-width: 5; stroke-linecap: butt }
.pupil { animation: peek 5s infinite }
text { fill: white; stroke: none; font-size: 22px; font-weight: 800; text-anchor: middle }

/* A parent sets --arms to make the child cheer. */
.arm { rotate: var(--arms, -22deg); transition: rotate 0.3s var(--arms-delay, 0s) }

@keyframes peek {
  0%, 40%, 100% { translate: -1.8px 0 }
  50%, 90% { translate: 1.8px 0 }
}
