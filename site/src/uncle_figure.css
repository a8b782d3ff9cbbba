.uncle { stroke: var(--ink); stroke-width: 1.8; stroke-linejoin: round; stroke-linecap: round }
text { fill: var(--ink); stroke: none; font-weight: 800; text-anchor: middle }
.load { font-size: 26px }
.snore { font-size: 18px; animation: drift 2.4s infinite }
.sweat { fill: #bfe9ff; stroke-width: 1.2; animation: drift 1.4s infinite reverse }

.arm { rotate: -32deg }
.flying .arm { rotate: -135deg; transition: rotate 0.3s var(--tip-delay) }
.flying .hat { translate: -12px -7px; rotate: -20deg; transition: all 0.5s var(--tip-delay) }

@keyframes drift {
  from { opacity: 0; translate: 0 6px }
  50% { opacity: 1 }
  to { opacity: 0; translate: 0 -6px }
}
