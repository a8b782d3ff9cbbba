.captains { display: grid; gap: 0.7rem; margin-top: 1rem }

.captain, .pair {
  display: grid; grid-template-columns: 4rem 1fr; align-items: center; gap: 0.9rem; padding: 0.6rem 0.9rem;
  border: 2px solid var(--ink); border-radius: 12px; background: white; box-shadow: 0 3px 0 var(--ink);
  text-align: start;
}

.captain:hover { background: var(--sun) }
.captain > span { display: grid }
strong { font-family: var(--font-heading); font-size: 1.1rem }
.record, .tally { color: var(--faint-ink) }

.pair { grid-template-columns: repeat(2, minmax(0, 1fr)); gap: 0.4rem 0.7rem; width: auto; margin: 0 }
.pair strong { grid-column: 1 / -1 }
.pair label { gap: 0.1rem; margin: 0; color: var(--team); font-weight: 700 }
.pair input { width: 100%; min-width: 0; border: 2px solid var(--team) }
.pair button { justify-self: end }
.pair .tally { margin: 0; overflow-wrap: anywhere }
.refusal { color: var(--red); font-weight: 700 }
