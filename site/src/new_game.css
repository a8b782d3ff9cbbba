.captains { display: grid; gap: 0.7rem; margin-top: 1rem }

.captain {
  display: grid; grid-template-columns: 4rem 1fr; align-items: center; gap: 0.9rem; padding: 0.6rem 0.9rem;
  border: 2px solid var(--ink); border-radius: 12px; background: white; box-shadow: 0 3px 0 var(--ink);
  text-align: start;
}

.captain:hover { background: var(--sun) }
.captain > span { display: grid }
strong { font-family: var(--font-heading); font-size: 1.1rem }
.record { color: var(--faint-ink) }
