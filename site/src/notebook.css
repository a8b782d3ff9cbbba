aside {
  display: flex; flex-direction: column; flex: none; width: 18.5rem; margin: 0.6rem 0 0.2rem;
  border: 2px solid var(--ink); border-radius: 14px; background: var(--paper); box-shadow: 0 3px 0 var(--ink);
}

section { display: flex; flex-direction: column; gap: 0.45rem; padding: 0.7rem 0.9rem }
section + section { border-top: 2px dashed #3b2a2230 }
h2, p { margin: 0 }
h2 { color: var(--ink); font-size: 1rem }
p { font-size: 0.88rem; line-height: 1.35 }
.holding, .got-back, .average { color: var(--faint-ink) }

.rival { display: grid; grid-template-columns: 4.2rem 1fr; align-items: center; gap: 0.3rem 0.8rem }
.player > div { display: grid; grid-template-columns: minmax(0, 1fr) auto; align-items: center; gap: 0 0.5rem }
.player h2 { overflow-x: clip; text-overflow: ellipsis; white-space: nowrap }
.player .card-row { margin: 0 }
.player .holding, .player .got-back { grid-column: 1 / -1 }
.boast { grid-column: 1 / -1; color: var(--blue); font-size: 0.82rem; font-style: italic }
.card-row { display: flex; gap: 4px; height: 28px; margin: 0.2rem 0 }
.card-row span {
  width: 21px; border: 1.5px solid var(--ink); border-radius: 4px; animation: pop 0.4s;
  background: repeating-linear-gradient(45deg, var(--team) 0 4px, var(--stripe, #6f99de) 0 6px);
}
.card-row .face-up {
  display: grid; place-content: center; background: white; color: var(--team);
  font-size: 0.95rem; font-weight: 800; line-height: 1;
}
.team-red .card-row { --stripe: #e5837b }

.deck { display: grid; grid-auto-flow: column; grid-template: 1fr 1fr / repeat(9, 1fr); gap: 3px }
.deck span {
  border: 1.5px solid transparent; border-radius: 5px; color: var(--team); cursor: default;
  background: color-mix(in srgb, var(--team) 14%, white);
  font-size: 0.9rem; line-height: 1.6; text-align: center;
}
.deck .unseen { border-color: var(--ink); background: white; color: var(--ink); font-weight: 800 }

.story { flex: 1 }
.lines { display: flex; flex-direction: column; gap: 0.5rem; flex: 1 1 0; min-height: 5rem; overflow-y: auto; contain: size }
.move { padding-left: 0.55rem; border-left: 4px solid var(--team) }
.move + .move { color: var(--faint-ink) }

@media (max-width: 1000px) {
  aside { width: min(100%, 40rem); margin-bottom: 1rem }
  .lines { min-height: 9rem }
}
