.sign {
  position: relative; display: grid; grid-template-columns: minmax(0, 1fr); gap: 0.35rem;
  flex: none; width: 12.5rem; padding: 0.6rem 0.8rem;
  border: 2px solid var(--ink); border-radius: 10px; background: var(--paper); rotate: -1deg;
}

/* The post that it stands on. */
.sign::after {
  content: ""; position: absolute; top: 100%; left: calc(50% - 7px); width: 14px; height: 20px;
  border: 2px solid var(--ink); background: #a9713f;
}

h2, p { margin: 0; line-height: 1.2 }
h2 { color: var(--ink); font-size: 1.15rem }
.standing { color: var(--team, var(--ink)); font-size: 0.95rem; font-weight: 700 }
.lifts {
  display: grid; grid-template-columns: repeat(2, minmax(0, auto)); justify-content: space-between; gap: 0.6rem;
  font-size: 0.88rem; font-weight: 700;
}
.lifts span { color: var(--team) }

.meter { display: flex; height: 13px; overflow: hidden; border: 2px solid var(--ink); border-radius: 7px; background: white }
.meter span { background: var(--team); transition: width 0.5s 0.25s }

/* As a player's own view closed, a meter that slid would still be showing their hidden lift. */
.meter.steady span { transition: none }
.meter .unknown { flex: 1 }
.meter .unknown.blue { background: linear-gradient(90deg, #2b5fb888, transparent 80%) }
.meter .unknown.red { background: linear-gradient(90deg, #c9352b88, transparent 80%) }

.settled { background: color-mix(in srgb, var(--team, gray) 10%, var(--paper)); transition: background 0.4s var(--tip-delay) }
.settled .standing { animation: pop 0.4s calc(var(--tip-delay) + 0.3s) backwards }

@media (max-width: 640px) {
  .sign { grid-template-columns: 1fr minmax(0, auto); align-items: center; gap: 0 0.7rem; width: auto; padding: 0.15rem 0.6rem; rotate: none }
  .sign::after { content: none }
  h2 { font-size: 0.9rem; white-space: nowrap }
  .standing, .lifts { max-width: 100%; font-size: 0.78rem; justify-self: end }
  .meter { height: 10px }
}

@media (max-width: 440px) {
  .sign { height: var(--sign-height); padding-block: 0; align-content: center }
  h2, p { line-height: 1.1 }
}
