.cloth {
  --check: #d9483b40;
  position: sticky; bottom: 0; z-index: 2; outline: none;
  display: grid; justify-items: center; padding: 0 0.5rem 0.6rem; margin-top: 1.1rem;
  border-top: 2px solid var(--ink);
  background:
    repeating-linear-gradient(90deg, var(--check) 0 26px, transparent 0 52px),
    repeating-linear-gradient(var(--check) 0 26px, transparent 0 52px),
    var(--paper);
}

.prompt {
  margin: -1.1rem 0 0.75rem; padding: 0.35rem 1.1rem; border-radius: 1.1rem;
  background: var(--ink); color: var(--paper); font-size: 1rem; font-weight: 700; line-height: 1.35;
  text-align: center; overflow-wrap: anywhere;
}

.cards {
  display: flex; justify-content: center; align-items: center; gap: clamp(3px, 1vw, 12px);
  width: 100%; min-width: 0; height: var(--card-height);
}

.child-card, .blanket-button {
  display: flex; flex-direction: column; align-items: center; justify-content: center; gap: 0;
  flex: 0 1 calc(var(--card-height) * 0.76); min-width: 0; height: 100%; padding: 3px 1px;
  border: 2px solid var(--ink); border-radius: 12px; background: white; color: var(--ink);
  box-shadow: 0 3px 0 var(--ink); font-size: 0.85rem; font-weight: 700; line-height: 1.2;
  text-align: center; user-select: none; transition: translate 0.12s, background 0.12s;
}

svg { flex: 1; width: 100%; min-height: 0 }
.corner { position: absolute; top: 1px; left: 5px; color: var(--team); font-size: 1.4em; font-weight: 800 }
.child-card { position: relative; animation: deal 0.35s; cursor: grab; touch-action: none }
.blanket-button { flex-basis: var(--card-height); margin-left: clamp(2px, 2vw, 24px); background: var(--paper) }
.blanket-button:disabled { opacity: 1; filter: grayscale(1); color: var(--faint-ink); box-shadow: none }
.blanket-button small { font-weight: 400; color: inherit }
.cards [aria-pressed="true"] { --arms: -150deg; translate: 0 -7px; background: var(--sun) }
.onward, .open { height: auto; padding: 0.8rem 2rem; border: 2px solid var(--ink); box-shadow: 0 3px 0 var(--ink); font-size: 1.2rem; font-weight: 700 }
.open { display: block; min-width: 0; flex: 0 1 auto; overflow: hidden; text-overflow: ellipsis; background: var(--team); color: white }

@media (hover: hover) {
  .child-card:hover { translate: 0 -7px }
}

@media (max-width: 640px) {
  .prompt { font-size: 0.85rem }
  .child-card { padding-top: 12px }
  .child-card, .blanket-button { border-radius: 9px; font-size: 0.72rem }
}

@media (max-width: 440px) {
  /* If long names take the prompt past two lines, the hand gives up the room, and not the planks. */
  .cloth { grid-template-rows: auto minmax(0, auto); max-height: calc(var(--card-height) + 42px); padding-bottom: 0.4rem }
  .cards { max-height: 100% }
  .prompt { margin-bottom: 0.55rem; padding: 0.3rem 0.8rem; line-height: 1.2 }
}

@keyframes deal {
  from { opacity: 0; translate: 0 -40px; rotate: -10deg }
}
