.finale { width: 42rem; max-width: calc(100vw - 1.5rem) }
h2 { font-size: clamp(1.4rem, 5vw, 2rem); text-align: center; overflow-wrap: anywhere }

section {
  display: flex; align-items: center; gap: 0.6rem; margin-top: 0.8rem; padding: 0.6rem 0.8rem;
  border: 2px solid var(--team); border-radius: 14px; background: color-mix(in srgb, var(--team) 8%, white);
}

h3 { flex: none; width: 4.2rem; margin: 0; color: var(--team); font-family: var(--font-sans); text-align: center }
h3 bdi { display: block; overflow-x: clip; text-overflow: ellipsis; white-space: nowrap }
h3 strong { display: block; font-size: 2rem; font-weight: 800; line-height: 1.1 }
.line-up { display: flex; flex: 1; flex-wrap: wrap; justify-content: center }
figure { flex: 1 1 3.3rem; max-width: clamp(3.4rem, 15vw, 6rem); margin: 0 }
figure svg { display: block; width: 100%; overflow: visible }
figcaption { margin: 0; color: var(--ink); font-size: 0.85rem; font-weight: 700; text-align: center }

.confetti { position: absolute; inset: 0; margin: 0; overflow: hidden; pointer-events: none }
.confetti span { position: absolute; top: -20px; width: 8px; height: 14px; background: var(--red); animation: flutter 2.2s linear 2 }
.confetti span:nth-child(3n) { background: var(--sun) }
.confetti span:nth-child(3n + 1) { background: #4fb9a5 }

@keyframes flutter {
  to { translate: 30px 40rem; rotate: 720deg }
}
