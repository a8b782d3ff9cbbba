.picnic {
  /* The three seesaws share the height that the sky and the cloth leave. */
  --card-height: clamp(84px, 14dvh, 150px);
  --notice-height: 0px;
  --seesaw-width: max(430px, 100dvh - var(--card-height) - var(--notice-height) - 140px);
  display: grid; grid-template: auto 1fr auto / minmax(0, 1fr); min-height: 100dvh; overflow-x: clip;
  background: var(--grass); color: var(--ink);
}

.with-notice { --notice-height: 40px }
main { display: flex; justify-content: center; gap: 2rem; padding: 0 1rem }
button { border: 2px solid var(--ink); background: var(--paper); color: var(--ink); font-weight: 700 }
button:disabled { opacity: 1; color: #a3948a }

@media (hover: hover) {
  button:enabled:hover { background: var(--sun) }
}

@media (max-width: 1260px) {
  .caption { display: none }
}

@media (max-width: 1000px) {
  main { flex-direction: column; align-items: center; gap: 0.5rem }
}

@media (max-width: 640px) {
  .picnic { --card-height: 84px }
  main { padding: 0 0.4rem }
  button { min-height: 2rem; height: 2rem; padding: 0 0.45rem }
}

@media (max-width: 440px) {
  /* The cloth's height allows for a prompt of two lines. */
  .picnic { --card-height: 76px; --sky-height: 76px; --sign-height: 36px; --cloth-height: calc(var(--card-height) + 58px) }
}
