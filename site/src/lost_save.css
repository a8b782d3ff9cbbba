.lost-save {
  display: flex; align-items: center; gap: 0.3rem; width: fit-content; max-width: calc(100% - 0.8rem);
  min-height: calc(var(--notice-height) - 4px); margin: 0 auto 4px; padding-left: 0.7rem;
  border: 2px solid var(--ink); border-radius: 10px; background: var(--sun);
}

p { margin: 0; color: var(--ink); font-size: 0.9rem; font-weight: 700; line-height: 1.15 }
button { flex: none; width: 2.2rem; height: 2rem; min-height: 0; padding: 0; border: none; background: none; box-shadow: none; color: var(--ink) }

@media (max-width: 640px) {
  p { font-size: 0.78rem }
}
