.help { width: 40rem; max-width: calc(100vw - 1.5rem) }
h2 { font-size: 1.5rem; outline: none }
figure { margin: 0.8rem 0; padding: 1rem 10% 0.5rem; border-radius: 14px; background: var(--grass) }
figcaption { color: var(--ink); font-weight: 700; text-align: center }
ol { display: grid; gap: 0.4rem; padding-left: 1.3rem; line-height: 1.4 }
li { margin: 0 }
