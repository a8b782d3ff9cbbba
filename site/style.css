@import "stet/look";

@palette { color: #c9352b; gray: warm }

:root {
  --font-sans: ui-rounded, "Nunito", "Trebuchet MS", "Liberation Sans", system-ui, sans-serif;
  --font-heading: "Cooper Black", "Rockwell", Georgia, "DejaVu Serif", serif;
  --radius: 12px;
  --ink: #3b2a22;
  --faint-ink: #6f5b4e;
  --paper: #fffaf0;
  --grass: #b3db82;
  --sun: #ffd957;
  --red: #c9352b;
  --blue: #2b5fb8;

  /* How long after a child lands the plank begins to tip. */
  --tip-delay: 0.7s;
}

body { background: var(--grass); color: var(--ink) }

dialog {
  border: 2px solid var(--ink); border-radius: 18px; background: var(--paper); color: var(--ink);
  box-shadow: 0 5px 0 var(--ink);
}

dialog footer { display: flex; justify-content: end; gap: 0.6rem; margin-top: 1.1rem }

h2 { font-family: var(--font-heading) }

/* The cloth sticks to the foot of the window, so whatever takes the focus has to scroll clear of it. */
main :is(button, [tabindex]) { scroll-margin-bottom: calc(var(--card-height) + 5rem) }

.team-red { --team: var(--red) }
.team-blue { --team: var(--blue) }

@media (prefers-reduced-motion: reduce) {
  *, ::before, ::after { animation: none !important; transition: none !important }
}

.toasts { --toasts-inset: 1rem 1rem auto auto }

@keyframes pop {
  from { opacity: 0; scale: 0.4 }
  70% { scale: 1.12 }
}
