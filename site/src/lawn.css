.lawn { --own: var(--red); --other: var(--blue); display: grid; align-content: space-evenly; min-width: 0; max-width: 100% }
.blue-side { --own: var(--blue); --other: var(--red) }
.plank { display: flex; align-items: center; justify-content: center; gap: 1.5rem; min-width: 0 }
.ride { position: relative; width: var(--seesaw-width); container-type: inline-size }

.seat-button {
  position: absolute; top: 0; height: 100%; translate: -50% 0;
  padding: 0; min-width: 0; background: none; opacity: 1; outline: none;
}

.marker {
  position: absolute; bottom: var(--rise); left: 50%; translate: -50% 0;
  display: grid; place-content: center; width: 8.2cqw; height: 8.2cqw;
  border: 2px dashed #4d7a35; border-radius: 50%; background: #ffffff38; color: #35591f;
  font-size: max(3.1cqw, 13px); font-weight: 800; transition: scale 0.12s, background 0.12s;
}

.marker.ready { border: 2px solid var(--own); background: var(--paper); color: var(--own) }
.marker.ready.aimed { scale: 1.25; background: var(--sun) }
.marker.advised { background: var(--sun); box-shadow: 0 0 0 5px var(--paper) }
.seat-button:disabled .marker { transition: none }
.seat-button:focus-visible .marker { outline: 3px solid var(--ink); outline-offset: 2px }

/* A tag is as wide as its seat, and wraps if it has to, so it never meets the next seat's. */
.chances { position: absolute; bottom: calc(var(--rise) + 6.8cqw); inset-inline: 0.5px; display: grid; gap: 1px }
.chance {
  border: 1px solid var(--ink); border-radius: 5px; background: #e6dfd2; color: var(--ink);
  font-size: max(2.05cqw, 9px); font-weight: 800; line-height: 1.3; text-align: center; white-space: normal;
}
.good { background: var(--sun) }
.bad { background: var(--other); color: white }

@media (hover: hover) {
  .seat-button:enabled:hover .marker { scale: 1.18; background: var(--sun) }
}

@media (max-width: 640px) {
  .plank { flex-direction: column; align-items: stretch; gap: 0 }
  .lawn, .ride { width: 100% }
  .lawn { gap: 0.5rem; min-height: calc(100svh - var(--card-height) - var(--notice-height) - 145px) }

  /* The tags hang under the marker, and push it up if they need to, so they stay in their seat's button. */
  .seat-button { display: flex; flex-direction: column; justify-content: end; align-items: center; gap: 0 }
  .marker { position: static; translate: none; flex: none }
  .chances { position: relative; inset: 0; flex: none; align-content: start; width: calc(100% - 1px); min-height: var(--rise) }
  .chance { padding: 1px 0; font-size: 10px; line-height: 1 }

  /* Only a plank's last free seat can have four, so these have room to take one line each. */
  .chances:has(:nth-child(4)) { width: 5em; font-size: 10px }
}

/* On an upright phone, the three planks and their signs share the height that the sky and the cloth leave. */
@media (max-width: 440px) {
  .lawn {
    --room: calc(100svh - var(--sky-height) - var(--cloth-height));
    gap: 0; min-height: calc(var(--room) - var(--notice-height)); margin-bottom: 1rem;
  }

  /* A seesaw is 3.05 times as wide as it's high, and needs 345 pixels for its tags. */
  .ride {
    --fitted: max(345px, (var(--room) / 3 - var(--sign-height)) * 3.05);
    align-self: center; width: min(100%, var(--fitted) - var(--notice-height) / 3 * 3.05);
  }

  /* The notice leaves less than that. But nobody has moved yet, so just one seat can have a tag. */
  :global(.with-notice) .chances { min-width: 37px }
}

/* A notebook that's taller than the window mustn't spread the planks down under the cloth. */
@media (min-width: 1001px) {
  .lawn { max-height: var(--seesaw-width) }
}
