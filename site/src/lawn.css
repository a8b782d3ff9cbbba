.lawn { display: grid; align-content: space-evenly; min-width: 0; max-width: 100% }
.plank { display: flex; align-items: center; justify-content: center; gap: 1.5rem; min-width: 0 }
.ride { position: relative; width: var(--seesaw-width); container-type: inline-size }

.seat-button {
  position: absolute; top: 0; height: 100%; translate: -50% 0;
  padding: 0; min-width: 0; background: none; opacity: 1; outline: none;
}

.marker {
  position: absolute; left: 50%; translate: -50% 0;
  display: grid; place-content: center; width: 8.2cqw; height: 8.2cqw;
  border: 2px dashed #4d7a35; border-radius: 50%; background: #ffffff38; color: #35591f;
  font-size: max(3.1cqw, 13px); font-weight: 800; transition: scale 0.12s, background 0.12s;
}

.marker.ready { border: 2px solid var(--you); background: var(--paper); color: var(--you) }
.marker.ready.aimed { scale: 1.25; background: var(--sun) }
.marker.advised { background: var(--sun); box-shadow: 0 0 0 5px var(--paper) }
.seat-button:focus-visible .marker { outline: 3px solid var(--ink); outline-offset: 2px }

.chances { position: absolute; bottom: 84%; left: 50%; translate: -50% 0; display: grid; gap: 1px }
.chance {
  padding: 0 0.3em; border: 1px solid var(--ink); border-radius: 5px; background: #e6dfd2; color: var(--ink);
  font-size: max(2.05cqw, 9px); line-height: 1.3; text-align: center; white-space: nowrap;
}
.good { background: var(--sun) }
.bad { background: var(--rival); color: white }

@media (hover: hover) {
  .seat-button:enabled:hover .marker { scale: 1.18; background: var(--sun) }
}

@media (max-width: 640px) {
  .plank { flex-direction: column; align-items: stretch; gap: 0 }
  /* A phone's seats are too close for one line, so the chances hang under the plank in two. */
  .chances { top: 125%; bottom: auto; width: 10cqw }
  .chance { padding: 1px 0; font-size: 10px; line-height: 1; white-space: normal }
  .lawn, .ride { width: 100% }
  .lawn { gap: 0.5rem; min-height: calc(100svh - var(--card-height) - 145px) }
}
