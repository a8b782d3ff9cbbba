.carried {
  --arms: -160deg;
  position: fixed; z-index: 3; width: 80px; overflow: visible; translate: -50% 4px; rotate: 5deg;
  filter: drop-shadow(0 6px 3px #0004); pointer-events: none;
}
