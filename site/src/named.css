.named { display: flex; align-items: baseline; gap: 0.28em; white-space: nowrap }
bdi { min-width: 0; max-width: var(--name-width, none); overflow-x: clip; text-overflow: ellipsis }
.fact { flex: none }
