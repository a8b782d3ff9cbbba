.sky {
  position: relative; isolation: isolate;
  display: grid; grid-template-columns: minmax(max-content, 1fr) minmax(0, auto) minmax(max-content, 1fr);
  align-items: center; gap: 0 1rem;
  min-height: 90px; padding: 14px 1.5rem 8px; background-color: #b7e4f7;
  background-image: linear-gradient(transparent, #fff6d8cc); transition: background-color 2s;
}

.at-tea { background-color: #fbe0a0 }
.at-supper { background-color: #f0a3a0 }
.at-tea .sun { translate: 0 14px }
.at-supper .sun { translate: 0 30px; fill: #ff9b4a }

.scenery { position: absolute; inset: 0; z-index: -1; width: 100%; height: 100% }
.sun { fill: var(--sun); transition: translate 2s, fill 2s }
.cloud { fill: #ffffffd0 }
.hills { fill: #9ccd7c }
.field { fill: var(--grass) }
.trunk { stroke: #94693f; stroke-width: 4 }
.leaves { fill: #6bab5c }
.string { fill: none; stroke: #3b2a2280 }
.flag-0 { fill: #e5675c }
.flag-1 { fill: var(--paper) }
.flag-2 { fill: #5d8ddb }

h1, p { margin: 0; line-height: 1.15; color: var(--ink); white-space: nowrap }
hgroup { display: block }
h1 { font-size: 1.7rem; font-weight: 800 }
.course { font-size: 0.9rem; font-weight: 700 }

.scores { --name-width: 7em; display: grid; grid-template-columns: repeat(2, minmax(0, 1fr)); gap: 0.5rem }
.score, .trophies { display: flex; align-items: center }
.score.team-red { flex-direction: row-reverse }
.score p {
  min-width: 0; padding: 0.25rem 0.9rem; border: 2px solid var(--ink); border-radius: 12px;
  background: var(--team); color: white; box-shadow: 0 3px 0 var(--ink); font-weight: 700;
}
.score strong { margin-left: 0.2rem; font-size: 1.6rem; font-weight: 800 }
.trophies { max-width: max(7.5rem, 50vw - 32rem); padding: 0 0.5rem }
.trophy { width: 38px; min-width: 0; margin: 0 -4px; animation: pop 0.5s calc(var(--tip-delay) + 0.6s) backwards }

.tools { display: flex; justify-content: end; gap: 0.4rem }

@media (max-width: 1020px) {
  .trophies { display: none }
}

@media (max-width: 800px) {
  .sky { grid-template-columns: max-content minmax(0, 1fr) max-content; gap: 0.2rem 0; padding: 18px 0.6rem 10px }
  hgroup { display: contents }
  h1 { grid-column: 1 / 3; font-size: min(5.2vw, 1.5rem) }
  .course, .scores { grid-row: 2 }
  .course { grid-column: 1; margin-right: clamp(0px, 100vw - 340px, 0.3rem); font-size: 0.8rem }
  .tools { gap: 0.25rem }

  /* Long names may take all that the course leaves of its row. */
  .scores {
    grid-column: 2 / -1; grid-template-columns: repeat(2, minmax(0, auto)); justify-self: end; gap: 0.3rem;
    max-width: 100%;
  }

  .score p { padding: 0.1rem 0.5rem; border-radius: 9px; box-shadow: none; font-size: 0.8rem }
  .score strong { font-size: 1.05rem }
}

@media (max-width: 440px) {
  .sky { min-height: var(--sky-height); padding-block: 10px 3px }
}
