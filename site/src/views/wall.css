.wall { display: grid; flex: 1 }
.shelf { display: grid; grid-template-columns: 9rem 1fr; align-items: center; gap: 0.25rem 0.5rem; padding-block: 0.3rem; border-top: 1px solid var(--border) }
h3 { display: grid; font-size: 0.85rem; font-weight: 500 }
h3 small { font-size: 0.75rem; font-weight: 400; color: var(--muted-foreground) }
h3 .heavy { font-weight: 600; color: var(--teal) }

.cells { container-type: inline-size; display: grid; grid-template-columns: repeat(18, minmax(0, 1fr)) }
.cells button { position: relative; min-width: 0; height: 2.9rem; padding: 0; border-radius: 6px }
.cells button:hover { background: var(--track) }
.cells button > span { position: absolute; inset: 0; font-size: min(1.15rem, 3.6cqw); --gauge-width: 2em }

/* The batteries stand on end, as the tablets do in their cart. */
.cells :global(.gauge), .cells :global(svg) { position: absolute; top: 52%; left: 50%; translate: -50% -50%; rotate: -90deg }
.cells :global(svg) { width: 0.9rem; height: 0.9rem; color: var(--card); stroke-width: 4 }

/* A tooltip lies over the next row's batteries, which still have to take a click. */
:global(.wall-tip) { pointer-events: none }

.running { --tone: color-mix(in srgb, var(--green) 45%, var(--card)); --casing: light-dark(#cfc9bf, #55514b) }
.rescued { --tone: var(--green); --casing: var(--green) }
.rescued :global(.gauge) { box-shadow: 0 0 0 3px color-mix(in srgb, var(--green) 25%, transparent) }
.flat { --casing: var(--tone) }
.flat :global(.gauge) { background: var(--tone) }
.gap :global(.gauge) { border-style: dashed }
.legend .gap { background: none; border: 1.5px dashed var(--input) }
.any-need { --tone: linear-gradient(90deg, var(--amber) 33%, var(--red) 0 67%, var(--teal) 0) }

@media (width < 40rem) {
  .shelf { grid-template-columns: 1fr }
  h3 { display: flex; justify-content: space-between }
  .cells { grid-template-columns: repeat(9, minmax(0, 1fr)) }
  .cells button > span { font-size: 1.15rem }
}
