.causes { display: grid; grid-template-columns: repeat(5, 1fr); gap: 0.75rem }

.causes button {
  display: grid;
  place-content: start stretch;
  gap: 0.15rem;
  padding: 0.8rem min(1rem, 1.2vw);
  text-align: start;
  background: var(--card);
  border: 1px solid var(--border);
  border-radius: var(--panel-radius);
}
.causes button:hover { border-color: var(--tone) }
.causes button[aria-pressed="true"] {
  background: color-mix(in srgb, var(--tone) 12%, var(--card));
  border-color: var(--tone);
  box-shadow: 0 0 0 1px var(--tone);
}

.name { display: flex; align-items: center; gap: 0.5rem; font-weight: 600 }
.tag { display: inline-flex; font-weight: 500; vertical-align: middle }
.cause-icon { display: grid; flex: none; padding: 0.3em; color: var(--card); background: var(--tone); border-radius: 50% }
.cause-icon :global(svg) { width: 1em; height: 1em }
b { font-size: 2rem; line-height: 1.2; font-variant-numeric: tabular-nums }
small { color: var(--muted-foreground); line-height: 1.35 }

.cause-bar { display: flex; height: 0.65rem; overflow: hidden; background: var(--track); border-radius: 3px }
.cause-bar i { background: var(--tone); transition: width var(--glide) }

@media (width < 56rem) {
  .causes { grid-template-columns: repeat(2, 1fr); gap: 0.5rem }
  .causes button { padding: 0.7rem }
  .causes button:last-child { grid-column: span 2 }
}
