.open-dialog { width: min(42rem, 100vw - 1rem); max-width: none; overflow-wrap: anywhere }
header { display: flex; align-items: center; justify-content: space-between }

.open-dialog :global(.drop-zone) {
  display: grid;
  justify-items: center;
  gap: 0.5rem;
  padding: 1.25rem;
  text-align: center;
  border: 2px dashed var(--input);
  border-radius: var(--panel-radius);
}

.mistakes { padding: 0.75rem 1rem; background: color-mix(in srgb, var(--red) 10%, var(--card)); border-radius: 8px }
.mistakes ol { margin-top: 0.4rem; padding-left: 1.5rem; font-size: 0.85rem }

dl { display: grid; grid-template-columns: auto minmax(0, 1fr); gap: 0.6rem 1rem; font-size: 0.85rem }
dt { margin: 0; font-weight: 600; color: var(--foreground); white-space: nowrap }
dd { margin: 0 }
code { display: block; width: fit-content; margin-bottom: 0.2rem }
