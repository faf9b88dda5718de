.tablet { width: min(44rem, 100vw); max-width: none }
.tablet .column { gap: 0.9rem }

header { display: flex; align-items: start; justify-content: space-between; gap: 1rem }
header .badge { margin-right: auto }
h2 { font: 700 1.7rem / 1.1 var(--serif) }

.health { display: flex; align-items: center; gap: 1rem; font-size: 2rem }
.health p { display: grid; font-size: 0.9rem }

.calendar { display: grid; grid-template-columns: repeat(5, minmax(0, 1fr)); gap: 4px }
.calendar button {
  display: grid;
  grid-template-columns: minmax(0, 1fr);
  gap: 0.2rem;
  padding: 0.3rem 0.45rem 0.45rem;
  border: 1px solid var(--border);
  border-radius: 6px;
}
.calendar button:hover { background: var(--muted) }
.calendar button[aria-pressed="true"] { border-color: var(--foreground); box-shadow: 0 0 0 1px var(--foreground) }
.calendar small { display: flex; justify-content: space-between; height: 1.1rem; font-size: 0.72rem }

.story { min-height: 2lh }

.spells { display: flex; flex-wrap: wrap; gap: 0.5rem; padding: 0 }
.spells li { display: grid; flex: 1 1 9rem; margin: 0; padding-top: 0.35rem; border-top: 3px solid var(--tone) }
