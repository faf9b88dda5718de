.pick-list { display: grid }
.pick-list h2 { margin-bottom: 0.3rem }
.pick-list button {
  display: grid;
  grid-template-columns: 6.2rem 1fr 2.6rem;
  align-items: center;
  gap: 0.5rem;
  margin-inline: -0.5rem;
  padding: 0.3rem 0.5rem;
  text-align: start;
  border-radius: 6px;
}
.pick-list button:hover { background: var(--muted) }
.pick-list button[aria-pressed="true"] { font-weight: 600; box-shadow: inset 0 0 0 2px var(--foreground) }
.pick-list b { text-align: end; font-variant-numeric: tabular-nums }

.filter-bar {
  position: sticky;
  top: 0;
  z-index: 5;
  display: flex;
  flex-wrap: wrap;
  align-items: center;
  gap: 0.4rem 0.6rem;
  min-height: 2.9rem;
  margin: -0.5rem -2px;
  padding: 0.4rem 2px;
  background: var(--paper);
  outline: none;
}

/* What gets the focus is scrolled clear of the bar, which wraps to several lines on a phone. */
.filter-bar ~ :global(*) :global(*) { scroll-margin-top: 11rem }

.filter-bar p { margin: 0; min-width: 8.5rem; font-weight: 600 }
.filter-bar button { max-width: 100%; height: auto; white-space: normal; border-radius: 2rem }
.share { flex: 1 1 9rem }
