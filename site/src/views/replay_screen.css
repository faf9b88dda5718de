.choices { display: flex; flex-wrap: wrap; align-items: center; gap: 0.6rem 1.5rem }
.choices select { width: 9rem }

.transport { display: grid; grid-template-columns: 9rem 1fr 8.5rem; align-items: center; gap: 0.5rem 1.25rem }
.timeline { display: grid }
.timeline input { width: 100%; margin: 0 }

.toll { display: flex; gap: 2px; height: 3.2rem }
.toll span { position: relative; flex: 1 }
.toll .later { opacity: 0.25 }
.toll i { position: absolute; inset: auto 0 0; border-radius: 2px 2px 0 0; transition: height var(--glide) }
.toll .really { background: var(--border) }
.toll .replayed { background: var(--foreground) }

.score { display: grid; text-align: end; line-height: 1.25; font-variant-numeric: tabular-nums }
.score b { font-size: 1.7rem }

.need { display: flex; flex-wrap: wrap; gap: 4px; padding-top: 0.4rem; border-top: 3px solid var(--tone) }
.need h3 { display: flex; width: 100%; justify-content: space-between; gap: 0.5rem; font-size: 0.9rem }
.need button {
  justify-content: center;
  min-width: 3.9rem;
  max-width: 100%;
  padding: 0.2rem;
  font-size: 0.75rem;
  text-align: center;
  background: color-mix(in srgb, var(--tone) 14%, var(--card));
  border-radius: 4px;
}
.need button:hover { box-shadow: 0 0 0 2px var(--tone) }

@media (width < 40rem) {
  .transport { grid-template-columns: 9rem 1fr }
  .timeline { grid-area: 2 / 1 / auto / -1 }
}
