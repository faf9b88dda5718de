.budget { display: flex; flex-wrap: wrap; align-items: center; gap: 0.5rem 1rem }
.budget label { font-weight: 600 }
.budget input { flex: 1 1 8rem; width: auto }
.budget output { min-width: 5rem; font-size: 1.5rem; font-weight: 700; font-variant-numeric: tabular-nums }

.progress { display: flex; height: 1.4rem; overflow: hidden; border-radius: 6px }
.progress i { background: var(--tone); transition: flex-grow var(--glide) }
.free { --tone: color-mix(in srgb, var(--green) 50%, var(--card)) }
.bought { --tone: var(--green) }
.left { --tone: var(--border) }

.jobs { display: grid; grid-template-columns: repeat(auto-fit, minmax(min(18rem, 100%), 1fr)); gap: 0.75rem }
.jobs header { display: flex; align-items: baseline; justify-content: space-between; gap: 0.5rem }

.job-list { padding: 0 }
.job-list li { display: flex; align-items: center; gap: 0.6rem; margin: 0; padding-block: 0.55rem; border-top: 1px solid var(--border) }
.job-list b { margin-left: auto; font-variant-numeric: tabular-nums }
