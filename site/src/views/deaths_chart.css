.deaths { margin-top: auto }
circle { fill: var(--tone); transition: cx var(--glide), cy var(--glide), fill var(--glide) }

/* Thousands of dots would take seconds to glide. */
.crowded circle { transition: none }

circle:hover { cursor: pointer; stroke: var(--foreground); stroke-width: 2 }
circle.filtered-out { fill: var(--border) }

/* The drawing shrinks to fit a phone, so its labels have to start larger. */
@media (width < 40rem) {
  .deaths { overflow: visible }
  .deaths .axis { font-size: 21px }
}
