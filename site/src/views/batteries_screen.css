.healths { width: calc(100% - 2.5rem); height: 300px; margin-left: 1.6rem; overflow: visible }
.worn-zone { fill: color-mix(in srgb, var(--red) 7%, transparent) }

circle { fill: var(--tone); stroke: var(--card) }
circle:hover { cursor: pointer; stroke: var(--foreground); stroke-width: 2 }

@media (width < 40rem) {
  circle { r: 3.5px }
}
