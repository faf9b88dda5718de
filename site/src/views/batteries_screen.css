.sideways { overflow-x: auto }
.healths { min-width: 48rem; max-width: none }
.worn-zone { fill: color-mix(in srgb, var(--red) 7%, transparent) }

circle { fill: var(--tone); stroke: var(--card) }
circle:hover { cursor: pointer; stroke: var(--foreground); stroke-width: 2 }
