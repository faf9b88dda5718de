polyline {
  fill: none;
  stroke: var(--tone);
  stroke-width: 2.5;
  stroke-linecap: round;
  stroke-linejoin: round;
  vector-effect: non-scaling-stroke;
}
polyline.replayed { stroke-width: 2; stroke-dasharray: 5 5 }

.heavy { --tone: color-mix(in srgb, var(--teal) 14%, transparent); fill: var(--tone) }

.gap { fill: var(--card); stroke: var(--tone); stroke-dasharray: 3 3; vector-effect: non-scaling-stroke }
.legend .gap { background: none; border: 1.5px dashed var(--tone) }

.legend .line { width: 1.1rem; height: 0; background: none; border-top: 3px solid var(--tone); border-radius: 0 }
.legend .replayed { border-top: 2px dashed var(--tone) }

.thumbnail { width: 100%; height: 1.8rem; overflow: visible }
.thumbnail polyline { stroke-width: 1.5 }

@media (width < 40rem) {
  .day-chart .axis { font-size: 15px }
}
