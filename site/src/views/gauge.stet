import ../rules/fleet { Percent }

// A battery, filled this far in the color that it inherits as --tone.
pub view Gauge(percent: Percent) {
  <span class="gauge" aria-hidden="true"><i style.width="{percent}%"></i></span>
}
