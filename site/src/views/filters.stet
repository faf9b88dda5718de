// The lists of schools, models and lessons to filter by, and the bar that says what's picked.
import icons { Icon }
import ../dashboard
import ../rules/tally { Pick, Tally }
import ./causes { CauseBar }
import ./words

pub view PickList(title: Str, choices: List<Pick>) {
  live tallies = choices.map(pick => dashboard.tally_with(pick))
  live most = @tallies.map(counts => counts.total()).max() else 0

  <div class="pick-list" role="group" aria-label={title}>
    <h2>{title}</h2>
    for at, pick in choices key at {
      <button
        class="plain"
        class.ruled-out={dashboard.is_ruled_out(pick)}
        aria-pressed={dashboard.picks.has(pick)}
        on.click={dashboard.toggle(pick)}
      >
        <span>{words.pick_name(pick)}</span>
        <CauseBar counts={@tallies[at]} most={@most}/>
        <b>"{@tallies[at].total()}"</b>
      </button>
    }
  </div>
}

pub view FilterBar() {
  all = dashboard.found.failures.size

  <div class="filter-bar" tabindex="-1">
    <p role="status">
      if dashboard.picks.is_empty() {
        "All {all} failures"
      } else {
        "{dashboard.shown.size} of {all} failures"
      }
    </p>
    <div class="share"><CauseBar counts={Tally(dashboard.shown)} most={dashboard.shown.size}/></div>
    for pick in dashboard.picks key pick {
      name = words.pick_name(pick)
      <button class="small" aria-label="Remove the filter {name}" on.click={dashboard.toggle(pick)}>
        {name}<Icon name={icons.x}/>
      </button>
    }
    if not dashboard.picks.is_empty() {
      <button class="small ghost" on.click={dashboard.clear_picks()}>"Clear filters"</button>
    }
  </div>
}
