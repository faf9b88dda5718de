// The five causes, as cards to filter by and as a bar.
import icons { Icon }
import ../dashboard
import ../rules/failures { Cause }
import ../rules/tally { Tally }

table meaning(cause: Cause) -> Str {
  :missed_charge => "Flat before school, or started low and would have lasted from full."
  :bad_slot      => "Put away properly, in a slot that doesn't charge."
  :worn_battery  => "Dies even from full. A new battery would last."
  :heavy_lessons => "Dies even from full, and needs lighter lessons."
  :unexplained   => "The readings don't account for it, or no known fix would help."
}

pub view CauseCards() {
  <div class="causes" role="group" aria-label="Causes">
    for cause in Cause.all {
      <button
        class="plain {cause.name}"
        class.ruled-out={dashboard.is_ruled_out(:cause(cause))}
        aria-pressed={dashboard.picks.has(:cause(cause))}
        on.click={dashboard.toggle(:cause(cause))}
      >
        <span class="name"><CauseIcon cause={cause}/>{cause.label}</span>
        <b>"{dashboard.tally_with(:cause(cause)).total()}"</b>
        <small>{meaning(cause)}</small>
      </button>
    }
  </div>
}

pub view CauseIcon(cause: Cause) {
  <span class="cause-icon {cause.name}">
    match cause {
      :missed_charge => <Icon name={icons.unplug}/>
      :bad_slot => <Icon name={icons.zap_off}/>
      :worn_battery => <Icon name={icons.battery_warning}/>
      :heavy_lessons => <Icon name={icons.weight}/>
      :unexplained => <Icon name={icons.circle_dashed}/>
    }
  </span>
}

// The bar fills its space when the tally's total is `most`.
pub view CauseBar(counts: Tally, most: Int) {
  <span class="cause-bar" aria-hidden="true">
    for cause in Cause.all {
      <i
        class="{cause.name}"
        style.width="{(F64(counts.of(cause) * 100) / F64(max(most, 1))).round_to(1)}%"
      ></i>
    }
  </span>
}

pub view CauseTag(cause: Cause) {
  <span class="name tag"><CauseIcon cause={cause}/>{cause.label}</span>
}
