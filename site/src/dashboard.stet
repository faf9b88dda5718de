// The state that the screens share: the district, its filters, and the tablet that's open.
import ./made_up/cast
import ./made_up/district { District, first_seed }
import ./rules/findings { Battery, Findings }
import ./rules/tally { Pick, Tally }

pub data Opened { tablet: Text, day: Int }

pub var seed = first_seed
pub var picks: List<Pick> = []
pub var opened: Opened? = none

pub live made_up = District(@seed)
pub live found = Findings(@made_up.tablets, cast.slots)
pub live shown = tally.matching(@found.failures, @picks)

pub fn toggle(pick: Pick) { @picks = tally.toggled(@picks, pick) }
pub fn clear_picks() { @picks = [] }

// Counts the failures that would show if this were picked, so that a button's figure is a promise.
pub fn tally_with(pick: Pick) -> Tally {
  Tally(tally.matching(@found.failures, tally.adding(@picks, pick)))
}

pub fn open(tablet: Str, day: Int) { @opened = Opened { tablet, day } }
pub fn close() { @opened = none }

pub fn battery_of(tablet: Str) -> Battery {
  @found.batteries.first_where(battery => battery.tablet.name == tablet)
    else panic("every name on the page is a tablet's")
}
