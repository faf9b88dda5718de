// The state that the views share: which district is showing, and how its failures are filtered.
import ./made_up/cast
import ./made_up/district { District, first_seed }
import ./rules/findings { Findings }
import ./rules/tally { Pick, Tally }

pub var seed = first_seed
pub var picks: List<Pick> = []

pub live made_up = District(@seed)
pub live found = Findings(@made_up.tablets, cast.slots)
pub live shown = tally.matching(@found.failures, @picks)

pub fn toggle(pick: Pick) { @picks = tally.toggled(@picks, pick) }
pub fn clear_picks() { @picks = [] }

// Counts the failures that would show if this were picked, so that a button's figure is a promise.
pub fn tally_with(pick: Pick) -> Tally {
  Tally(tally.matching(@found.failures, tally.adding(@picks, pick)))
}
