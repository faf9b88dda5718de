// The state that the screens share: the district, its filters, and the tablet that's open.
import ./made_up/district { District, first_seed }
import ./rules/findings { Battery, Findings }
import ./rules/fleet { Tablet }
import ./rules/roster { Roster }
import ./rules/tally { Pick, Tally }

pub data Opened { tablet: Text, day: Int }

// A district's own readings. `number` tells one opening of files from the next.
pub data Own { number: Int, file_names: List<Text>, tablets: List<Tablet> }

var seed = first_seed
pub var own: Own? = none
pub var picks: List<Pick> = []
pub var opened: Opened? = none

pub live made_up = District(@seed)
pub live tablets = if @own is some(own) { own.tablets } else { @made_up.tablets }
pub live roster = Roster(@tablets)
pub live found = Findings(@tablets, @roster.slots)
pub live shown = tally.matching(@found.failures, @picks)

pub fn make_up_another() {
  @seed += 1
  @own = none
  clear_picks()
}

pub fn show_own(take file_names: List<Text>, take listed: List<Tablet>) {
  @own = Own { number: (@own?.number else 0) + 1, file_names, tablets: listed }
  clear_picks()
  close()
}

pub fn toggle(pick: Pick) { @picks = tally.toggled(@picks, pick) }
pub fn clear_picks() { @picks = [] }

// Whether the filters rule this out, so that picking it would take the place of one of them.
pub fn is_ruled_out(pick: Pick) -> Bool {
  @picks.any(other => other != pick and tally.clash(other, pick))
}

// Counts the failures that would show if this were picked, so that a button's figure is a promise.
pub fn tally_with(pick: Pick) -> Tally {
  Tally(tally.matching(@found.failures, tally.adding(@picks, pick)))
}

pub fn open(tablet: Str, day: Int) { @opened = Opened { tablet, day } }
pub fn close() { @opened = none }

pub fn battery_of(tablet: Str) -> Battery {
  @found.batteries.first_where(battery => battery.tablet.name == tablet)
    else panic("every name on the page is a tablet's")
}
