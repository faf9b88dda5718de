// What the page tests compare the screen with. They count these failures for themselves.
import ./made_up/cast
import ./made_up/district { District, first_seed }
import ./rules/failures { Cause, Failure }
import ./rules/findings { Findings }

pub fn findings_of(seed: Int = first_seed) -> Findings {
  Findings(District(seed).tablets, cast.slots)
}

pub fn by_cause(failures: [Failure]) -> List<Text> {
  Cause.all.map(cause => "{failures.count(failure => failure.cause == cause)}")
}
