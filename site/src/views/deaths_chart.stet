// Every failure as one dot, piled up at the time that the tablet died.
import ../dashboard
import ../rules/failures { Failure }
import ../rules/tally { Pick }
import ../rules/timetable { last_tick, minute_of, ticks_per_period }
import ./words

const pile_width = 27
const dots_width = 24.0
const tallest_pile = 400.0
const margin = 8
const chart_width = (last_tick + 1) * pile_width + 2 * margin

// The baseline is at y = 0, so the piles rise through negative numbers.
data Dot { failure: Failure, x: F64 = 0.0, y: F64 = 0.0, is_shown: Bool }

// A pile is three dots across, unless it takes more and smaller ones to fit the tallest.
fn dots_across(failures: [Failure]) -> Int {
  var heights = List.filled(last_tick + 1, 0)
  for failure in failures { heights[failure.died_at] += 1 }
  most = heights.max() else 0
  var across = 3
  while F64(most.ceil_div(across)) * dots_width / F64(across) > tallest_pile { across += 1 }
  across
}

// The dots keep the failures' order, so each one glides to its new place when a filter changes.
fn pile_up(failures: [Failure], picks: [Pick], across: Int) -> List<Dot> {
  pitch = dots_width / F64(across)
  var dots =
    failures.map(failure => Dot { failure, is_shown: picks.all(pick => pick.matches(failure)) })
  var heights = List.filled(last_tick + 1, 0)
  from_bottom = List
    .filled_by(dots.size, at => at)
    .sorted_by(at => (not dots[at].is_shown, Int(failures[at].cause)))
  for at in from_bottom {
    tick = failures[at].died_at
    dots[at].x =
      (F64(x_of(tick)) + (F64(heights[tick] % across) + 0.5) * pitch - dots_width / 2.0).round_to(2)
    dots[at].y = (-2.0 - (F64(heights[tick] / across) + 0.5) * pitch).round_to(2)
    heights[tick] += 1
  }

  dots
}

fn x_of(tick: Int) -> Int { margin + tick * pile_width + pile_width / 2 }

pub view DeathsChart() {
  live across = dots_across(dashboard.found.failures)
  live dots = pile_up(dashboard.found.failures, dashboard.picks, @across)
  live top = (@dots.map(dot => dot.y).min() else 0.0) - 28.0

  radius = (10.5 / F64(@across)).round_to(2)
  lunch_width = ticks_per_period * pile_width

  <section class="panel">
    <hgroup>
      <h2>"When they died"</h2><p>"Each dot is one tablet on one day. Click it for the story."</p>
    </hgroup>
    <svg
      class="deaths"
      class.crowded={@dots.size > 2000}
      viewBox="0 {@top} {chart_width} {24.0 - @top}"
      role="img"
      aria-label="Failures by time of day"
    >
      if dashboard.roster.lunch_period is some(period) {
        lunch_x = x_of(period * ticks_per_period) + pile_width / 2
        <rect class="band" x={lunch_x} y={@top} width={lunch_width} height={-@top} rx="4"/>
        <text class="axis" x={lunch_x + lunch_width / 2} y={@top + 16.0}>"Lunch"</text>
      }
      <line class="grid" x1="0" x2={chart_width} y1="0" y2="0"/>
      for tick in 0..=last_tick by ticks_per_period {
        <text class="axis" x={x_of(tick)} y="18">{words.hour(minute_of(tick))}</text>
      }
      for at, dot in @dots key at {
        failure = dot.failure
        // The keyboard reaches the same failures through the table.
        <circle
          class="{failure.cause.name}"
          class.filtered-out={not dot.is_shown}
          cx={dot.x}
          cy={dot.y}
          r={radius}
          role="presentation"
          on.click={dashboard.open(failure.tablet, failure.day)}
        >
          <title>"{failure.tablet}, {words.date(failure.date)}: {failure.cause.label}"</title>
        </circle>
      }
    </svg>
  </section>
}
