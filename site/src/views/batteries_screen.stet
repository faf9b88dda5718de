// Every battery's health, set against how often its tablet died.
import fields
import extra/data_table { DataTable, column }
import ../dashboard
import ../rules/failures { Cause, Failure }
import ../rules/findings { Battery }
import ../rules/fleet { Percent }
import ../rules/health { sound_from, worn_up_to }
import ../rules/tally { Tally }
import ./causes { CauseTag }
import ./gauge { Gauge }

// A tablet that dies this often is one that teachers would ask to have replaced.
const often = 5

data Row {
  key name: Text,
  school: Text,
  model: Text,
  health: Percent?,
  verdict: Text,
  deaths: Int,
  gaps: Int,
  main_cause: Cause?,
  day_to_open: Int,

  // The search reads these, since the two cells don't show their fields' own text.
  health_text: Text,
  cause_text: Text,
}

Row is fields.Fields

fn Row.new(battery: Battery, failures: [Failure]) -> Row {
  tablet = battery.tablet
  own = failures.filter(failure => failure.tablet == tablet.name)
  counts = Tally(own)
  main_cause = if own.is_empty() { none } else { Cause.all.max_by(cause => counts.of(cause)) }
  Row {
    name: tablet.name,
    school: tablet.cart.school,
    model: tablet.model.name,
    health: battery.health,
    verdict: battery.condition().label,
    deaths: own.size,
    gaps: battery.days_with_gaps(),
    main_cause,
    day_to_open: own.last()?.day else 0,
    health_text: battery.health.map(percent => "{percent}%") else "",
    cause_text: main_cause?.label else "",
  }
}

pub view BatteriesScreen() {
  live rows = dashboard.found.batteries.map(battery => Row(battery, dashboard.found.failures))

  suspects = @rows.filter(row => row.deaths >= often)
  sound = suspects.count(row => health.condition(row.health) == :sound)

  <hgroup class="headline">
    <h1>
      "{suspects.size} tablets died {often} times or more. "
      <em>"In {sound}, the battery is sound."</em>
    </h1>
    <p>
      "Health comes from how fast a battery drains for the apps in use, and never from how often it dies."
    </p>
  </hgroup>
  <HealthChart rows={@rows}/>
  <BatteryTable rows={@rows}/>
}

// The chart's health axis starts at `least_health`, and its other ends at `most_deaths`.
data Scale { least_health: Int, most_deaths: Int }

fn Scale.new(rows: [Row], day_count: Int) -> Scale {
  lowest = rows.filter_map(row => row.health).min() else 100
  Scale { least_health: min(lowest / 10 * 10, 30), most_deaths: day_count.ceil_div(5) * 5 }
}

// This is a percentage of the chart's width, so that it fits any screen without shrinking its text.
fn Scale.x_of(self, percent: F64) -> F64 {
  ((percent - F64(@least_health)) * 100.0 / F64(100 - @least_health)).round_to(1)
}

fn Scale.y_of(self, deaths: Int) -> Int { 270 - deaths * 240 / @most_deaths }

// Tablets that tie are fanned out, so that none is hidden. A full fan starts over, and one near the
// right edge opens to the left, so that it stays inside the chart.
const fan_size = 9

fn fan_offset(rows: [Row], at: Int) -> Int {
  row = rows[at]
  ties = rows[..at].count(other => other.health == row.health and other.deaths == row.deaths)
  ties % fan_size * if (row.health else 0) > 90 { -3 } else { 3 }
}

view HealthChart(rows: List<Row>) {
  scale = Scale(rows, dashboard.roster.dates.size)

  // A zone ends halfway between two percentages, so that no dot is on its edge.
  worn_edge = scale.x_of(F64(worn_up_to) + 0.5)
  sound_edge = scale.x_of(F64(sound_from) - 0.5)
  left_off = rows.filter(row => row.health is none).map(row => row.name)

  <section class="panel">
    <hgroup>
      <h2>"Days it died, against battery health"</h2>
      <p>
        "Each dot is a tablet, in the color of its most common cause. "
        "The band from {worn_up_to + 1}% to {sound_from - 1}% is too close to call."
        if not left_off.is_empty() { " Left off for too few readings: {left_off.join(", ")}." }
      </p>
    </hgroup>
    <svg class="healths" height="300" role="img" aria-label="Failures against health">
      <rect class="worn-zone" width="{worn_edge}%" height={scale.y_of(0)}/>
      <rect
        class="band"
        x="{worn_edge}%"
        width="{(sound_edge - worn_edge).round_to(1)}%"
        height={scale.y_of(0)}
      />
      <text class="axis" x="{worn_edge / 2.0}%" y="17">"Worn"</text>
      <text class="axis" x="{(sound_edge + 100.0) / 2.0}%" y="17">"Sound"</text>
      for deaths in 0..=scale.most_deaths by 5 {
        <line class="grid" x1="0" x2="100%" y1={scale.y_of(deaths)} y2={scale.y_of(deaths)}/>
        <text class="axis" x="-16" y={scale.y_of(deaths) + 4}>"{deaths}"</text>
      }
      for percent in scale.least_health..=100 by 10 {
        <text class="axis" x="{scale.x_of(F64(percent))}%" y="294">"{percent}%"</text>
      }
      for at, row in rows {
        <Dot row={row} scale={scale} offset={fan_offset(rows, at)}/>
      }
    </svg>
    <ul class="legend">
      for cause in Cause.all { <li><i class="{cause.name}"></i>{cause.label}</li> }
      <li>
        <i class="sound"></i>
        if rows.any(row => row.gaps > 0) { "Never seen to die" } else { "Never died" }
      </li>
    </ul>
  </section>
}

// The keyboard reaches the same tablets by the table.
view Dot(row: Row, scale: Scale, offset: Int) {
  percent = row.health else return

  <circle
    class="{row.main_cause?.name else "sound"}"
    cx="{scale.x_of(F64(percent))}%"
    cy={scale.y_of(row.deaths)}
    style.translate="{offset}px"
    r="5.5"
    role="presentation"
    on.click={dashboard.open(row.name, row.day_to_open)}
  >
    <title>"{row.name}: {percent}%, {row.deaths.with_noun("failure", "failures")}"</title>
  </circle>
}

view BatteryTable(rows: List<Row>) {
  live columns = [
    column("name", "Tablet"),
    column("school", "School", filter: true),
    column("model", "Model", filter: true),
    column("verdict", "Battery", filter: true),
    column("main_cause", "Most common cause", also_shows: ["cause_text"]),
    column("deaths", "Days it died"),
    column("gaps", "Days with gaps"),
    column("health", "Health", cell_class: "card-top", also_shows: ["health_text"]),
  ]
  live table = data_table.table(rows, row => row.name, @columns, default_sort: "health")

  <section class="panel">
    <DataTable table={@table} label="Batteries">
      view cell(row, field) {
        match field {
          "name" => <button
            class="link row-link"
            on.click={dashboard.open(row.name, row.day_to_open)}
          >
            {row.name}
          </button>
          "main_cause" => if row.main_cause is some(cause) { <CauseTag cause={cause}/> }
          "health" => if row.health is some(percent) {
            <span class="{health.condition(percent).name}">
              "{percent}% "<Gauge percent={percent}/>
            </span>
          }
          else => "{@table.cell_text(row, field)}"
        }
      }
    </DataTable>
  </section>
}
