// Every battery's health, set against how often its tablet died.
import fields
import extra/data_table { DataTable, column }
import ../dashboard
import ../made_up/district { day_count }
import ../rules/failures { Cause, Failure }
import ../rules/findings { Battery }
import ../rules/fleet { Percent }
import ../rules/health { worn_below }
import ../rules/tally { Tally }
import ./causes { CauseTag }
import ./gauge { Gauge }

// A tablet that dies this often is one that teachers would ask to have replaced.
const often = 5

data Row {
  key name: Text,
  school: Text,
  model: Text,
  health: Percent?,
  verdict: Text,
  deaths: Int,
  main_cause: Cause?,
  day_to_open: Int,
}

Row is fields.Fields

fn Row.new(battery: Battery, failures: [Failure]) -> Row {
  tablet = battery.tablet
  own = failures.filter(failure => failure.tablet == tablet.name)
  counts = Tally(own)
  Row {
    name: tablet.name,
    school: tablet.cart.school.label,
    model: tablet.model.label,
    health: battery.health,
    verdict: battery.condition().label,
    deaths: own.size,
    main_cause: if own.is_empty() { none } else { Cause.all.max_by(cause => counts.of(cause)) },
    day_to_open: own.last()?.day else 0,
  }
}

pub view BatteriesScreen() {
  live rows = dashboard.found.batteries.map(battery => Row(battery, dashboard.found.failures))

  suspects = @rows.filter(row => row.deaths >= often)
  sound = suspects.count(row => health.condition(row.health) == :sound)

  <hgroup class="headline">
    <h1>
      "{suspects.size} tablets died {often} times or more. "
      <em>"In {sound}, the battery is sound."</em>
    </h1>
    <p>
      "Health comes from how fast a battery drains for the apps in use, and never from how often it dies."
    </p>
  </hgroup>
  <HealthChart rows={@rows}/>
  <BatteryTable rows={@rows}/>
}

fn x_of(percent: Int) -> Int { percent * 15 }
fn y_of(deaths: Int) -> Int { 270 - deaths * 12 }

view HealthChart(rows: List<Row>) {
  // The axis starts at the multiple of ten that's just below the worst battery.
  lowest = (min(rows.filter_map(row => row.health).min() else 100, worn_below) - 1) / 10 * 10
  (left, right) = (x_of(lowest), x_of(101))

  <section class="panel">
    <hgroup>
      <h2>"Days it died, against battery health"</h2>
      <p>"Each dot is a tablet, in the color of its most common cause."</p>
    </hgroup>
    <div class="sideways">
      <svg
        class="healths"
        viewBox="{left - 32} 0 {right - left + 40} 300"
        role="img"
        aria-label="Failures against health"
      >
        <rect class="worn-zone" x={left} y="0" width={x_of(worn_below) - left} height={y_of(0)}/>
        <text class="axis" x={(left + x_of(worn_below)) / 2} y="17">"Worn"</text>
        <text class="axis" x={(right + x_of(worn_below)) / 2} y="17">"Sound"</text>
        for deaths in 0..=day_count by 5 {
          <line class="grid" x1={left} x2={right} y1={y_of(deaths)} y2={y_of(deaths)}/>
          <text class="axis" x={left - 18} y={y_of(deaths) + 4}>"{deaths}"</text>
        }
        for percent in lowest..=100 by 10 {
          <text class="axis" x={x_of(percent)} y="294">"{percent}%"</text>
        }
        // The keyboard reaches the same tablets through the table.
        for at, row in rows {
          percent = row.health else continue
          // Tablets that tie are fanned out, so that none is hidden.
          ties =
            rows[..at].count(other => other.health == row.health and other.deaths == row.deaths)
          <circle
            class="{row.main_cause?.name else "sound"}"
            cx={x_of(percent) + 3 * ties}
            cy={y_of(row.deaths)}
            r="5.5"
            role="presentation"
            on.click={dashboard.open(row.name, row.day_to_open)}
          >
            <title>"{row.name}: {percent}%, {row.deaths.with_noun("failure", "failures")}"</title>
          </circle>
        }
      </svg>
    </div>
    <ul class="legend">
      for cause in Cause.all { <li><i class="{cause.name}"></i>{cause.label}</li> }
      <li><i class="sound"></i>"Never died"</li>
    </ul>
  </section>
}

view BatteryTable(rows: List<Row>) {
  live columns = [
    column("name", "Tablet"),
    column("school", "School", filter: true),
    column("model", "Model", filter: true),
    column("verdict", "Battery", filter: true),
    column("main_cause", "Most common cause"),
    column("deaths", "Days it died"),
    column("health", "Health", cell_class: "card-top"),
  ]
  live table = data_table.table(rows, row => row.name, @columns, default_sort: "health")

  <section class="panel">
    <DataTable table={@table} label="Batteries">
      view cell(row, field) {
        match field {
          "name" => <button
            class="link row-link"
            on.click={dashboard.open(row.name, row.day_to_open)}
          >
            {row.name}
          </button>
          "main_cause" => if row.main_cause is some(cause) { <CauseTag cause={cause}/> }
          "health" => if row.health is some(percent) {
            <span class="{health.condition(percent).name}">
              "{percent}% "<Gauge percent={percent}/>
            </span>
          }
          else => "{@table.cell_text(row, field)}"
        }
      }
    </DataTable>
  </section>
}
