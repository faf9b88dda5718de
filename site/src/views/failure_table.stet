// The failures that pass the filters, a row each.
import fields
import extra/data_table { Query, column }
import ../dashboard
import ../rules/failures { Cause, Failure }
import ../rules/fleet { Percent }
import ../rules/timetable { Tick }
import ./causes { CauseTag }
import ./words

data Row {
  tablet: Text,
  day: Int,
  date: Text,
  night: Text,
  start: Percent?,
  died_at: Tick,
  lesson: Text,
  cause: Cause,
}

Row is fields.Fields

fn Row.new(failure: Failure) -> Row {
  Row {
    tablet: failure.tablet,
    day: failure.day,
    date: words.date(failure.date),
    night: failure.slot.map(slot => words.slot_name(slot)) else "Left out",
    start: failure.start,
    died_at: failure.died_at,
    lesson: failure.lesson()?.label else "Before school",
    cause: failure.cause,
  }
}

pub view FailureTable() {
  var query = Query { page_size: 10 }
  live columns = [
    column("tablet", "Tablet"),
    column("day", "Day"),
    column("night", "The night before"),
    column("start", "Began at"),
    column("died_at", "Flat by"),
    column("lesson", "Lesson"),
    column("cause", "Cause", cell_class: "card-top"),
  ]
  live rows = dashboard.shown.map(failure => Row(failure))
  live table = data_table.table(
    @rows,
    row => "{row.tablet}/{row.day}",
    @columns,
    @query,
    default_sort: "-day,died_at",
    on.query: @query = value,
  )

  <section class="panel failures">
    <h2>"The failures, one by one"</h2>
    <data_table.Table
      table={@table}
      label="Failures"
      empty="No tablet died that matches all of these filters."
    >
      view cell(row, field) {
        match field {
          "tablet" => <button
            class="link row-link"
            aria-label="{row.tablet} on {row.date}"
            on.click={dashboard.open(row.tablet, row.day)}
          >
            {row.tablet}
          </button>
          "day" => "{row.date}"
          "start" => if row.start is some(level) { "{level}%" } else { "Unknown" }
          "died_at" => "{words.time(row.died_at)}"
          "cause" => <CauseTag cause={row.cause}/>
          else => "{@table.cell_text(row, field)}"
        }
      }
    </data_table.Table>
    <data_table.Footer table={@table}/>
  </section>
}
