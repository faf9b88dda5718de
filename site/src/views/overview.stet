// The first screen: the failures, and everything that filters them.
import ../dashboard
import ../rules/tally { Pick }
import ../rules/timetable { Lesson, first_bell, lunch_period, period_minutes, period_of }
import ./carts { Carts, SlotEvidence }
import ./causes { CauseCards }
import ./deaths_chart { DeathsChart }
import ./failure_table { FailureTable }
import ./filters { FilterBar, PickList }
import ./words

pub view Overview() {
  <Headline/>
  <FilterBar/>
  <CauseCards/>
  <div class="with-aside">
    <DeathsChart/>
    <section class="panel">
      <PickList
        title="School"
        choices={dashboard.roster.schools.map(school => Pick.school(school))}
      />
      <PickList title="Model" choices={dashboard.roster.models.map(model => Pick.model(model))}/>
    </section>
    <Carts/>
    <div class="column">
      <section class="panel">
        <PickList
          title="Lesson it died in"
          choices={Lesson.all.map(lesson => Pick.lesson(lesson))}
        />
        <small class="muted">"A tablet that was flat before school is under no lesson."</small>
      </section>
      <SlotEvidence/>
    </div>
  </div>

  // A change of filter starts the table over, at its first page.
  <FailureTable key={dashboard.picks}/>
}

view Headline() {
  live gaps = dashboard.found.batteries.sum(battery => battery.days_with_gaps())

  all_days = dashboard.found.batteries.size * dashboard.roster.dates.size
  failures = dashboard.found.failures
  tablets = Set.of(failures.map(failure => failure.tablet)).size
  lunch = dashboard.roster.lunch_period
  by_lunch = failures.count(failure => period_of(failure.died_at) <= (lunch else lunch_period))
  midday = if lunch is none {
    words.hour(first_bell + (lunch_period + 1) * period_minutes)
  } else {
    "the end of lunch"
  }

  worn = dashboard.found.worn_tablets().size
  span = if dashboard.own is none {
    "four weeks"
  } else {
    dashboard.roster.dates.size.with_noun("school day", "school days")
  }

  <hgroup class="headline">
    <h1>
      "{tablets} of {dashboard.found.batteries.size.with_noun("tablet", "tablets")} died in class. "
      <em>
        if worn == 0 {
          "No battery is known to be worn."
        } else {
          "Only {worn.with_noun("battery is worn", "batteries are worn")}."
        }
      </em>
    </h1>
    <p>
      "They ran flat {failures.size.with_noun("time", "times")} in {span}, {by_lunch.with_commas()} of them by {midday}. "
      "Click a cause, school, model, lesson or cart slot to see why."
    </p>
    <p class="gap-count">
      if @gaps == 0 {
        "No days have gaps in their readings."
      } else {
        "{@gaps.with_noun("day has a gap in its", "days have gaps in their")} readings, out of {all_days.with_noun("tablet-day", "tablet-days")}. "
        "A day with a gap never counts toward a battery's health, a slot's evidence or a job."
      }
    </p>
  </hgroup>
}
