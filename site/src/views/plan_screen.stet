// What to do about it, for a budget.
import browser
import csv
import icons { Icon }
import ../dashboard
import ../rules/failures { Cause }
import ../rules/repairs { Job, Plan, Repair, battery_price, cost, saved, slot_price, tablet_price }
import ./causes { CauseIcon }
import ./words

var budget: Size = 400

live called_for = repairs.called_for(dashboard.found.failures)
live plan = Plan(@called_for, @budget)

pub view PlanScreen() {
  failures = dashboard.found.failures
  tablets = Set.of(failures.map(failure => failure.tablet)).size
  span = if dashboard.own is none { "these four weeks" } else { "these readings" }

  <hgroup class="headline">
    <h1>
      "Spend {dollars(cost(@plan.bought))}, do the free jobs, "
      <em>"and prevent {saved(@plan.free) + saved(@plan.bought)} of {failures.size} failures."</em>
    </h1>
    <p>
      "That's going by {span}, and counts only what each job would prevent by itself. "
      "Replacing {if tablets == 1 { "the tablet" } else { "all {tablets} tablets" }} that died would cost {dollars(tablets * tablet_price)}."
    </p>
  </hgroup>
  <section class="panel"><Budget/><Progress total={failures.size}/></section>
  <div class="jobs">
    <JobList title="Free" jobs={@plan.free} empty="No change of habit would do much."/>
    <JobList title="Buy now" jobs={@plan.bought} empty="The budget doesn't cover any repair."/>
    <JobList
      title="When there's more money"
      jobs={@plan.waiting}
      empty="The budget covers every repair that would help by itself."
    />
  </div>
}

view Budget() {
  <div class="budget">
    <label for="budget">"Budget"</label>
    <input id="budget" type="range" min="0" max="2000" step="5" value={edit @budget}/>
    <output>{dollars(@budget)}</output>
    <small class="muted">
      "A battery is {dollars(battery_price)}, and mending a slot is {dollars(slot_price)}."
    </small>
    <button
      on.click={Files.download(File([work_order(@plan.free + @plan.bought)], "work-order.csv"))}
    >
      <Icon name={icons.download}/>"Download the work order"
    </button>
  </div>
}

view Progress(total: Int) {
  left = total - saved(@plan.free) - saved(@plan.bought)

  <div class="progress" aria-hidden="true">
    <i class="free" style.flex-grow="{saved(@plan.free)}"></i>
    <i class="bought" style.flex-grow="{saved(@plan.bought)}"></i>
    <i class="left" style.flex-grow="{left}"></i>
  </div>
  <ul class="legend">
    <li><i class="free"></i>"{saved(@plan.free)} prevented for free"</li>
    <li><i class="bought"></i>"{saved(@plan.bought)} by repairs"</li>
    <li><i class="left"></i>"{left} left"</li>
  </ul>
}

view JobList(title: Str, jobs: List<Repair>, empty: Str) {
  <section class="panel" aria-label={title}>
    <header><h2>{title}</h2><small class="muted">"Failures prevented"</small></header>
    if jobs.is_empty() { <p class="muted">{empty}</p> }
    <ul class="job-list">
      for repair in jobs key describe(repair.job) {
        <li>
          <CauseIcon cause={cause_behind(repair.job)}/>
          <span>{describe(repair.job)}</span>
          <b>"{repair.saves}"</b>
        </li>
      }
    </ul>
  </section>
}

fn dollars(amount: Int) -> Text { "${amount.with_commas()}" }

fn describe(job: Job) -> Text {
  match job {
    :replace_battery(tablet) => "Replace the battery in {tablet}"
    :mend_slot(slot) => "Mend {words.slot_name(slot)}"
    :check_port(tablet) => "Check {tablet}'s port, and try it in another slot"
    :put_away(cart) => "See that tablets go back in {cart.name()}"
    :lighten(cart, weekday) => "Lighten {words.weekday(weekday)}s for {cart.name()}"
  }
}

fn cause_behind(job: Job) -> Cause {
  match job {
    :replace_battery(_) => :worn_battery
    :mend_slot(_) => :bad_slot
    :check_port(_) | :put_away(_) => :missed_charge
    :lighten(_, _) => :heavy_lessons
  }
}

fn work_order(jobs: [Repair]) -> Text {
  var writer = csv.Writer.for_people(',')
  writer.write_row(["Job", "Dollars", "Failures prevented"])
  for repair in jobs {
    writer.write_row([describe(repair.job), "{repair.price()}", "{repair.saves}"])
  }

  writer.take_text()
}
