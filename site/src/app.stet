import browser
import icons { Icon }
import widgets/tabs
import ./dashboard
import ./files/forms { Form }
import ./files/writing
import ./player
import ./views/batteries_screen { BatteriesScreen }
import ./views/open_dialog { OpenDialog }
import ./views/overview { Overview }
import ./views/plan_screen { PlanScreen }
import ./views/replay_screen { ReplayScreen }
import ./views/small_print { SmallPrint }
import ./views/tablet_sheet { TabletSheet }

table Screen | label: Str {
  failures   | "Failures"
  replay     | "Replay"
  batteries  | "Batteries"
  plan       | "Repair plan"
}

var screen = Screen.failures
var is_choosing_files = false

fn show(chosen: Screen) {
  player.pause()
  @screen = chosen
}

// The made-up districts all have the same days, so the replay keeps its day from one to the next.
fn make_up_another() {
  if dashboard.own is not none { player.forget_day() }
  dashboard.make_up_another()
}

fn download_readings() {
  for form in Form.all {
    Files.download(File([writing.text_of(form, dashboard.tablets)], "{form.name}.csv"))
  }
}

view Page() {
  <div class="page">
    <header class="masthead">
      <span class="title"><Icon name={icons.battery_low}/>"Tablets That Die by Lunch"</span>
      <tabs.Tabs
        id="screens"
        aria-label="Screens"
        items={Screen.all}
        selected={@screen}
        on.select={show(value)}
      >
        view label(item) { {item.label} }
      </tabs.Tabs>
      <div class="sources">
        <button class="ghost small" aria-label="Open readings" on.click={@is_choosing_files = true}>
          <Icon name={icons.folder_open}/><span class="wide-only">"Open readings"</span>
        </button>
        <button class="ghost small" aria-label="Download readings" on.click={download_readings()}>
          <Icon name={icons.download}/><span class="wide-only">"Download readings"</span>
        </button>
        <button class="ghost small" aria-label="Another district" on.click={make_up_another()}>
          <Icon name={icons.dices}/><span class="wide-only">"Another district"</span>
        </button>
      </div>
    </header>
    <OpenFiles/>

    // Other files start the screen over, along with its table's own filters.
    <main key={dashboard.own?.number else 0}>
      <tabs.Panel id="screens" class="screen">
        match @screen {
          :failures => <Overview/>
          :replay => <ReplayScreen/>
          :batteries => <BatteriesScreen/>
          :plan => <PlanScreen/>
        }
      </tabs.Panel>
    </main>
    <SmallPrint/>
    if dashboard.opened is some(opened) { <TabletSheet name={opened.tablet} day={opened.day}/> }
    if @is_choosing_files { <OpenDialog on.close={@is_choosing_files = false}/> }
  </div>
}

view OpenFiles() {
  names = dashboard.own?.file_names else return
  dates = dashboard.roster.dates

  <p class="open-files" role="status">
    "Open: {names.join(", ")}. The school days run from {dates[0]} to {dates[dates.size - 1]}."
  </p>
}
