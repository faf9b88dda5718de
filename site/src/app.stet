import browser
import icons { Icon }
import widgets/tabs
import ./dashboard
import ./files/forms { Form }
import ./files/writing
import ./player
import ./views/batteries_screen { BatteriesScreen }
import ./views/overview { Overview }
import ./views/plan_screen { PlanScreen }
import ./views/replay_screen { ReplayScreen }
import ./views/small_print { SmallPrint }
import ./views/tablet_sheet { TabletSheet }

table Screen | label: Str {
  failures   | "Failures"
  replay     | "Replay"
  batteries  | "Batteries"
  plan       | "Repair plan"
}

var screen = Screen.failures

fn show(chosen: Screen) {
  player.pause()
  @screen = chosen
}

fn download_readings() {
  for form in Form.all {
    Files.download(File([writing.text_of(form, dashboard.tablets)], "{form.name}.csv"))
  }
}

view Page() {
  <div class="page">
    <header class="masthead">
      <span class="title"><Icon name={icons.battery_low}/>"Tablets That Die by Lunch"</span>
      <tabs.Tabs
        id="screens"
        aria-label="Screens"
        items={Screen.all}
        selected={@screen}
        on.select={show(value)}
      >
        view label(item) { {item.label} }
      </tabs.Tabs>
      <div class="sources">
        <button class="ghost small" aria-label="Download readings" on.click={download_readings()}>
          <Icon name={icons.download}/><span class="wide-only">"Download readings"</span>
        </button>
        <button
          class="ghost small"
          aria-label="Another district"
          on.click={dashboard.make_up_another()}
        >
          <Icon name={icons.dices}/><span class="wide-only">"Another district"</span>
        </button>
      </div>
    </header>
    <main>
      <tabs.Panel id="screens" class="screen">
        match @screen {
          :failures => <Overview/>
          :replay => <ReplayScreen/>
          :batteries => <BatteriesScreen/>
          :plan => <PlanScreen/>
        }
      </tabs.Panel>
    </main>
    <SmallPrint/>
    if dashboard.opened is some(opened) { <TabletSheet name={opened.tablet} day={opened.day}/> }
  </div>
}
