import icons { Icon }
import ./dashboard
import ./views/overview { Overview }
import ./views/tablet_sheet { TabletSheet }

view Page() {
  <div class="page">
    <header class="masthead">
      <span class="title"><Icon name={icons.battery_low}/>"Tablets That Die by Lunch"</span>
    </header>
    <main class="screen"><Overview/></main>
    if dashboard.opened is some(opened) { <TabletSheet name={opened.tablet} day={opened.day}/> }
  </div>
}
