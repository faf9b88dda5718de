import icons { Icon }
import ./views/overview { Overview }

view Page() {
  <div class="page">
    <header class="masthead">
      <span class="title"><Icon name={icons.battery_low}/>"Tablets That Die by Lunch"</span>
    </header>
    <main class="screen"><Overview/></main>
  </div>
}
