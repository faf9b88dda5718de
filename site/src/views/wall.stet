// Every tablet's battery at the replay's time, a cart to a row.
import icons { Icon }
import widgets/tooltips
import ../dashboard
import ../player { Replayed }
import ../rules/fleet { Cart }
import ../rules/timetable { period_of }
import ./gauge { Gauge }
import ./words

pub view Wall() {
  <div class="wall">
    for cart in dashboard.roster.carts key words.cart_name(cart) { <Shelf cart={cart}/> }
  </div>
  <tooltips.Tooltips popup_class="wall-tip"/>
  <ul class="legend">
    <li><i class="running"></i>"Still going"</li>
    <li><i class="rescued"></i>"Alive thanks to a fix"</li>
    <li><i class="any-need"></i>"Dead, in the color of what it needed"</li>
  </ul>
}

view Shelf(cart: Cart) {
  live tablets = player.tablets.filter(tablet => tablet.cart == cart)

  lesson = @tablets[0].run.lessons[period_of(player.tick)]

  <div class="shelf">
    <h3>
      {words.cart_name(cart)}
      <small class.heavy={lesson.is_heavy()}>
        {lesson.label}
        if lesson.is_heavy() {
          if player.fixes.lighter_lessons { ", made lighter" } else { ", a heavy lesson" }
        }
      </small>
    </h3>
    <div class="cells">
      for tablet in @tablets { <Cell tablet={tablet}/> }
    </div>
  </div>
}

view Cell(tablet: Replayed) {
  level = tablet.levels[player.tick]
  is_rescued = tablet.run.recorded[player.tick] == 0

  // A tooltip keeps its first text while the day plays on, so this one says when it was true.
  <button
    class="plain"
    aria-label="{tablet.name}: {level}%"
    data-tip="{tablet.name}: {level}% at {words.time(player.tick)}"
    on.click={dashboard.open(tablet.name, player.day)}
  >
    if level == 0 {
      <span class="flat {tablet.need.name}"><Gauge percent={0}/><Icon name={icons.x}/></span>
    } else {
      <span class={if is_rescued { "rescued" } else { "running" }}>
        <Gauge percent={level}/>
      </span>
    }
  </button>
}
