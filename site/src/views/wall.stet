// Every tablet's battery at the replay's time, a cart to a row.
import icons { Icon }
import widgets/tooltips
import ../dashboard
import ../player { Replayed }
import ../rules/fleet { Cart }
import ../rules/timetable { period_of }
import ./gauge { Gauge }
import ./words

pub view Wall() {
  <div class="wall">
    for cart in dashboard.roster.carts key cart.name() { <Shelf cart={cart}/> }
  </div>
  <tooltips.Tooltips popup_class="wall-tip"/>
  <ul class="legend">
    <li><i class="running"></i>"Still going"</li>
    <li><i class="rescued"></i>"Alive thanks to a fix"</li>
    <li><i class="any-need"></i>"Dead, in the color of what it needed"</li>
    if player.tablets.any(tablet => tablet.need is none) { <li><i class="gap"></i>{words.gap}</li> }
  </ul>
}

view Shelf(cart: Cart) {
  live tablets = player.tablets.filter(tablet => tablet.cart == cart)

  lesson = @tablets[0].lessons[period_of(player.tick)]

  <div class="shelf">
    <h3>
      {cart.name()}
      <small class.heavy={lesson.is_heavy()}>
        {lesson.label}
        if lesson.is_heavy() {
          if player.fixes.lighter_lessons { ", made lighter" } else { ", a heavy lesson" }
        }
      </small>
    </h3>
    <div class="cells">
      for tablet in @tablets { <Cell tablet={tablet}/> }
    </div>
  </div>
}

view Cell(tablet: Replayed) {
  level = tablet.levels[player.tick]
  is_rescued = tablet.recorded[player.tick] == 0
  state = match level {
    none => words.gap
    some(percent) if tablet.need is none => "{words.gap}, {percent}%"
    some(percent) => "{percent}%"
  }

  // A tooltip keeps its first text while the day plays on, so this one says when it was true.
  <button
    class="plain"
    aria-label="{tablet.name}: {state}"
    data-tip="{tablet.name}: {state}{if level is none { "" } else { " at {words.time(player.tick)}" }}"
    on.click={dashboard.open(tablet.name, player.day)}
  >
    match level {
      none => <span class="gap"><Gauge percent={0}/></span>
      some(0) => <span class="flat {tablet.need?.name else "gap"}">
        <Gauge percent={0}/><Icon name={icons.x}/>
      </span>
      some(percent) => <span class={if is_rescued { "rescued" } else { "running" }}>
        <Gauge percent={percent}/>
      </span>
    }
  </button>
}
