// Every cart with its slots, and the evidence about the slot that's picked.
import icons { Icon }
import ../dashboard
import ../rules/fleet { Cart }
import ../rules/gaps { has_gap }
import ../rules/slots { Inspection, Night, Verdict, least_witnesses }
import ../rules/tally
import ./words

live picked =
  dashboard.found.inspections.first_where(found => dashboard.picks.has(:slot(found.slot)))

live counts = tally.by_slot(dashboard.found.failures, dashboard.picks)

pub view Carts() {
  <section class="panel">
    <hgroup>
      <h2>
        "{dashboard.found.faulty_slots.size.with_noun("cart slot doesn't", "cart slots don't")} charge"
      </h2>
      <p>"Under each slot's number are the failures that followed a night in it."</p>
    </hgroup>
    <div class="carts">
      for cart in dashboard.roster.carts key cart.name() {
        <CartSlots cart={cart}/>
      }
    </div>
    <ul class="legend">
      for verdict in Verdict.all { <li><i class="{verdict.name}"></i>{verdict.label}</li> }
    </ul>
  </section>
}

view CartSlots(cart: Cart) {
  live inspections = dashboard.found.inspections.filter(it => it.slot.cart == cart)

  <div>
    <h3>{cart.name()}</h3>
    <div class="cart">
      for found in @inspections key found.slot.number {
        <SlotButton inspection={found}/>
      }
      if @inspections.is_empty() { <p class="muted">"No reading names a slot."</p> }
    </div>
    // A narrow screen has no room beside the carts, so the evidence goes here instead.
    if @picked is some(inspection) and inspection.slot.cart == cart {
      <div class="under-cart"><Nights inspection={inspection}/></div>
    }
  </div>
}

view SlotButton(inspection: Inspection) {
  live count = @counts.get(inspection.slot) else 0

  slot = inspection.slot

  <button
    class="plain {inspection.verdict.name}"
    aria-label="{words.slot_name(slot)}: {inspection.verdict.label}, {@count.with_noun("failure", "failures")}"
    class.ruled-out={dashboard.is_ruled_out(:slot(slot))}
    aria-pressed={dashboard.picks.has(:slot(slot))}
    on.click={dashboard.toggle(:slot(slot))}
  >
    <small>"{slot.number}"</small>
    if @count > 0 { <b>"{@count}"</b> }
  </button>
}

pub view SlotEvidence() {
  <section class="panel evidence">
    if @picked is some(inspection) {
      <Nights inspection={inspection}/>
    } else {
      <div class="invitation">
        <Icon name={icons.plug_zap}/>
        <h2>"The slot, or the tablet?"</h2>
        <p class="muted">
          "One tablet with a loose port can make a good slot look bad. So a slot is blamed only after "
          "{least_witnesses} different tablets have failed to charge in it. Click one to see its nights."
        </p>
      </div>
    }
  </section>
}

view Nights(inspection: Inspection) {
  live left_out = dashboard.tablets.sum(
    tablet => tablet.days.count(day => day.slot == inspection.slot and has_gap(day))
  )

  <hgroup><h2>{words.slot_name(inspection.slot)}</h2><p>{explain(inspection)}</p></hgroup>
  <ol class="nights" aria-label="Nights in this slot">
    for at, night in inspection.nights.sorted_by(night => night.day) key at {
      <NightTile night={night}/>
    }
  </ol>
  <small class="muted">
    if not inspection.nights.is_empty() { "Each night has the date of the morning after." }
    if @left_out > 0 {
      " Not counted, for gaps in the readings: {@left_out.with_noun("night", "nights")}."
    }
  </small>
}

view NightTile(night: Night) {
  <li class.failed={night.has_failed()}>
    <small>{words.short_date(dashboard.roster.dates[night.day])}</small>" "<b>{night.tablet}</b>
    " {night.first_level}→{night.last_level}%"
  </li>
}

fn explain(inspection: Inspection) -> Text {
  failed = inspection.nights.count(night => night.has_failed())
  record = "It failed on {failed} of {inspection.nights.size.with_noun("night", "nights")}"
  match inspection.reason {
    :failed_many_tablets => "Mend this slot. {record}, with {inspection.witnesses.size} different tablets that charge elsewhere."
    :has_no_nights => "Not blamed. It has no night to go by."
    :failed_one_tablet(name) =>
      "Not blamed. {record}, but always with {name}. Try another tablet in it."
    :has_few_witnesses => "Not blamed. {record}, but with too few tablets that charge elsewhere."
    :failed_small_share | :has_few_nights | :seldom_failed =>
      "Not blamed. {record}, which could be forgotten cables."
    :never_failed => "No tablet has failed to charge here."
  }
}
