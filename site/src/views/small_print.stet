// The rules that the page keeps, and how well they did on a made-up district.
import ../dashboard
import ../made_up/answer_key
import ../made_up/cast { Cast }
import ../rules/findings { Findings }
import ../rules/health { sound_from, worn_up_to }
import ../rules/slots { least_witnesses }

pub view SmallPrint() {
  <footer class="small-print">
    <p>
      <b>"A low start isn't wear"</b>
      "Health compares how far a battery fell with the work that its apps did. "
      "It's worn at {worn_up_to}% of a new one or under, and sound at {sound_from}% or over. "
      "In between, it's too close to call."
    </p>
    <p>
      <b>"One tablet can't convict a slot"</b>
      "It takes {least_witnesses} different tablets that charge elsewhere, "
      "and a failure on at least a quarter of the slot's nights."
    </p>
    <p>
      <b>"Every failure counts once"</b>
      "A tablet that was flat before school is put down to its night. "
      "Any other's cause is the first fix that would have saved it: a full charge, "
      "then a new battery, then lighter lessons. Otherwise it's unexplained."
    </p>
    if dashboard.own is none { <AnswerKey/> }
  </footer>
}

view AnswerKey() {
  live marks = marks_of(dashboard.made_up.cast, dashboard.found)

  <p class="answer-key">
    <b>"The readings are made up"</b>"So the page can mark its own work. {@marks}"
  </p>
}

fn marks_of(truth: Cast, findings: Findings) -> Text {
  batteries = answer_key.for_batteries(truth, findings)
  dead_slots = answer_key.for_slots(truth, findings)
  false_alarms = batteries.false_alarms + dead_slots.false_alarms
  "It found {batteries.found} of {batteries.planted} worn batteries "
    + "and {dead_slots.found} of {dead_slots.planted} dead slots, "
    + "with {false_alarms.with_noun("false alarm", "false alarms")}."
}
