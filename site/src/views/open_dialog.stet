// Where a district's own files are chosen: their forms, and what was wrong with the last three.
import browser
import icons { Icon }
import uploads
import widgets/dialog
import ../dashboard
import ../files/forms { Form }
import ../files/opening { Chosen, most_dates, most_tablets }
import ../files/sheet { Mistake }
import ../player
import ../rules/switching_off { off_before, off_up_to }
import ../rules/timetable { App, Lesson, first_bell }
import ./words

const most_shown = 10

pub view OpenDialog(on.close) {
  var mistakes = List<Mistake>()

  action open(files: List<File>) {
    restart if running

    @mistakes = []
    var chosen = List<Chosen>()
    for file in files {
      chosen.push(Chosen { name: Files.name(file), text: await Files.read_text(file) })
    }

    tablets = opening.tablets_in(chosen) catch refusal {
      @mistakes = refusal.mistakes
      return
    }

    player.forget_day()
    dashboard.show_own(chosen.map(file => file.name), tablets)
    await on.close()
  }

  <dialog.Dialog class="open-dialog" aria-label="Your own readings" on.close={on.close()}>
    <div class="column">
      <header>
        <h2>"Your own readings"</h2>
        <button class="icon ghost" aria-label="Close" on.click={on.close()}>
          <Icon name={icons.x}/>
        </button>
      </header>
      <uploads.DropZone on.files={open(value)}>
        <uploads.FileButton class="primary" accept=".csv,text/csv" on.files={open(value)}>
          "Choose three files"
        </uploads.FileButton>
        <small class="muted">
          if open.running {
            "Reading…"
          } else {
            "Or drop them here together. Nothing is sent anywhere or saved."
          }
        </small>
      </uploads.DropZone>
      if not @mistakes.is_empty() { <Mistakes all={@mistakes}/> }
      <Forms/>
      <SwitchingOff/>
    </div>
  </dialog.Dialog>
}

view Mistakes(all: List<Mistake>) {
  <div class="mistakes" role="alert">
    <b>
      "Nothing was opened, because of {all.size.with_noun("mistake", "mistakes")}."
      if all.size > most_shown { " These are the first {most_shown}." }
    </b>
    <ol>
      for at, mistake in all.first_items(most_shown) key at {
        <li>
          <b>
            {mistake.file} if mistake.line is some(line) { ", line {line}" } ":"
          </b>
          " {mistake.problem}"
        </li>
      }
    </ol>
  </div>
}

view Forms() {
  <p>
    "They're CSV files, told apart by their headers. "
    "Columns and rows come in any order, extra columns are ignored, and numbers are whole."
  </p>
  <dl>
    for form in Form.all {
      <dt>{form.label}</dt>
      <dd><code>{form.header}</code>" {rules_of(form)}"</dd>
    }
    <dt>"Lessons"</dt>
    <dd>{Lesson.all.map(lesson => Text(lesson.label)).join(", ")}</dd>
    <dt>"Apps"</dt>
    <dd>{App.all.map(app => Text(app.label)).join(", ")}</dd>
  </dl>
}

view SwitchingOff() {
  <p class="switching-off">
    "A tablet has switched off if its day's last reading is 1% to {off_up_to}%, "
    "and came from {words.clock(first_bell)} to {words.clock(off_before - 1)}. "
    "It counts as flat from the first quarter hour after that, and the silence is no gap. "
    "One that goes silent above {off_up_to}%, or from {words.hour(off_before)} on, isn't counted as dead."
  </p>
}

fn rules_of(form: Form) -> Text {
  match form {
    :tablets =>
      "1 to {most_tablets} tablets, each named once. A cart is numbered 1 to 99 within its school. "
        + "A model has one size, 10 to 99 watt-hours."
    :timetable => "Its dates are the school days: 1 to {most_dates} weekdays, written 2026-10-05. "
      + "Every cart has exactly one row for each."
    :readings => "The time is written 2026-10-05 08:15, and the level is 0 to 100. "
      + "The app is what ran since the reading before. The slot is 1 to 40 in that tablet's cart, or blank."
  }
}
