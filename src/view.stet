// What the screen shows, and what each key does.
import time
import extra/term_ui as ui
import extra/tui { Run, Style }
import ./app { App }
import ./drum
import ./labels { muted, warning }

// This runs again after every key or timer, so change the state only inside a handler.
pub fn show(app: App) {
  title_line(app)
  ui.canvas((edit frame) => drum.draw(edit frame, app))
  warnings(app)
  if ui.is_pressed(:char('q'), help: "quit") { ui.quit() }
  ui.key_help()
}

fn title_line(app: App) {
  station = app.station
  name: Text = station.reader.channel?.name else "Earthquake Drum"
  var runs: List<Run> = [Run { text: name, style: Style { bold: true } }]
  if station.paper.extent() is some((_, last)) {
    runs.push(Run { text: "  {time.date(last)} {labels.clock_time(last)} UTC", style: muted })
  }

  events = station.catalog.events.size.with_noun("event", "events")
  runs.push(Run {
    text: "  {events}, {station.catalog.families.count.with_noun("family", "families")}",
  })

  ui.styled_text(runs, wraps: false)
}

fn warnings(app: App) {
  if app.read_error is some(reason) { ui.label(reason, style: warning) }
  if app.station.reader.skipped is some(skipped) {
    ui.label(
      "Skipped {skipped.count.with_commas()}, last at line {skipped.line}: {skipped.problem.message}",
      style: Style { color: :yellow },
    )
  }
}
