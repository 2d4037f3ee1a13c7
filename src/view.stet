// What the screen shows, and what each key does.
import time
import extra/term_ui as ui
import extra/tui { Run, Style }
import ./app { App }
import ./charts
import ./drum
import ./labels { muted, warning }
import ./spectrum_panel
import ./wiggles

// On a shorter screen, the drum has all the room.
const min_rows_for_panels = 15

// On a narrower one, a chosen event's wiggles take the place of the chart, unless the spectrum has.
const min_columns_for_all_panels = 110

// This runs again after every key or timer, so change the state only inside a handler.
pub fn show(edit app: App) {
  title_line(app)
  ui.with_size((columns, rows) => {
    panel_rows = if rows < min_rows_for_panels { 0 } else { (rows / 3).clamp(9, 15) }
    scroll_keys(edit app, drum.line_count(rows - panel_rows))
    ui.canvas((edit frame) => drum.draw(edit frame, app))
    if panel_rows > 0 {
      ui.row(height: :fixed(panel_rows), () => panels(app, columns))
    }
  })

  warnings(app)
  scale_keys(edit app)
  choice_keys(edit app)
  if ui.is_pressed(:char('b')) { app.step_band(:forward) }
  if ui.is_pressed(:char('B')) { app.step_band(:back) }
  if ui.is_pressed(:char('s')) { app.shows_spectrum = not app.shows_spectrum }
  if ui.is_pressed(:char('q')) { ui.quit() }
  key_reminders()
}

// The short names make them fit in 80 columns.
table Reminder | keys: Str | long: Str  | short: Str {
  event        | "←→"      | "event"    | "event"
  family       | "f"       | "family"   | "fam"
  repeat       | "[]"      | "repeat"   | "rep"
  scroll       | "↑↓"      | "scroll"   | "scroll"
  gain         | "+-"      | "gain"     | "gain"
  zoom         | "zx"      | "zoom"     | "zoom"
  band         | "bB"      | "band"     | "band"
  spectrum     | "s"       | "spectrum" | "spectrum"
  live         | "l"       | "live"     | "live"
  quit         | "q"       | "quit"     | "quit"
}

fn key_reminders() {
  ui.with_size(height: :fixed(1), (columns, _) => {
    in_full = Reminder.all[..].map(each => "{each.keys} {each.long}").join("  ")
    if in_full.char_count() <= columns { return ui.label(in_full, style: muted) }

    // With just one space between them, the keys have to stand out.
    var runs = List<Run>()
    for each in Reminder.all {
      runs.push(Run { text: if runs.is_empty() { each.keys } else { " {each.keys}" } })
      runs.push(Run { text: " {each.short}", style: muted })
    }

    ui.styled_text(runs, wraps: false)
  })
}

fn panels(app: App, columns: Size) {
  ui.panel("Families", width: :fixed(charts.list_columns + 2), border_style: muted, () => {
    ui.canvas((edit frame) => charts.draw_list(edit frame, app))
  })

  is_wide = columns >= min_columns_for_all_panels
  if app.shows_spectrum {
    title: Text = app.chosen_event().map(event => "Spectrum of event {event + 1}") else "Spectrum"
    ui.panel(title, width: :fill, border_style: muted, () => {
      ui.canvas((edit frame) => spectrum_panel.draw(edit frame, app))
    })
  } else if is_wide or app.chosen_event() is none {
    title: Text =
      app.shown_family().map(family => "Family {labels.family_name(family)}") else "Repeats"
    ui.panel(title, width: :fill, border_style: muted, () => {
      ui.canvas((edit frame) => charts.draw_chart(edit frame, app))
    })
  }

  has_room = is_wide or (app.chosen_event() is not none and not app.shows_spectrum)
  if has_room and app.shown_event() is some(event) {
    ui.panel("Event {event + 1} and its closest", width: :fill, border_style: muted, () => {
      ui.canvas((edit frame) => wiggles.draw(edit frame, app.station.findings, event))
    })
  }
}

fn choice_keys(edit app: App) {
  if ui.is_pressed(:char('f')) { app.step_family(1) }
  if ui.is_pressed(:char('F')) { app.step_family(-1) }
  if ui.is_pressed(:left) { app.step_event(-1) }
  if ui.is_pressed(:right) { app.step_event(1) }
  if ui.is_pressed(:char('[')) { app.step_repeat(-1) }
  if ui.is_pressed(:char(']')) { app.step_repeat(1) }
}

fn scroll_keys(edit app: App, line_count: Size) {
  if ui.is_pressed(:up) { app.scroll(-1, line_count) }
  if ui.is_pressed(:down) { app.scroll(1, line_count) }
  if ui.is_pressed(:page_up) { app.scroll(-line_count, line_count) }
  if ui.is_pressed(:page_down) { app.scroll(line_count, line_count) }
  if ui.is_pressed(:home) { app.go_to_start() }
  if ui.is_pressed(:end) or ui.is_pressed(:char('l')) { app.go_live() }
}

fn scale_keys(edit app: App) {
  if ui.is_pressed(:char('+')) or ui.is_pressed(:char('=')) { app.raise_gain(1) }
  if ui.is_pressed(:char('-')) { app.raise_gain(-1) }
  if ui.is_pressed(:char('z')) { app.zoom_out(-1) }
  if ui.is_pressed(:char('x')) { app.zoom_out(1) }
}

fn status(app: App) -> Run {
  (text, color): (Text, tui.Color) = if app.progress.percent_read() is some(percent) {
    ("READING {percent}%", :yellow)
  } else if app.held_at is not none {
    ("HELD", :blue)
  } else {
    match app.station.activity() {
      :settling => ("SETTLING", :yellow)
      :listening => ("WATCHING", :green)
      :shaking => ("SHAKING", :red)
    }
  }

  Run { text: " {text.pad_end(8)} ", style: Style { color, bold: true, reverse: true } }
}

// A band takes the room of the date if it has to, since the drum has that too.
fn title_line(app: App) {
  ui.with_size(height: :fixed(1), (columns, _) => {
    runs = title_runs(app, has_date: true)
    is_crowded = app.band() is not none and tui.row_width(runs) > columns
    ui.styled_text(if is_crowded { title_runs(app, has_date: false) } else { runs }, wraps: false)
  })
}

fn title_runs(app: App, has_date: Bool) -> List<Run> {
  station = app.station
  var runs: List<Run> = [status(app)]

  // This comes before the name, which can be of any length.
  if app.band() is some(band) {
    runs.push(Run { text: " {band} Hz ", style: labels.band_style })
  }

  name: Text = station.reader.channel?.name else "Earthquake Drum"
  runs.push(Run { text: " {name}", style: Style { bold: true } })
  if station.paper.extent() is some((_, last)) {
    date: Text = if has_date { "{time.date(last)} " } else { "" }
    runs.push(Run { text: "  {date}{labels.clock_time(last)} UTC", style: muted })
  }

  events = station.findings.events.size.with_noun("event", "events")
  runs.push(Run {
    text: "  {events}, {station.findings.families.count.with_noun("family", "families")}",
  })

  runs
}

fn warnings(app: App) {
  if app.read_error is some(reason) { ui.label(reason, style: warning) }
  if app.save_error is some(reason) {
    ui.label("The catalog can't be saved: {reason}", style: warning)
  }

  if app.station.settings.band is some(band) and app.rate() is some(rate) and not band.fits(rate) {
    ui.label(
      "The band {band} doesn't fit the rate of {rate} sps: HIGH must be under {labels.half_rate(rate)}",
      style: Style { color: :yellow },
    )
  }

  if app.station.reader.skipped is some(skipped) {
    ui.label(
      "Skipped {skipped.count.with_commas()}, last at line {skipped.line}: {skipped.problem.message}",
      style: Style { color: :yellow },
    )
  }
}
