// Runs a recording through the program, as far as a station, an app or a screen.
import extra/term_ui as ui
import extra/tui { Frame }
import ./app { App }
import ./bands { Band }
import ./findings { Findings }
import ./labels
import ./station { Settings, Station }
import ./view

// The default options, apart from the band.
pub fn settings(band: Band? = none) -> Settings {
  Settings { trigger_ratio: 6, min_likeness: 800, band }
}

pub fn station_of(file: [u8], band: Band? = none) -> Station {
  var station = Station.new(settings(band))
  station.read(file)
  station
}

pub fn findings_of(file: [u8], band: Band? = none) -> Findings { station_of(file, band).findings }

// Each event's family, time and size, in the screen's words.
pub fn listed(found: Findings) -> List<Text> {
  List.filled_by(found.events.size, i => {
    (event, name) = (found.events[i], labels.event_name(found.families.of_event[i]))
    "{name} {labels.clock_time(event.onset)} {labels.short_counts(event.counts)}"
  })
}

// An app that has caught up with this file.
pub fn app_of(file: [u8], band: Band? = none) -> App {
  var app = App.new(settings(band))
  append(edit app, file)
  app
}

// Gives the app all that has been added to its file.
pub fn append(edit app: App, bytes: [u8]) { app.receive(:more(copy bytes), :caught_up) }

// Gives the app its file from the top, as main does after a change of band.
pub fn read_again(edit app: App, file: [u8]) {
  expect app.take_rewind()
  append(edit app, file)
}

// The screen after these keys. A Session runs the view with no terminal.
pub fn render(edit app: App, keys: Str = "", size: (Int, Int) = (80, 24)) -> Frame {
  var session = ui.Session.new(size)
  session.send_keys(keys)
  session.render((edit provider) => with ui.View = edit provider { view.show(edit app) })
}
