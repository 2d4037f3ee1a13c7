// The state of the interface. This module knows nothing about the screen or the file.
import ./follow { Arrival }
import ./station { Settings, Station }

pub type App {
  pub readonly station: Station,
  // Why the file can't be read at the moment.
  pub read_error: Text? = none,
}

pub fn App.new(settings: Settings) -> App { App { station: Station.new(settings) } }

pub fn App.receive(edit self, arrival: Arrival) {
  @read_error = none
  match arrival {
    :nothing => {}
    :more(bytes) => @station.read(bytes)
    :replaced => self = App.new(@station.settings)
  }
}

// The time that one line of the drum covers.
pub fn App.line_span(self) -> Duration { 10m }

// Returns when the top line begins, on a drum of this many lines, or none if the paper is blank.
pub fn App.top_line(self, line_count: Size) -> Moment? {
  (first, last) = try @station.paper.extent()
  max(last - @line_span() * (line_count - 1), first).round_down(@line_span())
}
