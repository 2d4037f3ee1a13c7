// The state of the interface. This module knows nothing about the screen or the file.
import ./bands { Band, Direction }
import ./follow { Arrival }
import ./progress { Progress }
import ./samples { Rate }
import ./station { Settings, Station }

// Each of these divides an hour, so that lines begin at round times.
const line_spans = [1m, 2m, 5m, 10m, 15m, 30m, 1h]
const max_gain_steps = 24

// An event's family isn't kept with it, since it may only join one after it was chosen.
type Choice = nothing | family(Size) | event(Size)

pub type App {
  pub readonly station: Station,
  // Why the file can't be read at the moment.
  pub read_error: Text? = none,
  // Why the catalog can't be saved at the moment.
  pub save_error: Text? = none,
  pub readonly progress: Progress = :starting,
  // The drum stays with this moment in its middle line, or else follows the pen.
  pub readonly held_at: Moment? = none,
  pub shows_spectrum: Bool = false,
  choice: Choice = :nothing,
  zoom: Size = 3,
  gain_steps: Int = 0,
  // The band from the command line, which stays in the ring.
  given_band: Band?,
  // The file's rate, until it has been read again.
  rate_before_change: Rate? = none,
}

pub fn App.new(settings: Settings) -> App {
  App { station: Station.new(settings), given_band: settings.band }
}

// `progress` is how far its source has got, now that this has arrived.
pub fn App.receive(edit self, arrival: Arrival, progress: Progress) {
  require @progress is not :needs_rewind

  @progress = progress
  @read_error = none
  match arrival {
    :nothing => @rate_before_change = none
    :more(bytes) => @station.read(bytes)
    :replaced => {
      @start_afresh(@station.settings)
      (@held_at, @rate_before_change) = (none, none)
    }
  }
}

fn App.start_afresh(edit self, settings: Settings) {
  @station = Station.new(settings)
  @choice = :nothing
}

pub fn App.step_band(edit self, direction: Direction) {
  // Nothing is left of what was heard with another band.
  claim @progress is :needs_rewind and identical(@station, Station.new(Settings {
    ..old @station.settings,
    band: @station.settings.band,
  }))

  claim if @station.settings.band is some(chosen) { chosen.fits((old self).rate()) }

  band = bands.step(@station.settings.band, direction, @given_band, @rate())
  @rate_before_change = @rate()
  @start_afresh(Settings { ..@station.settings, band })
  @progress = :needs_rewind
}

// Returns true once after the band has changed. What's received next has to be from the top.
pub fn App.take_rewind(edit self) -> Bool {
  if @progress is not :needs_rewind { return false }
  @progress = :reading(0)
  true
}

pub fn App.rate(self) -> Rate? { @station.reader.channel?.rate else @rate_before_change }

// The band that's in use, which is none while the chosen one doesn't fit.
pub fn App.band(self) -> Band? { bands.in_use(@station.settings.band, @rate()) }

// The time that one line of the drum covers.
pub fn App.line_span(self) -> Duration { line_spans[@zoom] }

pub fn App.zoom_out(edit self, steps: Int) { @zoom = (@zoom + steps).clamp(0, line_spans.size - 1) }

// Two steps double the height of the trace.
pub fn App.gain(self) -> F64 { (F64(@gain_steps) / 2.0).exp2() }

pub fn App.raise_gain(edit self, steps: Int) {
  @gain_steps = (@gain_steps + steps).clamp(-max_gain_steps, max_gain_steps)
}

// Returns when the top line begins, on a drum of this many lines, or none if the paper is blank.
pub fn App.top_line(self, line_count: Size) -> Moment? {
  (first, last) = try @station.paper.extent()
  live_top = last - @line_span() * (line_count - 1)
  wanted = @held_at.map(middle => middle - @line_span() * (line_count / 2)) else live_top
  max(min(wanted, live_top), first).round_down(@line_span())
}

// Moves the drum on by `lines`, or back if that's negative. At the end it follows the pen again.
pub fn App.scroll(edit self, lines: Int, line_count: Size) {
  top = (@top_line(line_count) else return) + @line_span() * lines
  @held_at = none
  if @top_line(line_count) is some(live_top) and top < live_top {
    @held_at = top + @line_span() * (line_count / 2)
  }
}

pub fn App.go_to_start(edit self) { @held_at = @station.paper.extent().map(extent => extent.0) }

pub fn App.go_live(edit self) {
  @held_at = none
  @choice = :nothing
}

pub fn App.chosen_event(self) -> Size? {
  if @choice is :event(event) { event } else { none }
}

// Choosing an event chooses its family too.
pub fn App.chosen_family(self) -> Size? {
  match @choice {
    :nothing => none
    :family(family) => family
    :event(event) => @station.findings.families.of_event[event]
  }
}

// Until the user chooses a family, it's the one that repeated last.
pub fn App.shown_family(self) -> Size? {
  of_event = @station.findings.families.of_event
  @chosen_family() else of_event[try of_event.find_last_where(family => family is not none)]
}

pub fn App.step_family(edit self, steps: Int) {
  family = @shown_family() else return
  @choice = :family((family + steps).floor_mod(@station.findings.families.count))
}

// Until the user chooses an event, it's the shown family's latest if they chose that, or else the
// latest of all.
pub fn App.shown_event(self) -> Size? {
  if @chosen_event() is not none { return @chosen_event() }
  of_event = @station.findings.families.of_event
  of_event.find_last_where(family => @chosen_family() is none or family == @chosen_family())
}

// Moves to the next or the previous event. The first step chooses the one that's shown.
pub fn App.step_event(edit self, steps: Int) {
  event = @shown_event() else return
  target = if @chosen_event() is none { event } else { event + steps }
  if 0 <= target < @station.findings.events.size { @choose_event(target) }
}

// Like `step_event`, within the shown family.
pub fn App.step_repeat(edit self, steps: Int) {
  members = @station.findings.families.members(@shown_family() else return)
  at = members.find_where(member => member == @chosen_event())
  if members.get(at.map(place => place + steps) else (members.size - 1)) is some(event) {
    @choose_event(event)
  }
}

fn App.choose_event(edit self, event: Size) {
  @choice = :event(event)
  @held_at = @station.findings.events[event].onset
}
