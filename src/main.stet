// drum FILE
// drum --demo
//
// Draws a station's growing sample file until the user quits.
import cli
import io
import screen_io { ScreenIo }
import terminal
import extra/term_ui as ui
import ./app { App }
import ./bands { Band }
import ./catalog_keeper { Keeper }
import ./detector { TriggerRatio }
import ./follow { Follower }
import ./progress { Progress }
import ./station { Settings }
import ./valley { Valley }
import ./view

// The catalog is all that's written, and only by replacing it whole.
claim never uses files except [files.read, io.save]
claim never uses io.save except [Keeper.keep]

type Percent = Int where 1 <= it <= 100

// Draws a station's growing SLIST file, picks out earthquakes and sorts them into families.
data Options {
  file: cli.File?,
  trigger: TriggerRatio = 6,  // how many times the background's power sets off an event
  alike: Percent = 80,        // how alike two events have to be to match, in percent
  band: Band?,                // keep only the frequencies from LOW to HIGH hertz
  catalog: cli.File?,         // keep the events in a CSV file at PATH
  demo: Bool,                 // watch a made-up station in place of a file
} where demo == (file is none), "give either FILE or --demo"

Options is cli.Cli {
  file as "FILE", band as "--band LOW-HIGH", catalog as "--catalog PATH"
}

// How long the program has to finish after a signal such as SIGTERM.
const time_to_stop = 5s
const poll_interval = 200ms

// While it's behind the file, the program reads for this long between frames.
const reading_time = 100ms

// The demo begins with some history, and then runs at twenty times life.
const demo_history = 3h
const demo_seconds_per_poll = 4

// Reads what's new, and returns whether there may be more. A file that can't be read is reported
// and tried again, since it may only be in the middle of being replaced.
fn read_more(path: Path, edit follower: Follower, edit app: App) -> Bool {
  if app.take_rewind() { follower = Follower.new() }
  deadline = Clock.monotonic() + reading_time
  while Clock.monotonic() < deadline {
    arrival = follower.poll(path) catch e {
      app.read_error = "Can't read {e}"
      return false
    }

    app.receive(arrival, follower.progress)
    if arrival is :nothing { return false }
  }

  true
}

// Runs the view until it ends, puts the terminal back and returns the exit code. It calls `refresh`
// on a timer, which is quicker while that returns true.
fn run_on_screen(edit app: App, edit keeper: Keeper?, refresh: fn(edit App) -> Bool) -> u8 {
  var may_have_more = true
  (ending, received) = terminal.full_screen(time_to_stop, screen => with ScreenIo = screen.io() {
    // `ui.run` would copy the whole recording at each key.
    ui.run_without_undo(view: (edit provider) => with ui.View = edit provider {
      is_urgent = may_have_more or app.progress is :needs_rewind
      if ui.every("refresh", if is_urgent { 1ms } else { poll_interval }) {
        may_have_more = refresh(edit app)
        if edit keeper is some(given) { given.keep(edit app) }
      }

      view.show(edit app)
    })
  }) catch e {
    return io.report(1, "drum: can't use the terminal: {e}")
  }

  // If a signal stopped the program, it exits by that signal once main has returned.
  if received is some(signal) { Signals.exit_with_signal(signal) }
  match ending {
    :quit => 0
    :interrupted => 130  // as a shell reports Ctrl-C
  }
}

// The valley is played again from `beginning` for each band, and hurries until it has
// `seconds_due`.
type Demo {
  beginning: Valley,
  valley: Valley,
  seconds_due: Int = demo_history.seconds(),
  is_replay: Bool = false,
}

// Only a change of band has the demo say that it's reading.
fn Demo.progress(self) -> Progress {
  if @valley.seconds >= @seconds_due { return :caught_up }
  if @is_replay { :reading(@valley.seconds * 100 / @seconds_due) } else { :starting }
}

// Like `read_more`, for the demo.
fn record_more(edit demo: Demo, edit app: App) -> Bool {
  if app.take_rewind() {
    demo.seconds_due = max(demo.seconds_due, demo.valley.seconds)
    demo.valley = demo.beginning
    demo.is_replay = true
  }

  behind = demo.seconds_due - demo.valley.seconds
  seconds = if behind > 0 { min(behind, 600) } else { demo_seconds_per_poll }
  bytes = demo.valley.record(seconds).into_bytes()
  app.receive(:more(bytes), demo.progress())
  behind > 0
}

fn main() -> u8 {
  options = cli.read<Options>("drum") catch e { return cli.report(e) }
  var app = App.new(Settings {
    trigger_ratio: options.trigger,
    min_likeness: options.alike * 10,
    band: options.band,
  })

  var keeper = options.catalog.map(catalog => Keeper.new(catalog.path(), options.file?.path()))
  file = options.file else {
    valley = Valley.new(Random.below(1 << 32), (Clock.now() - demo_history).round_down(1h))
    var demo = Demo { beginning: valley, valley }
    return run_on_screen(edit app, edit keeper, (edit state) => record_more(edit demo, edit state))
  }

  var follower = Follower.new()
  first = follower.poll(file.path()) catch e { return io.report(1, "drum: {e}") }
  app.receive(first, :starting)
  run_on_screen(
    edit app,
    edit keeper,
    (edit state) => read_more(file.path(), edit follower, edit state),
  )
}
