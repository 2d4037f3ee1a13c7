// drum FILE
//
// Draws a station's growing sample file until the user quits.
import cli
import io
import screen_io { ScreenIo }
import terminal
import extra/term_ui as ui
import ./app { App }
import ./follow { Follower }
import ./view

// Draws a station's growing SLIST file, picks out earthquakes and sorts them into families.
data Options { file: cli.File }

Options is cli.Cli { file as "FILE" }

// How long the program has to finish after a signal such as SIGTERM.
const time_to_stop = 5s
const poll_interval = 200ms

// While it's behind the file, the program reads for this long between frames.
const reading_time = 100ms

// Reads what's new, and returns whether there may be more. A file that can't be read is reported
// and tried again, since it may only be in the middle of being replaced.
fn read_more(path: Path, edit follower: Follower, edit app: App) -> Bool {
  deadline = Clock.monotonic() + reading_time
  while Clock.monotonic() < deadline {
    arrival = follower.poll(path) catch e {
      app.read_error = "Can't read {e}"
      return false
    }

    app.receive(arrival)
    if arrival is :nothing { return false }
  }

  true
}

// Runs the view until it ends, and then puts the terminal back. It calls `refresh` on a timer,
// which is quicker while that returns true.
fn run_on_screen(edit app: App, refresh: fn(edit App) -> Bool) -> ui.Ending {
  var is_behind = true
  (ending, received) = terminal.full_screen(time_to_stop, screen => with ScreenIo = screen.io() {
    // `ui.run` would copy the whole recording at each key.
    ui.run_without_undo(view: (edit provider) => with ui.View = edit provider {
      if ui.every("refresh", if is_behind { 1ms } else { poll_interval }) {
        is_behind = refresh(edit app)
      }

      view.show(app)
    })
  })

  // If a signal stopped the program, it exits by that signal once main has returned.
  if received is some(signal) { Signals.exit_with_signal(signal) }
  ending
}

fn main() -> u8 {
  options = cli.read<Options>("drum") catch e { return cli.report(e) }
  path = options.file.path()
  var app = App {}, follower = Follower.new()
  app.receive(follower.poll(path) catch e { return io.report(1, "drum: {e}") })
  ending = run_on_screen(
    edit app,
    (edit state) => read_more(path, edit follower, edit state),
  ) catch e {
    return io.report(1, "drum: can't use the terminal: {e}")
  }

  match ending {
    :quit => 0
    :interrupted => 130  // as a shell reports Ctrl-C
  }
}
