// These tests run the real main on a fake terminal. Time is simulated, so waiting takes no time.
import file_details
import sockets { FakeSignals }
import system { FakeDisk, FakeEnv, FakeLog, FakeStdin, FakeStdout }
import tasks
import unix { FakeTerminal }
import extra/tui
import ./catalog
import ./harness { app_of, findings_of, render, settings, station_of }
import ./recordings {
  block, block_at, humming_csv, midnight, noise, noisy_quakes, one_quake, quakes, three_quakes_csv,
  with_din,
}

fn disk_with_station() -> FakeDisk {
  var disk = FakeDisk.new()
  disk.write_file("station", block(quakes([1])))
  disk
}

with Env = FakeEnv { vars: Map(), arguments: ["station"] },
  Fs, Disk, FileInfo, FileControl = disk_with_station(),
  Log = FakeLog.new(),
  Signals = FakeSignals.new(),
  Stdin = FakeStdin { input: [], stays_open: true },
  Stdout, Console = FakeStdout.new(),
  Terminal = FakeTerminal.new()

// Waits a second, and returns what's then on the terminal.
fn next_frame() -> tui.Frame {
  _ = tasks.sleep(1s)
  var pane = tui.Pane.new(80, 24, 0)
  _ = pane.push(Stdout.out)
  pane.frame(0)
}

fn next_screen() -> Text { next_frame().text() }

// Runs main beside `watch`, and quits it with q.
fn while_running(watch: concurrent fn()) {
  // If the q were lost, the program would rightly keep running.
  run_as_written()
  Stdin.after(10s, "q")
  (exit_code, _) = tasks.all(() => main(), () => watch())
  expect exit_code == 0 and Terminal.mode is :normal
}

test "the screen follows the file as it grows, vanishes and is replaced" {
  while_running(() => {
    expect next_screen().contains("1 event, 0 families")
    io.save("station", block(quakes([1])) + block(quakes([1]), 2000))
    expect next_screen().contains("2 events, 1 family")
    io.remove("station")
    expect next_screen().contains("Can't read")
    io.save("station", block(noise(5)))
    screen = next_screen()
    expect screen.contains("0 events") and not screen.contains("Can't read")
  })
}

test "the zoom and the gain are kept when the file is replaced" {
  text = block(one_quake(), sps: 100)
  io.save("station", text)
  Stdin.after(500ms, "zz++")
  while_running(() => {
    before = next_screen()
    io.save("station", text.replace("30000 samples", "29999 samples"))
    expect before.contains("╷+24s") and next_screen() == before
  })
}

test "a file that's missing at the start is a mistake" {
  run_as_written()
  io.remove("station")
  expect main() == 1 and Log.lines.any(line => line.contains("no such file"))
}

test "the demo needs no file" with Env = FakeEnv { vars: Map(), arguments: ["--demo"] } {
  set_time_limit(120s)
  while_running(
    () => expect next_screen().contains("XX_RIFT") and next_screen().contains("families")
  )
}

test "--trigger and --alike set how much it takes to detect and to match" {
  io.save("station", block(quakes([1, 2, 3])))
  (options, expected) = each<(List<Text>, Text)>(
    ([], "3 events, 0 families"),
    (["--alike", "5"], "3 events, 1 family"),
    (["--trigger", "1000"], "2 events, 0 families"),
  )
  Env.arguments.extend(options)
  while_running(() => expect next_screen().contains(expected))
}

test "the program needs a file or the demo, and not both" {
  run_as_written()
  Env.arguments = each<List<Text>>([], ["--demo", "station"])
  expect main() == 2 and Log.lines.any(line => line.contains("either FILE or --demo"))
}

test "Ctrl-C isn't a success" {
  run_as_written()
  Stdin.after(1s, "\x03")
  expect main() == 130
}

test "the terminal is put back after SIGTERM" {
  run_as_written()  // If the signal were lost, the program would rightly keep running.
  Signals.after(1s, :term)
  _ = main()
  expect Terminal.mode is :normal and Signals.exit_signal == :term
}

test "the program says so if there's no terminal" {
  Terminal.attached = false
  expect main() == 1 and Log.lines.any(line => line.contains("can't use the terminal"))
}

test "a band that isn't two whole numbers, at least an octave apart, is refused" {
  run_as_written()
  Env.arguments.extend(["--band", each<Text>("15-3", "0-10", "5-9", "2.5-10", "3")])
  expect main() == 2 and Log.lines.any(line => line.contains("HIGH at least twice LOW"))
}

fn humming_station() -> Text {
  block(with_din(noisy_quakes([320, 320, 320]), :hum), sps: 100)
}

test "--band chooses what's listened to" {
  io.save("station", humming_station())
  Env.arguments.extend(["--band", "3-15"])
  while_running(() => expect next_screen().contains("3 events, 1 family"))
}

// The screen that a fresh start comes to with these arguments and keys.
fn fresh_screen(text: Str, band: Band?, keys: Str) -> Text {
  var app = app_of(text, band)
  render(edit app, keys).text()
}

test "after three presses of b, quick or slow, the screen is that of a fresh start with 3-15" {
  set_time_limit(120s)
  io.save("station", humming_station())
  pause = each(0ms, 1ms, 500ms)
  Stdin.after(100ms, "zz++")
  for press in 0..3 { Stdin.after(200ms + pause * press, "b") }
  Stdin.after(2500ms, "BBB")
  while_running(() => {
    _ = next_screen()
    screen = next_screen()
    expect screen.contains(" 3-15 Hz ") and screen.contains("3 events, 1 family")
    expect screen == fresh_screen(humming_station(), Band { low: 3, high: 15 }, "zz++")
    screen_after = next_screen()
    expect screen_after.contains(" 0 events") and not screen_after.contains("Hz")
  })
}

test "replacing the file keeps the band" {
  Stdin.after(500ms, "b")
  while_running(() => {
    expect next_screen().contains(" 1-4 Hz ")
    text = block(quakes([2, 2]), 7)
    io.save("station", text)
    expect next_screen() == fresh_screen(text, Band { low: 1, high: 4 }, "")
  })
}

type Change = grow(u16) | forward | back | poll | read_all
type Changes = List<Change> where it.size <= 8

test "any changes of band, while the file grows and is read, end as a fresh start does" (
  changes: Changes,
) {
  run_as_written()
  set_time_limit(120s)

  // The spaces make it three polls long.
  text = block(quakes([1, 1])).replace("\n", "{" ".repeat(50)}\n")
  var app = App.new(settings()), follower = Follower.new(), written = 0
  io.save("station", "")
  for change in changes + [:grow(65_535), :read_all] {
    match change {
      :grow(bytes) => {
        written = min(written + 37 * Int(bytes), text.size)
        io.save("station", text.bytes[..written])
      }
      :forward => app.step_band(:forward)
      :back => app.step_band(:back)
      // This is a read that runs out of time after one chunk.
      :poll => if app.progress is not :needs_rewind {
        arrival = follower.poll("station")
        app.receive(arrival, follower.progress)
      }
      :read_all => while read_more("station", edit follower, edit app) {}
    }
  }

  fresh = station_of(text, app.station.settings.band)
  expect app.station.findings == fresh.findings and app.station.paper == fresh.paper
}

test "the demo plays the same ground again for a new band, as far as it had got" {
  valley = Valley.new(7, recordings.start)
  var demo = Demo { beginning: valley, valley, seconds_due: 700 }
  var app = App.new(settings())
  for _ in 0..4 { _ = record_more(edit demo, edit app) }
  before = copy app.station
  app.step_band(:forward)
  expect record_more(edit demo, edit app) and app.progress == :reading(84)
  app.step_band(:back)
  for _ in 0..2 { _ = record_more(edit demo, edit app) }
  expect app.progress is :caught_up and not before.findings.events.is_empty()
  expect app.station.paper == before.paper and app.station.findings == before.findings
}

fn three_quakes() -> Text { block_at(noisy_quakes([320, 320, 320]), midnight, 100) }

// Sets up a run with this sample file and `--catalog`.
fn keep_catalog_of(samples: [u8], path: Str = "out.csv") {
  io.save("station", samples)
  Env.arguments.extend(["--catalog", copy path])
  Env.vars["TERM"] = "xterm-256color"  // Without this, nothing is red.
}

fn next_catalog(path: Path = "out.csv") -> Text {
  _ = tasks.sleep(1s)
  io.read_text(path)
}

fn next_red_lines() -> List<Text> {
  next_frame()
    .runs()[1..]
    .flat_map(row => row.filter(run => run.style.color is :red))
    .map(run => copy run.text.trim())
}

test "without --catalog, nothing is written" {
  changes = Fs.changes_tried
  while_running(() => expect next_screen().contains("1 event,"))
  expect Fs.changes_tried == changes
}

test "the catalog replaces an empty file or an older one, and is saved only when it changes" {
  keep_catalog_of(three_quakes())
  if each(none, 0, 25) is some(times) { io.save("out.csv", three_quakes_csv.repeat(times)) }
  Stdin.after(1500ms, "f[s+z")
  while_running(() => {
    expect next_catalog() == three_quakes_csv
    Fs.files["station"] = concat([three_quakes(), "3990\n4010\n"])
    changes = Fs.changes_tried
    for _ in 0..3 { expect next_catalog() == three_quakes_csv }
    expect Fs.changes_tried == changes
  })
}

test "an event's line changes when it joins a family" {
  keep_catalog_of(three_quakes().lines()[..10_001].join("\n") + "\n")
  while_running(() => {
    expect next_catalog().lines()[1..]
      == ["1,2027-01-09T00:01:00.530Z,2027-01-09T00:01:00.610Z,295,,,,"]
    io.save("station", three_quakes())
    expect next_catalog() == three_quakes_csv
  })
}

test "the catalog follows a change of band" {
  set_time_limit(120s)
  keep_catalog_of(block_at(with_din(noisy_quakes([320, 320, 320]), :hum), midnight, 100))
  Stdin.after(1100ms, "bbb")
  Stdin.after(2100ms, "BBB")
  while_running(() => {
    expect next_catalog() == "event,onset,peak,size,family,closest,alike,band\n"
    expect next_catalog() == humming_csv
    expect next_catalog() == "event,onset,peak,size,family,closest,alike,band\n"
  })
}

test "three presses of b give the catalog of a fresh start with 3-15, though the clock drifts" {
  set_time_limit(120s)
  text = recordings.two_hours(10.001s)
  keep_catalog_of(text)
  Stdin.after(1100ms, "bbb")
  while_running(() => {
    expect next_catalog().ends_with(",\n")
    band = Band { low: 3, high: 15 }
    expect next_catalog() == catalog.text(findings_of(text, band), band)
  })
}

test "a linked catalog that's emptied stays so until a change, and a new day's file empties it" {
  keep_catalog_of(three_quakes().lines()[..20_001].join("\n") + "\n")
  io.save("real.csv", "")
  file_details.make_symlink("real.csv", "out.csv")
  while_running(() => {
    expect next_catalog("real.csv").lines() == three_quakes_csv.lines()[..3]
    io.save("real.csv", "")
    for _ in 0..3 { expect next_catalog("real.csv") == "" }
    io.append_lines("station", three_quakes().lines()[20_001..].join("\n") + "\n")
    expect next_catalog("real.csv") == three_quakes_csv
    io.rename("station", "yesterday")
    io.save("station", "")
    expect next_catalog("real.csv") == "event,onset,peak,size,family,closest,alike,band\n"
    expect next_red_lines().is_empty() and file_details.link_target("out.csv") == "real.csv".bytes
  })
}

test "a band that doesn't fit isn't in the catalog" {
  keep_catalog_of(three_quakes())
  Env.arguments.extend(["--band", "10-50"])
  while_running(() => expect next_catalog() == three_quakes_csv)
}

test "a red line says why the catalog can't be saved, until it can" {
  keep_catalog_of(three_quakes(), "later/out.csv")
  while_running(() => {
    expect next_screen().contains("3 events")
    expect next_red_lines()
      == ["The catalog can't be saved: no such file or folder (later/out.csv)"]
    io.make_folders("later")
    expect next_red_lines().is_empty() and io.read_text("later/out.csv") == three_quakes_csv
  })
}

test "a save is tried again while the sample file can't be read" {
  keep_catalog_of(three_quakes(), "later/out.csv")
  while_running(() => {
    expect next_red_lines().size == 1
    io.remove("station")
    expect next_red_lines().size == 2
    io.make_folders("later")
    expect next_red_lines().size == 1 and io.read_text("later/out.csv") == three_quakes_csv
  })
}

test "the catalog never takes the sample file's place, by any name, even while that's missing" {
  samples = block(quakes([1]))
  (file, path) = each<(Text, Text)>(
    ("station", "station"),
    ("station", "/here/./station"),
    ("station", "link"),
    ("link", "station"),
    ("station", "twin"),
  )
  Env.arguments = [file]
  keep_catalog_of(samples, path)
  file_details.make_symlink("station", "link")
  file_details.make_hard_link("station", "twin")
  while_running(() => {
    expect next_red_lines() == ["The catalog can't be saved: it would replace the sample file"]
    expect next_screen().contains("1 event,") and io.read_text("station") == samples
    io.remove("station")
    expect next_screen().contains("Can't read") and not io.exists("station")
  })
}

test "with the two names swapped, the recording and the catalog both stay as they were" {
  io.save("events.csv", three_quakes_csv)
  Env.arguments = ["events.csv"]
  keep_catalog_of(three_quakes(), "station")
  while_running(() => {
    expect next_red_lines()
      == ["The catalog can't be saved: the file there isn't a catalog (station)"]
    expect io.read_text("station") == three_quakes()
    expect io.read_text("events.csv") == three_quakes_csv
  })
}

test "a file that isn't a catalog is left alone, and the catalog is saved once that's removed" {
  keep_catalog_of(three_quakes())
  io.save("out.csv", "hello\n")
  while_running(() => {
    expect next_catalog() == "hello\n"
    expect next_screen().contains("3 events") and next_red_lines().size == 1
    io.remove("out.csv")
    expect next_catalog() == three_quakes_csv and next_red_lines().is_empty()
  })
}

test "the catalog isn't written to a device" {
  Fs.files["/dev/stdout"] = []
  keep_catalog_of(three_quakes(), "/dev/stdout")
  while_running(() => {
    expect next_red_lines().size == 1 and next_screen().contains("a pipe, a socket or a device")
    expect Fs.files["/dev/stdout"].is_empty()
  })
}

// A read that runs out of time after one poll.
fn read_once(edit follower: Follower, edit app: App) {
  now = Clock.monotonic()
  Clock.monotonic.answer_next(now)
  Clock.monotonic.answer_next(now)
  Clock.monotonic.answer_next(now + reading_time)
  _ = read_more("station", edit follower, edit app)

  // This takes the last of those answers, if the read ended early.
  _ = Clock.monotonic()
}

// The catalog that a fresh start comes to with these samples.
fn fresh_csv(samples: [u8], app: App) -> Text {
  catalog.text(findings_of(samples, app.station.settings.band), app.band())
}

type Upset = grow(u16) | rewrite | change_band | poll | read_all
type Upsets = List<Upset> where it.size <= 8

test "whatever happens to the file and the band, only a catalog of all the samples is saved" (
  upsets: Upsets,
) {
  run_as_written()
  set_time_limit(120s)

  // The spaces make it three polls long.
  var text = block(quakes([1, 1])).replace("\n", "{" ".repeat(50)}\n"), written = text.size * 2 / 3
  var app = App.new(settings()), follower = Follower.new()
  var keeping = Keeper.new("out.csv", "station"), before: Text = three_quakes_csv
  io.save("out.csv", before)
  for number, upset in upsets + [:read_all] {
    io.save("station", text.bytes[..written])
    changes = Fs.changes_tried
    match upset {
      :grow(bytes) => written = min(written + 37 * Int(bytes), text.size)
      :rewrite => text = "\n{text.replace("T06:00:0", "T06:0{number + 1}:0")}"
      :change_band => app.step_band(:forward)
      :poll => read_once(edit follower, edit app)
      :read_all => while read_more("station", edit follower, edit app) {}
    }

    keeping.keep(edit app)
    after = io.read_text("out.csv")
    expect (Fs.changes_tried == changes) == (after == before)
    if app.progress.percent_read() is not none { expect after == before }
    if after != before or upset is :read_all { expect after == fresh_csv(io.read("station"), app) }

    before = after
  }
}

test "the last catalog stays while a long file is read, at the start and once it's replaced" {
  run_as_written()
  var app = App.new(settings()), follower = Follower.new(), sizes = List<Int>()
  var keeping = Keeper.new("out.csv", "station")
  io.save("out.csv", "")
  for samples in [three_quakes(), block(one_quake(), sps: 100)] {
    io.save("station", samples)
    for _ in 0..4 {
      read_once(edit follower, edit app)
      keeping.keep(edit app)
      sizes.push(io.read_text("out.csv").lines().size)
    }
  }

  expect sizes == [0, 0, 4, 4, 4, 4, 4, 2]
}

test "the demo's catalog waits for its history, and for that to be played again with a band" {
  run_as_written()
  valley = Valley.new(7, recordings.start)
  var demo = Demo { beginning: valley, valley, seconds_due: 700 }
  var app = App.new(settings()), keeping = Keeper.new("out.csv", none), before = ""
  io.save("out.csv", before)
  for _ in 0..2 {
    for is_caught_up in [false, true] {
      _ = record_more(edit demo, edit app)
      keeping.keep(edit app)
      expect (io.read_text("out.csv") != before) == is_caught_up
    }

    before = io.read_text("out.csv")
    expect before == catalog.text(app.station.findings, app.band()) and before.lines().size > 1
    app.step_band(:forward)
  }
}
