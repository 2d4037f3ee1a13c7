import file_details
import system { FakeDisk }
import ./harness { app_of }
import ./recordings { block, quakes }

with Fs, Disk, FileInfo, FileControl = FakeDisk.new()

fn expected_csv(app: App) -> Text { catalog.text(app.station.findings, none) }

fn holds_either(one: Str, other: Str) -> Bool {
  Fs.files.get("out.csv") is some(bytes) and (bytes == one.bytes or bytes == other.bytes)
}

test "whatever fails, a reader finds a whole catalog, and the new one unless a red line says why" {
  var keeper = Keeper.new("out.csv", "station")
  var first = app_of(block(quakes([1])))
  var second = app_of(block(quakes([1, 1, 2])))
  (before, after) = (expected_csv(first), expected_csv(second))
  keeper.keep(edit first)
  always(() => holds_either(before, after), () => simulate(() => keeper.keep(edit second)))
  expect second.save_error is not none or io.read_text("out.csv") == after
}

test "a power cut during a save leaves a whole catalog" {
  var keeper = Keeper.new("out.csv", "station")
  var first = app_of(block(quakes([1])))
  var second = app_of(block(quakes([1, 1])))
  keeper.keep(edit first)
  changes = each(0..=8)
  Disk.power_loss_after = changes
  keeper.keep(edit second)
  if changes == 8 { expect second.save_error is none }  // So no step was left out.
  Disk.restart(each(0..10))
  expect holds_either(expected_csv(first), expected_csv(second))
}

test "after a save fails at any step, the next try puts it right, even if the change is undone" {
  var keeper = Keeper.new("out.csv", "station")
  var first = app_of(block(quakes([1])))
  var second = app_of(block(quakes([1, 1])))
  keeper.keep(edit first)
  changes = each(0..=8)
  Fs.failing_changes = [changes]
  keeper.keep(edit second)
  if changes == 8 { expect second.save_error is none }  // So no step was left out.
  Fs.failing_changes = []

  var next = if each(false, true) { first } else { second }
  keeper.keep(edit next)
  expect next.save_error is none and io.read_text("out.csv") == expected_csv(next)
  expect io.list_names(".").size == 1
}

test "a full disk leaves the last catalog, until there's room" {
  var keeper = Keeper.new("out.csv", "station")
  var first = app_of(block(quakes([1])))
  var second = app_of(block(quakes([1, 1])))
  keeper.keep(edit first)
  Fs.free_bytes = 10
  keeper.keep(edit second)
  expect second.save_error is not none and io.read_text("out.csv") == expected_csv(first)
  Fs.free_bytes = 1_000_000
  keeper.keep(edit second)
  expect second.save_error is none and io.read_text("out.csv") == expected_csv(second)
}

// What's at the path begins as a catalog does for `kept` bytes, and may have come since the last
// save.
test "a file is replaced just if it's empty or begins as a catalog does" (
  kept: u8,
  rest: List<u8>,
  was_saved_before: Bool,
) {
  run_as_written()
  var keeper = Keeper.new("out.csv", "station")
  var first = app_of(block(quakes([])))
  var second = app_of(block(quakes([1])))
  if was_saved_before { keeper.keep(edit first) }
  there = concat([expected_csv(first).bytes[..Int(kept) % 16], rest])
  io.save("out.csv", there)
  keeper.keep(edit second)
  if there.is_empty() or there.starts_with("event,onset,") {
    expect second.save_error is none and io.read_text("out.csv") == expected_csv(second)
  } else {
    expect second.save_error is not none and io.read("out.csv") == there
  }
}

test "a folder, a pipe, a link to a recording and a file that can't be read are left alone" {
  var keeper = Keeper.new("out.csv", "station"), app = app_of(block(quakes([1])))
  io.save("recording", block(quakes([])))
  match each(0..4) {
    0 => io.make_folders("out.csv")
    1 => file_details.make_pipe("out.csv", 0o644)
    2 => file_details.make_symlink("recording", "out.csv")
    else => {
      io.save("out.csv", expected_csv(app))
      file_details.chmod("out.csv", 0o200)
    }
  }

  before = io.stat("out.csv")
  keeper.keep(edit app)
  expect app.save_error is not none and io.stat("out.csv") == before
}

test "the sample file isn't replaced, even when it's empty or a catalog" {
  var keeper = Keeper.new("station", "station"), app = app_of(block(quakes([])))
  there: Text = each("", recordings.three_quakes_csv)
  io.save("station", there)
  keeper.keep(edit app)
  expect app.save_error is not none and io.read_text("station") == there
}
