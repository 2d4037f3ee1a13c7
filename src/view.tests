// A Session runs the view with no terminal.
import extra/tui { Frame }
import ./recordings { block, noise, quakes, rate }
import ./station { Settings }

fn app_of(text: Text) -> App {
  var app = App.new(Settings {})
  app.receive(:more(text.into_bytes()))
  app
}

fn render(edit app: App, keys: Str = "", size: (Int, Int) = (80, 24)) -> Frame {
  var session = ui.Session.new(size)
  session.send_keys(keys)
  session.render((edit provider) => with ui.View = edit provider { show(app) })
}

fn screen_of(text: Text) -> Text {
  var app = app_of(text)
  render(edit app).text()
}

test "an empty file shows that it's waiting" {
  expect screen_of("").contains("Waiting for samples")
}

test "the trace wraps, and each event is named above it" {
  lines = screen_of(block(quakes([1, 2, 1, 3, 2, 1, 1, 1, 1, 1, 2]))).lines().map(line => copy line)
  expect lines[0].starts_with("XX_TEST  2027-01-09 06:11:29 UTC  11 events, 2 families")
  expect lines[3].starts_with("06:00") and lines[5].starts_with("06:10")
  expect lines[5].char_list()[18] == '◀'

  // The tenth quake is at 06:10 exactly, and the filter spreads it back onto the first line.
  expect names_in(lines[2]) == "ABA•BAAAAA" and names_in(lines[4]) == "B"
}

fn names_in(line: Str) -> Text {
  var names = ""
  for char in line.chars {
    if char is 'A'..='Z' | '•' { names.push_char(char) }
  }

  names
}

test "the trace has each family's color, and no other's" {
  var app = app_of(block(quakes([1, 2, 1, 2])))
  colors =
    render(edit app).runs()[3].map(run => run.style.color).filter(color => color is :rgb(_, _, _))
  (a, b) = (labels.family_color(0), labels.family_color(1))
  expect colors == [a, b, a, b]
}

test "even a gap of one sample is marked, and what was skipped is reported" {
  expect not screen_of(block(noise(100))).contains("╌")
  screen = screen_of(block(noise(100)) + "oops\n" + block(noise(100), 100 * rate + 1))
  expect screen.contains("╌") and screen.contains("Skipped 1, last at line 2002: not a 32-bit")
}

test "the first and last dates that a file can have are drawn" {
  date = each("0000-01-01T00:00:00", "9999-12-31T23:59:59")
  expect screen_of(block(quakes([1, 1])).replace("2027-01-09T06:00:00", date)).contains("2 events")
}

test "it fits any terminal" (columns: u8, rows: u8) {
  var app = app_of(block(quakes([1, 1])))
  expect render(edit app, size: (columns, rows % 70)).rows == rows % 70
}
