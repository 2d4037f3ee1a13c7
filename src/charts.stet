// Draws the list of families, and one family's chart of size and of time between repeats.
import extra/tui { Frame, Style }
import ./app { App }
import ./findings { Repeat }
import ./labels { family_color, family_name, muted, short_duration }
import ./plot { Ink, Plot, dots_across, dots_down }

pub const list_columns = 25

// The scales are in a margin on the left.
pub const margin = 7

pub fn draw_list(edit frame: Frame, app: App) {
  findings = app.station.findings
  frame.put(0, 0, list_row("", "events", "every", "size"), muted)
  room = max(frame.rows - 1, 0)
  first = max(min((app.shown_family() else 0) - room / 2, findings.families.count - room), 0)
  for family in first..min(first + room, findings.families.count) {
    repeats = findings.repeats(family)
    wait = median(repeats.filter_map(repeat => repeat.wait?.float_seconds()))
    size = median(repeats.map(repeat => repeat.counts))
    text = list_row(
      family_name(family),
      "{repeats.size}",
      seconds_label(wait),
      labels.short_counts(size),
    )
    style = Style { color: family_color(family), reverse: app.shown_family() == family }
    frame.put(0, 1 + family - first, text, style)
  }
}

fn list_row(name: Str, events: Str, wait: Str, size: Str) -> Text {
  "{name.pad_end(3)}{events.pad_start(7)}{wait.pad_start(8)}{size.pad_start(7)}"
}

fn median(values: [F64]) -> F64 {
  require not values.is_empty()

  sorted = values.sorted_by(value => value)
  (sorted[(sorted.size - 1) / 2] + sorted[sorted.size / 2]) / 2.0
}

fn seconds_label(seconds: F64) -> Text {
  short_duration(Duration.from_float_seconds(seconds.round()) else panic("a wait is finite"))
}

// One repeat in one of the two charts. `across` runs from 0 to 1.
data Mark { across: F64, value: F64, style: Style }

// The two charts share a time axis, which runs on to the present as the recording grows.
pub fn draw_chart(edit frame: Frame, app: App) {
  family = app.shown_family() else {
    frame.put(1, 0, "No two events match yet.", muted)
    return
  }

  if frame.columns <= margin + 1 or frame.rows < 5 { return }
  all = app.station.findings.repeats(family)

  // It shows the latest repeats that fit, or else those around the chosen one.
  room = max((frame.columns - margin) / 2, 2)
  chosen = all.find_where(repeat => repeat.event == app.chosen_event()) else all.size
  first = max(min(chosen - room / 2, all.size - room), 0)
  repeats = all[first..].first_items(room)
  (_, now) = app.station.paper.extent() else panic("an event has been drawn")
  (from, to) = (repeats[0].onset, all.get(first + room)?.onset else now)

  size_rows = (frame.rows - 1) / 2
  draw_sizes(edit frame, size_rows, marks(app, repeats, from, to, repeat => repeat.counts))
  waits = marks(app, repeats, from, to, repeat => repeat.wait?.float_seconds())
  draw_waits(edit frame, size_rows, frame.rows - 1 - size_rows, waits)
  draw_time_axis(edit frame, from, to)
}

// The chosen event's mark has the terminal's own color.
fn marks(
  app: App,
  repeats: [Repeat],
  from: Moment,
  to: Moment,
  value_of: fn(Repeat) -> F64?,
) -> List<Mark> {
  color = family_color(app.shown_family())
  repeats.filter_map(repeat => Mark {
    across: (repeat.onset - from).float_seconds() / (to - from).float_seconds(),
    value: try value_of(repeat),
    style: Style { color: if repeat.event == app.chosen_event() { :usual } else { color } },
  })
}

// Returns the lowest and highest values.
fn range_of(shown: [Mark]) -> (F64, F64) {
  values = shown.map(mark => mark.value).sorted_by(value => value)
  (values[0], values[values.size - 1])
}

// Returns the dot at these shares of the way across and up a plot.
fn place(plot: Plot, across: F64, up: F64) -> (Int, Int) {
  x = (across * F64(plot.width - 1)).round().to_int_clamped(0, plot.width - 1)
  (x, ((1.0 - up) * F64(plot.height - 1)).round().to_int_clamped(0, plot.height - 1))
}

// The scale is logarithmic, like magnitude, so that one large event doesn't flatten the rest.
fn draw_sizes(edit frame: Frame, rows: Size, sizes: [Mark]) {
  var plot = Plot.new(frame.columns - margin, rows)
  (smallest, top) = range_of(sizes)
  bottom = smallest / 2.0
  for mark in sizes {
    (x, y) = place(plot, mark.across, (mark.value / bottom).ln() / (top / bottom).ln())
    plot.stroke(x, y, plot.height - 1, Ink { style: mark.style })
  }

  plot.paint(edit frame, margin, 0)
  draw_scale(edit frame, 0, rows, "size", labels.short_counts(bottom), labels.short_counts(top))
}

fn draw_waits(edit frame: Frame, row: Int, rows: Size, waits: [Mark]) {
  var plot = Plot.new(frame.columns - margin, rows)
  (_, top) = range_of(waits)
  points = waits.map(mark => place(plot, mark.across, mark.value / top))
  for i in 1..points.size { plot.line(points[i - 1], points[i], Ink { style: muted }) }
  plot.paint(edit frame, margin, row)
  for i, (x, y) in points {
    frame.put(margin + x / dots_across, row + y / dots_down, "●", waits[i].style)
  }

  draw_scale(edit frame, row, rows, "wait", "0", seconds_label(top))
}

pub fn draw_scale(edit frame: Frame, row: Int, rows: Int, name: Str, bottom: Str, top: Str) {
  for i in 0..rows {
    text = match i {
      0 => "{top}┐"
      _ if i == rows / 2 => "{name}│"
      _ if i == rows - 1 => "{bottom}┤"
      else => "│"
    }

    frame.put(margin - text.char_count(), row + i, text, muted)
  }
}

fn draw_time_axis(edit frame: Frame, from: Moment, to: Moment) {
  row = frame.rows - 1
  frame.put(margin - 1, row, "└{"─".repeat(frame.columns)}", muted)
  frame.put(margin, row, "{labels.month_and_day(from)} {labels.hour_and_minute(from)} ", muted)
  end = " {labels.hour_and_minute(to)}"
  frame.put(frame.columns - end.size, row, end, muted)
}

expect median([9.0, 1.0, 2.0]) == 2.0 and median([4.0, 1.0]) == 2.5
