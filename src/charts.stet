// Draws the list of families, and one family's chart of size and of time between repeats.
import extra/tui { Frame, Style }
import ./app { App }
import ./labels { family_color, family_name, muted, short_duration }
import ./plot { Ink, Plot, dots_across, dots_down }

pub const list_columns = 25

// The scales are in a margin on the left.
const margin = 7

pub fn draw_list(edit frame: Frame, app: App) {
  catalog = app.station.catalog
  frame.put(0, 0, list_row("", "events", "every", "size"), muted)
  room = max(frame.rows - 1, 0)
  first = max(min((app.shown_family() else 0) - room / 2, catalog.families.count - room), 0)
  for family in first..min(first + room, catalog.families.count) {
    repeats = catalog.repeats(family)
    wait = median(repeats.filter_map(repeat => repeat.wait?.float_seconds()))
    size = median(repeats.map(repeat => repeat.counts))
    text = list_row(
      family_name(family),
      "{repeats.size}",
      seconds_label(wait),
      labels.short_counts(size),
    )
    style = Style { color: family_color(family), reverse: app.shown_family() == family }
    frame.put(0, 1 + family - first, text, style)
  }
}

fn list_row(name: Str, events: Str, wait: Str, size: Str) -> Text {
  "{name.pad_end(3)}{events.pad_start(7)}{wait.pad_start(8)}{size.pad_start(7)}"
}

fn median(values: [F64]) -> F64 {
  require not values.is_empty()

  sorted = values.sorted_by(value => value)
  (sorted[(sorted.size - 1) / 2] + sorted[sorted.size / 2]) / 2.0
}

fn seconds_label(seconds: F64) -> Text {
  short_duration(Duration.from_float_seconds(seconds.round()) else panic("a wait is finite"))
}

// One repeat in one of the two charts. `across` runs from 0 to 1.
data Mark { across: F64, value: F64, style: Style }

// The two charts share a time axis, which runs on to the present as the recording grows.
pub fn draw_chart(edit frame: Frame, app: App) {
  family = app.shown_family() else {
    frame.put(1, 0, "No two events match yet.", muted)
    return
  }

  if frame.columns <= margin + 1 or frame.rows < 5 { return }
  all = app.station.catalog.repeats(family)

  // It shows the latest repeats that fit, or else those around the chosen one.
  room = max((frame.columns - margin) / 2, 2)
  chosen = all.find_where(repeat => repeat.event == app.chosen_event) else all.size
  first = max(min(chosen - room / 2, all.size - room), 0)
  repeats = all[first..].first_items(room)
  (_, now) = app.station.paper.extent() else panic("an event has been drawn")
  (from, to) = (repeats[0].onset, all.get(first + room)?.onset else now)

  var sizes = List<Mark>(), waits = List<Mark>()
  for repeat in repeats {
    across = (repeat.onset - from).float_seconds() / (to - from).float_seconds()
    style = Style {
      color: if repeat.event == app.chosen_event { :usual } else { family_color(family) },
    }

    sizes.push(Mark { across, value: repeat.counts, style })
    if repeat.wait is some(wait) {
      waits.push(Mark { across, value: wait.float_seconds(), style })
    }
  }

  size_rows = (frame.rows - 1) / 2
  wait_rows = frame.rows - 1 - size_rows
  draw_scale(edit frame, 0, size_rows, labels.short_counts(highest(sizes)), "size")
  draw_stems(edit frame, 0, size_rows, sizes)
  draw_scale(edit frame, size_rows, wait_rows, seconds_label(highest(waits)), "wait")
  draw_curve(edit frame, size_rows, wait_rows, waits)
  draw_time_axis(edit frame, from, to)
}

fn highest(marks: [Mark]) -> F64 {
  marks.max_by(mark => mark.value)?.value else panic("a family has at least two events")
}

// Each chart runs from 0 at its bottom to its highest value at its top.
fn place(plot: Plot, mark: Mark, top: F64) -> (Int, Int) {
  x = (mark.across * F64(plot.width - 1)).round().to_int_clamped(0, plot.width - 1)
  (x, ((1.0 - mark.value / top) * F64(plot.height - 1)).round().to_int_clamped(0, plot.height - 1))
}

fn draw_stems(edit frame: Frame, row: Int, rows: Size, marks: [Mark]) {
  var plot = Plot.new(frame.columns - margin, rows)
  top = highest(marks)
  for mark in marks {
    (x, y) = place(plot, mark, top)
    plot.stroke(x, y, plot.height - 1, Ink { style: mark.style })
  }

  plot.paint(edit frame, margin, row)
}

fn draw_curve(edit frame: Frame, row: Int, rows: Size, marks: [Mark]) {
  var plot = Plot.new(frame.columns - margin, rows)
  top = highest(marks)
  points = marks.map(mark => place(plot, mark, top))
  for i in 1..points.size { plot.line(points[i - 1], points[i], Ink { style: muted }) }
  plot.paint(edit frame, margin, row)
  for i, (x, y) in points {
    frame.put(margin + x / dots_across, row + y / dots_down, "●", marks[i].style)
  }
}

fn draw_scale(edit frame: Frame, row: Int, rows: Int, top: Str, name: Str) {
  for i in 0..rows {
    text = if i == 0 { "{top}┐" } else if i == 1 { "{name}│" } else { "│" }
    frame.put(margin - text.char_count(), row + i, text, muted)
  }
}

fn draw_time_axis(edit frame: Frame, from: Moment, to: Moment) {
  row = frame.rows - 1
  frame.put(margin - 1, row, "└{"─".repeat(frame.columns)}", muted)
  frame.put(margin, row, "{labels.month_and_day(from)} {labels.hour_and_minute(from)} ", muted)
  end = " {labels.hour_and_minute(to)}"
  frame.put(frame.columns - end.size, row, end, muted)
}

expect median([9.0, 1.0, 2.0]) == 2.0 and median([4.0, 1.0]) == 2.5
