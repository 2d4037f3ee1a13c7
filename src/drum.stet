// Draws the trace in successive lines, with each event in its family's color.
import extra/tui { Frame, Style }
import ./app { App }
import ./labels { family_color, muted }
import ./plot { Ink, Plot, dots_across, dots_down }

// The times are in a margin on the left, and the top row is a ruler.
const margin = 6
const ruler_rows = 1

// A line runs along the lower of its two rows, and the upper one names its events.
const rows_per_line = 2
const baseline_dots = dots_down + 1

// Like a real pen, this one has stops. They let it reach the next line, and no further.
const max_swing_dots = 8

// A swing of this many times the noise moves the pen by one dot, before any gain.
const noises_per_dot = 3.3

// Lines alternate between two grays, so that the eye can follow one across.
const trace_inks = [
  Ink { style: Style { color: :numbered(245) } },
  Ink { style: Style { color: :numbered(241) } },
]

const gap_style = Style { color: :red, dim: true }

// Where each moment falls on the frame.
data Layout { top: Moment, span: Duration, line_count: Size, columns: Size }

// Returns the moment at which dot `x` of a line begins.
fn Layout.time_at(self, line: Int, x: Int) -> Moment {
  @top + @span * line + @span * x / (@columns * dots_across)
}

// Returns the frame's column and row for a moment, or none if it's not on the drum.
fn Layout.cell_of(self, moment: Moment) -> (Int, Int)? {
  if moment < @top or moment >= @time_at(@line_count, 0) { return none }
  line = (moment - @top) / @span
  (margin + (moment - @time_at(line, 0)) * @columns / @span, row_of(line))
}

fn row_of(line: Int) -> Int { ruler_rows + line * rows_per_line + 1 }

// A row is left below the last line for its downward swings.
pub fn line_count(rows: Size) -> Size { max((rows - ruler_rows - 1) / rows_per_line, 1) }

pub fn draw(edit frame: Frame, app: App) {
  if frame.columns <= margin or frame.rows <= ruler_rows { return }
  lines = line_count(frame.rows)
  top = app.top_line(lines) else {
    frame.put(margin, frame.rows / 2, "Waiting for samples…", muted)
    return
  }

  layout = Layout { top, span: app.line_span(), line_count: lines, columns: frame.columns - margin }
  draw_times(edit frame, layout)
  draw_trace(edit frame, app, layout)
  draw_names(edit frame, app, layout)
  if app.station.paper.extent() is some((_, last)) and layout.cell_of(last) is some((column, row)) {
    frame.put(column + 1, row, "◀", Style { bold: true })
  }

  // These come last, so that nothing can hide them.
  draw_gaps(edit frame, app, layout)
}

fn draw_times(edit frame: Frame, layout: Layout) {
  frame.put(0, 0, labels.month_and_day(layout.top), muted)
  for fifth in 0..5 {
    mark = if fifth == 0 { "╷" } else { "╷+{labels.short_duration(layout.span * fifth / 5)}" }
    frame.put(margin + layout.columns * fifth / 5, 0, mark, muted)
  }

  for line in 0..layout.line_count {
    start = layout.time_at(line, 0)
    frame.put(0, row_of(line), labels.hour_and_minute(start), muted)
    if line > 0 and start == start.round_down(24h) {
      frame.put(0, row_of(line) - 1, labels.month_and_day(start), muted)
    }
  }
}

// A mark is above its line, unless a name or a swing is there. Then it's on the line.
fn draw_gaps(edit frame: Frame, app: App, layout: Layout) {
  drawn = frame.text().lines().map(row => row.char_list())
  for line in 0..layout.line_count {
    above = row_of(line) - 1
    for column in 0..layout.columns {
      from = layout.time_at(line, column * dots_across)
      if app.station.paper.has_gap(from, layout.time_at(line, (column + 1) * dots_across)) {
        is_taken = drawn.get(above)?.get(margin + column) is some(char) and char != ' '
        frame.put(margin + column, if is_taken { row_of(line) } else { above }, "╌", gap_style)
      }
    }
  }
}

fn draw_trace(edit frame: Frame, app: App, layout: Layout) {
  var plot = Plot.new(layout.columns, frame.rows - ruler_rows)
  counts_per_dot = app.station.paper.noise() * noises_per_dot / app.gain()
  for line in 0..layout.line_count {
    middle = line * rows_per_line * dots_down + baseline_dots
    for x in 0..plot.width {
      (from, to) = (layout.time_at(line, x), layout.time_at(line, x + 1))
      swing = app.station.paper.swing(from, to) else continue
      ink = event_ink(app, from, to)
        else trace_inks[(from.seconds().floor_div(layout.span.seconds())).floor_mod(2)]
      plot.stroke(
        x,
        middle - to_dots(swing.high, counts_per_dot),
        middle - to_dots(swing.low, counts_per_dot),
        ink,
      )
    }
  }

  plot.paint(edit frame, margin, ruler_rows)
}

fn to_dots(counts: F32, counts_per_dot: F64) -> Int {
  (F64(counts) / counts_per_dot).round().to_int_clamped(-max_swing_dots, max_swing_dots)
}

// Returns the ink of the first event that's under way in `from..to`, if any.
fn event_ink(app: App, from: Moment, to: Moment) -> Ink? {
  findings = app.station.findings
  number = findings.events.partition_point(event => event.end < from)
  if (try findings.events.get(number)).onset >= to { return none }
  style = event_style(app, number)
  Ink { style, rank: if style.dim { 1 } else { 2 } }
}

// A family that the user has chosen stands out from the rest.
fn event_style(app: App, event: Size) -> Style {
  family = app.station.findings.families.of_event[event]
  Style {
    color: family_color(family),
    dim: app.chosen_family() is not none and family != app.chosen_family(),
  }
}

// Each name is just before its event's onset.
fn draw_names(edit frame: Frame, app: App, layout: Layout) {
  findings = app.station.findings
  for number in findings.events.partition_point(
    event => event.onset < layout.top
  )..findings.events.size {
    (column, row) = layout.cell_of(findings.events[number].onset) else break
    name = labels.event_name(findings.families.of_event[number])
    style = Style { ..event_style(app, number), reverse: app.chosen_event() == number }
    frame.put(column - name.char_count(), row - 1, name, style)
  }
}
