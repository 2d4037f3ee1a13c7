// Draws the spectrum of the chosen event and its noise, or else of the latest ground.
import extra/tui { Frame, Style }
import ./app { App }
import ./bands { Band }
import ./charts { margin }
import ./labels { band_style, muted }
import ./plot { Ink, Plot, dots_across }
import ./samples { Rate }
import ./spectrum { Spectrum, lowest_hertz }

const signal_ink = Ink { style: Style { color: :cyan }, rank: 1 }
const noise_ink = Ink { style: Style { color: :magenta } }

// In counts. Anything lower is only the rounding of the samples.
const lowest_height = 0.01

// The panel's width on a screen of 80 columns. A narrower one may not name a band's edges.
const usual_columns = 51

const round_hertz = [10, 100, 5, 50, 2, 20, 200]

data Curve { name: Text, spectrum: Spectrum, ink: Ink }

// Returns none if there are too few samples.
fn curves_of(app: App, rate: Rate) -> List<Curve>? {
  event = app.chosen_event() else {
    ground = try app.station.latest_ground()
    return [Curve { name: "ground", spectrum: Spectrum.of(ground, rate), ink: signal_ink }]
  }

  clips = app.station.clips_of(event)
  [
    Curve { name: "event", spectrum: Spectrum.of(clips.wiggle, rate), ink: signal_ink },
    Curve { name: "noise", spectrum: Spectrum.of(clips.noise, rate), ink: noise_ink },
  ]
}

// The frequencies run across `columns`, on a logarithmic scale.
data Axis { rate: Rate, columns: Size }

fn Axis.octaves(self) -> F64 { (F64(@rate) / 2.0 / lowest_hertz).log2() }

// Returns the frequency at which dot `x` begins.
fn Axis.hertz_at(self, x: Int) -> F64 {
  lowest_hertz * (@octaves() * F64(x) / F64(@columns * dots_across)).exp2()
}

fn Axis.column_of(self, hertz: Int) -> Int {
  ((F64(hertz) / lowest_hertz).log2() / @octaves() * F64(@columns)).to_int_clamped(0, @columns - 1)
}

pub fn draw(edit frame: Frame, app: App) {
  if app.rate() is some(rate) and curves_of(app, rate) is some(curves) {
    draw_names(edit frame, curves)
    draw_plot(edit frame, curves, rate, app.band())
  } else {
    frame.put(1, 0, "There are too few samples since", muted)
    frame.put(1, 1, "the file's start or the last gap.", muted)
  }
}

fn draw_names(edit frame: Frame, curves: [Curve]) {
  heading = "strongest:"
  frame.put(0, 0, heading, muted)
  var column = heading.size
  for curve in curves {
    text = " {curve.name} {curve.spectrum.strongest()} Hz "
    frame.put(column, 0, text, curve.ink.style)
    column += text.size
  }
}

// The plot is between the names and the axis, whose two ends are named in the margins.
fn draw_plot(edit frame: Frame, curves: [Curve], rate: Rate, band: Band?) {
  end = " {labels.half_rate(rate)}"
  if frame.columns <= margin + end.size or frame.rows < 5 { return }
  (axis, rows) = (Axis { rate, columns: frame.columns - margin - end.size }, frame.rows - 2)
  frame.put(0, rows + 1, "1 Hz └".pad_start(margin) + "─".repeat(axis.columns) + end, muted)
  draw_marks(edit frame, axis, band)

  var plot = Plot.new(axis.columns, rows)
  heights = curves.map(curve => List.filled_by(plot.width, x => {
    max(curve.spectrum.tallest(axis.hertz_at(x), axis.hertz_at(x + 1)), lowest_height)
  }))

  sorted = heights.join([]).sorted_by(height => height)
  top = sorted[sorted.size - 1]
  bottom = min(sorted[0], top / 2.0)
  for i, curve in curves {
    dots = heights[i].map(height => {
      depth = (top / height).ln() / (top / bottom).ln()
      (depth * F64(plot.height - 1)).round().to_int() else panic("no height is zero")
    })

    for x in 1..dots.size { plot.line((x - 1, dots[x - 1]), (x, dots[x]), curve.ink) }
  }

  plot.paint(edit frame, margin, 1)
  charts.draw_scale(edit frame, 1, rows, "size", height_label(bottom), height_label(top))
}

fn height_label(counts: F64) -> Text {
  if counts < 9.995 { counts.to_fixed(2) } else { labels.short_counts(counts) }
}

// The band's edges have the first claim on the axis, and round numbers go where there's room.
fn draw_marks(edit frame: Frame, axis: Axis, band: Band?) {
  var is_free = List.filled(axis.columns, true)
  if band is some(Band { low, high }) {
    (left, right) = (axis.column_of(low), axis.column_of(high))
    for column in [left, right] {
      for row in 1..frame.rows - 1 { frame.put(margin + column, row, "┊", band_style) }
      _ = put_on_axis(edit frame, edit is_free, column, "▲", band_style)
    }

    // Each number is outside the band if there's room.
    (low_text, high_text) = ("{low}", "{high}")
    _ = put_on_axis(edit frame, edit is_free, left - low_text.size, low_text, band_style)
      or put_on_axis(edit frame, edit is_free, left + 1, low_text, band_style)
    is_named = put_on_axis(edit frame, edit is_free, right + 1, high_text, band_style)
      or put_on_axis(edit frame, edit is_free, right - high_text.size, high_text, band_style)

    // A narrow band at the very top may leave no room but where the axis's end is named.
    if not is_named and frame.columns >= usual_columns {
      column = margin + right + 1
      frame.put(column, frame.rows - 1, "{high} Hz".pad_end(frame.columns - column), band_style)
    }
  }

  for hertz in round_hertz {
    if 2 * hertz < axis.rate {
      _ = put_on_axis(edit frame, edit is_free, axis.column_of(hertz) - 1, "─{hertz}─", muted)
    }
  }
}

// Returns false if there's no room for the text.
fn put_on_axis(
  edit frame: Frame,
  edit is_free: [Bool],
  column: Int,
  text: Str,
  style: Style,
) -> Bool {
  end = column + text.char_count()
  if column < 0 or end > is_free.size or is_free[column..end].has(false) { return false }
  is_free[column..end].fill(false)
  frame.put(margin + column, frame.rows - 1, text, style)
  true
}
