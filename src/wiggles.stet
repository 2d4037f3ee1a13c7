// Draws an event's shape above that of the earlier event that it's most like, slid into line.
import extra/tui { Frame, Style }
import ./findings { Findings }
import ./labels { family_color, muted }
import ./plot { Ink, Plot }
import ./points { Point, full_height }

pub fn draw(edit frame: Frame, findings: Findings, number: Size) {
  if frame.rows < 4 or frame.columns == 0 { return }
  event = findings.events[number]
  half = frame.rows / 2
  frame.put(0, 0, caption(findings, number), style_of(findings, number))
  closest = event.closest else {
    draw_shape(edit frame, 1, half - 1, event.shape.wiggle_points(), style_of(findings, number))
    frame.put(0, half, "There's no earlier event.", muted)
    return
  }

  (upper, lower) = event.shape.lined_up(findings.events[closest.event].shape, closest.fit.lag)
  draw_shape(edit frame, 1, half - 1, upper, style_of(findings, number))

  text = "{caption(findings, closest.event)}  {labels.percent_alike(closest.fit.likeness)}% alike"
  style = style_of(findings, closest.event)
  frame.put(0, half, text, style)
  draw_shape(edit frame, half + 1, half - 1, lower, style)
}

fn style_of(findings: Findings, number: Size) -> Style {
  Style { color: family_color(findings.families.of_event[number]) }
}

fn caption(findings: Findings, number: Size) -> Text {
  event = findings.events[number]
  name = labels.event_name(findings.families.of_event[number])
  when = "{labels.month_and_day(event.onset)} {labels.clock_time(event.onset)}"
  "{name} {when}  size {labels.short_counts(event.counts)}"
}

// Each dot across shows the range of the points in it, and the next point, to join the line up.
fn draw_shape(edit frame: Frame, row: Int, rows: Size, points: [Point], style: Style) {
  var plot = Plot.new(frame.columns, rows)
  (size, middle) = (points.size, (plot.height - 1) / 2)
  for x in 0..plot.width {
    (from, to) = (x * size / plot.width, min((x + 1) * size / plot.width + 1, size))
    heights = points[from..to].map(point => {
      ((full_height - Int(point)) * middle + full_height / 2) / full_height
    })

    for height in heights { plot.stroke(x, heights[0], height, Ink { style }) }
  }

  plot.paint(edit frame, 0, row)
}
