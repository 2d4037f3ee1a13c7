import ./harness { app_of }
import ./recordings { block, quakes, rate }

test "a gap is marked at its time, whatever the trace and the names are doing" (
  at: u16,
  zoom: u8,
  gain: u8,
  width: u8,
) {
  values = quakes([1, 1])
  lost = rate + Int(at) * 37 % (145 * rate)
  var app = app_of(block(values[..lost]) + block(values[lost + 1..], lost + 1))
  app.zoom_out(Int(zoom) % 7 - 3)
  app.raise_gain(Int(gain) % 12)

  columns = 10 + Int(width)
  var frame = Frame.new((margin + columns, 8))
  draw(edit frame, app)

  ticks_per_line = app.line_span().seconds() * rate
  column = margin + lost % ticks_per_line * columns / ticks_per_line
  row = row_of(lost / ticks_per_line)
  expect frame.text().lines()[row - 1..=row].any(line => line.char_list().get(column) == '╌')
}
