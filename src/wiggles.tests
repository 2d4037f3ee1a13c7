import ./detector { Detection }
import ./filter { Level }
import ./samples { Channel }

test "a repeat is slid into line, and drawn at the same height whatever its size" {
  var catalog = Catalog.new(800), frame = Frame.new((40, 6))
  channel = Channel { name: "", rate: 10, origin: Moment.epoch() }
  for (at, factor) in [(20, 1), (30, 7)] {
    wiggle: List<Level> = List.filled_by(80, i => factor * ([9, -5, 3].get(i - at) else 0))
    catalog.add(
      Detection { onset: 0, since: 0, peak: 0, end: 0, height: 9 * factor, wiggle },
      channel,
    )
  }

  draw(edit frame, catalog, 1)
  text = frame.text()
  lines = text.lines()
  expect lines[3].ends_with("100% alike")
  expect lines[1].char_list()[10..20] == lines[4].char_list()[10..20]
  expect lines[2] == lines[5] and not lines[2].is_blank()
}
