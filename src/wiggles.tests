import ./detector { Detection }
import ./filter { Level }
import ./harness { findings_of }
import ./recordings { add_wave, block, quiet_ground }
import ./samples { Channel }
import ./timing { Timeline }

test "a repeat is slid into line, and drawn at the same height whatever its size" {
  var findings = Findings.new(800), frame = Frame.new((40, 6))
  timeline = Timeline.new(Channel { name: "", rate: 10, origin: Moment.epoch() })
  for (at, factor) in [(20, 1), (30, 7)] {
    levels: List<Level> = List.filled_by(217, i => factor * ([9, -5, 3].get(i - 79 - at) else 0))
    findings.add(
      Detection { onset: 0, since: 0, peak: 0, end: 0, height: 9 * factor, levels },
      timeline,
      gain: 5,
    )
  }

  draw(edit frame, findings, 1)
  text = frame.text()
  lines = text.lines()
  expect lines[3].ends_with("100% alike")
  expect lines[1].char_list()[10..20] == lines[4].char_list()[10..20]
  expect lines[2] == lines[5] and not lines[2].is_blank()
}

// The columns in which a wave begins, in the top row of a picture.
fn wave_starts(line: Str) -> List<Int> {
  chars = line.char_list()
  List.filled_by(chars.size, i => i).filter(i => chars[i] != ' ' and chars.get(i - 1) == ' ')
}

test "two events that peak on different waves are drawn with both waves in line" {
  var values = quiet_ground()
  (heights, spacing) = (each([850, 1050], [1050, 850]), each(350, 700, 950))
  for i, height in heights {
    add_wave(edit values, 6000 + 8000 * i, height, 12)
    add_wave(edit values, 6000 + 8000 * i + spacing, 1000, 7)
  }

  var frame = Frame.new((40, 8))
  draw(edit frame, findings_of(block(values, sps: 100)), 1)
  text = frame.text()
  lines = text.lines()
  expect lines[4].ends_with("99% alike")
  expect wave_starts(lines[1]).size == 2 and wave_starts(lines[5]) == wave_starts(lines[1])
}
