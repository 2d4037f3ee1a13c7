// The paper begins before 1970, to try negative slots too.
fn at(tenths: Int) -> Moment { Moment.epoch() + 100ms * (tenths - 20) }

test "blank paper has nothing" {
  paper = Paper.new()
  expect paper.extent() is none and paper.swing(at(0), at(9)) is none
  expect not paper.has_gap(at(0), at(9)) and paper.noise() == 1.0
}

test "the paper agrees with a plain list" (steps: List<(u8, i8)>, first: u8, length: u8) {
  var paper = Paper.new(), drawn = List<(Int, i8)>(), tenths = 10
  for (step, counts) in steps {
    tenths += step % 6
    paper.draw(at(tenths), F64(counts))
    drawn.push((tenths / 2, counts))
  }

  (from, to) = (Int(first % 60), Int(first % 60) + length % 8 + 1)
  inside = drawn.filter(((slot, _)) => from <= slot < to).map(((_, counts)) => counts)
  expected = inside.min().map(low => Swing { low: F32(low), high: F32(inside.max() else low) })
  expect paper.swing(at(2 * from), at(2 * to)) == expected

  slots = drawn.map(((slot, _)) => slot)
  has_gap = any slot in from..to {
    not slots.has(slot) and slots.any(each => each < slot) and slots.any(each => each > slot)
  }

  expect paper.has_gap(at(2 * from), at(2 * to)) == has_gap
}

test "the noise isn't thrown by a quake, or by what comes after five minutes" {
  var paper = Paper.new()
  for tenths in 0..9000 {
    height = if 100 <= tenths < 400 or tenths >= 3000 { 5000.0 } else { 20.0 }
    paper.draw(at(tenths), if tenths % 2 == 0 { height } else { -height })
  }

  expect paper.noise() == 20.0 and paper.extent() == (at(0), at(8998))
}
