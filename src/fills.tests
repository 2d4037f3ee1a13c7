// Returns the samples that are taken for ground. A last one ends the run that's being held back.
fn kept(rate: Rate, samples: [Sample]) -> List<Sample> {
  var fills = Fills.new(rate), found = List<Sample>()
  for sample in samples + [Sample { tick: 1_000_000, value: 1 }] {
    run = fills.push(sample) else continue
    for tick in run.first..run.end { found.push(Sample { tick, value: run.value }) }
  }

  found
}

// Returns the ticks that are taken for a fill, at ten samples a second.
fn filled(values: [i32]) -> List<Int> {
  samples = List.filled_by(values.size, tick => Sample { tick, value: values[tick] })
  ground = kept(10, samples)
  samples.filter(sample => not ground.has(sample)).map(sample => sample.tick)
}

// Ground whose steps are all 10, and which ends at `last`.
fn ground(count: Size, last: i32) -> List<i32> {
  List.filled_by(count, i => if (count - i) % 2 == 1 { last } else { last + 10 })
}

fn zeros(count: Size) -> List<i32> { List.filled(count, i32(0)) }

test "-2147483648 is always missing, and the values near it aren't" {
  expect filled([-2147483648, -2147483647, 2147483647, -2147483648]) == [0, 3]
}

test "a value that's held for a second is a gap from its start" {
  value = each<i32>(0, 500)
  expect filled([1] + List.filled(9, value) + [1]).is_empty()
  expect filled([1] + List.filled(10, value) + [1]) == List.filled_by(10, i => 1 + i)
}

test "a short fill takes five zeros, and no other value will do" {
  expect filled(ground(10, 4000) + zeros(4) + ground(10, 4000)).is_empty()
  expect filled(ground(10, 4000) + zeros(5)) == [10, 11, 12, 13, 14]
  expect filled(ground(10, 4000) + List.filled(5, i32(1))).is_empty()
}

test "the drop has to be more than twice every step, from above or below" {
  sign = each<i32>(1, -1)
  expect filled(ground(10, 20 * sign) + zeros(5)).is_empty()
  expect filled(ground(10, 21 * sign) + zeros(5)).size == 5
}

test "only the steps within the second before the zeros count" {
  expect filled([900] + ground(9, 100) + zeros(5)).is_empty()
  expect filled([900] + ground(10, 100) + zeros(5)).size == 5
}

test "zeros need an unbroken second before them" {
  before =
    each<List<i32>>([], [-2147483648], ground(10, 4000) + zeros(5), List.filled(10, i32(4005)))
  expect filled(before + ground(9, 4000) + zeros(5)) == filled(before)
  expect filled(before + ground(10, 4000) + zeros(5)).size == filled(before).size + 5
}

test "the widest steps fit" {
  expect filled(ground(9, -2147483647) + [2147483647] + zeros(5)).is_empty()
}

// Written from the rules in README.md, for a whole recording at ten samples a second. A sample
// that was left out is none.
fn plain_kept(recording: [i32?]) -> List<Sample> {
  var found = List<Sample>()
  for tick, entry in recording {
    value = entry else continue
    first = (recording[..tick].find_last_where(other => other != entry) else -1) + 1
    end = tick
      + (recording[tick..].find_where(other => other != entry) else (recording.size - tick))
    second = found.filter(each => first - 10 <= each.tick < first).map(each => Int(each.value))
    is_dropout = value == 0
      and end - first >= 5
      and second.size == 10
      and every i in 0..9 { second[9].abs() > 2 * (second[i + 1] - second[i]).abs() }
    if value != -2147483648 and end - first < 10 and not is_dropout {
      found.push(Sample { tick, value })
    }
  }

  found
}

type Piece = shaking(i8) | zeros | held(i8) | lowest | left_out
type Pieces = List<(Piece, u8)> where it.size <= 12

test "the check for fills agrees with a plain version" (pieces: Pieces) {
  var recording = List<i32?>(), samples = List<Sample>()
  for (piece, length) in pieces {
    for i in 0..1 + Int(length) % 14 {
      entry: i32? = match piece {
        :shaking(middle) => i32(Int(middle) + i % 3)
        :zeros => 0
        :held(value) => i32(value)
        :lowest => -2147483648
        :left_out => none
      }

      if entry is some(value) { samples.push(Sample { tick: recording.size, value }) }
      recording.push(entry)
    }
  }

  expect kept(10, samples) == plain_kept(recording)
}
