// Each row has an event's likeness to those before it.
fn sorted(rows: [List<Likeness>]) -> List<Size?> {
  var families = Families.new(800)
  for row in rows { families.add(row) }
  families.of_event
}

test "two events make a family if they're alike enough" {
  expect sorted([[], [799]]) == [none, none]
  expect sorted([[], [800]]) == [0, 0]
}

test "a clear event gathers the faint ones that didn't match each other" {
  expect sorted([[], [700], [0, 0], [850, 820, 0]]) == [0, 0, none, 0]
}

test "an event between two families joins the closer, or the older in a tie, and merges nothing" {
  two: List<List<Likeness>> = [[], [900], [0, 0], [0, 0, 900]]
  expect sorted(two + [[850, 0, 0, 860]]) == [0, 0, 1, 1, 1]
  expect sorted(two + [[860, 0, 0, 850]]) == [0, 0, 1, 1, 0]
  expect sorted(two + [[0, 850, 850, 0]]) == [0, 0, 1, 1, 0]
}

test "a family comes before a better match that has none" {
  expect sorted([[], [900], [0, 0], [810, 0, 990]]) == [0, 0, 0, 0]
}

type Source = north | south | east | west

test "each source that repeats has one family to itself" (sources: List<Source>) {
  rows: List<List<Likeness>> = List.filled_by(sources.size, event => {
    sources[..event].map(earlier => if earlier == sources[event] { 900 } else { 300 })
  })

  families = sorted(rows)
  for a, family in families {
    expect (family is none) == (sources.count(source => source == sources[a]) == 1)
    for b in 0..a {
      expect (family is not none and families[b] == family) == (sources[a] == sources[b])
    }
  }
}
