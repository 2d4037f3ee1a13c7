import system { FakeDisk }

with Fs, Disk = FakeDisk.new()

fn write(text: Str) { Fs.files["station"] = copy text.bytes }
fn arrival_of(text: Str) -> Arrival { :more(copy text.bytes) }

test "each byte arrives once" {
  var follower = Follower.new()
  write("1 2")
  expect follower.poll("station") == arrival_of("1 2")
  expect follower.poll("station") == :nothing
  write("1 23 4\n")
  expect follower.poll("station") == arrival_of("3 4\n")
}

test "a long file arrives in chunks" {
  var follower = Follower.new(), received = List<u8>(), progress = List<Progress>()
  text = "123456\n".repeat(20_000)
  write(text)
  while follower.poll("station") is :more(chunk) {
    received.extend(chunk)
    progress.push(follower.progress)
  }

  expect received == text.bytes and progress == [:reading(46), :reading(93), :caught_up]
}

// The sizes are on each side of a fingerprint's and a chunk's.
table Step | new_bytes: Size {
  poll     | 0
  byte     | 1
  line     | 70
  kilobyte | 1023
  chunk    | 65_535
}

type Steps = List<Step> where it.size <= 12

test "each byte arrives once, however the file's growth and the polls are mixed" (steps: Steps) {
  var follower = Follower.new(), written = List<u8>(), received = List<u8>()
  write("")
  for step in steps + List.filled(steps.size, Step.poll) {
    for _ in 0..step.new_bytes { written.push(u8(written.size % 251)) }
    Fs.files["station"] = written
    if step is not :poll { continue }
    arrival = follower.poll("station")
    expect arrival is not :replaced
    if arrival is :more(bytes) { received.extend(bytes) }
    expect (follower.progress is :caught_up) == (received.size == written.size)
  }

  expect received == written
}

test "a file that was cut short or rewritten is read from the top" {
  var follower = Follower.new()
  middle = " 0".repeat(2000)
  write("1{middle} 2")
  _ = follower.poll("station")

  rewritten = each("1 2", "9{middle} 2 3", "1{middle} 9 3")
  write(rewritten)
  expect follower.poll("station") == :replaced and follower.progress is :starting
  expect follower.poll("station") == arrival_of(rewritten)
}

test "a longer copy in its place is the same file" {
  var follower = Follower.new()
  write("1 2 ")
  _ = follower.poll("station")
  io.save("station", "1 2 3 ")
  expect follower.poll("station") == arrival_of("3 ")
}

test "a folder is refused" {
  var follower = Follower.new()
  io.make_folders("station")
  expect follower.poll("station") fails io.Error { reason: :is_folder, .. }
}
