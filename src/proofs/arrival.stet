// It doesn't matter how the file's bytes are divided on arrival.
part of station

// Only proofs call this, and to them it's none if reading the byte would panic.
fn after_byte(station: Station, byte: u8) -> Station? {
  var next = copy station
  next.read_byte(byte)
  next
}

pub spec fn replayed(station: Station, bytes: [u8]) -> Station? {
  last = bytes.last() else return station
  after_byte(try replayed(station, bytes[..bytes.size - 1]), last)
}

proof fn replays_join(station: Station, first: [u8], second: [u8]) {
  claim if replayed(station, first) is some(halfway) {
    identical(replayed(halfway, second), replayed(station, first + second))
  }

  if second.size > 0 { replays_join(station, first, second[..second.size - 1]) }
}

// Reading bytes in two pieces leaves a station exactly as reading them whole does. Since that holds
// for any station, it holds for any number of pieces.
pub fn is_same_when_divided(station: Station, bytes: [u8], cut: Size) -> ProofOnly<Bool> {
  require cut <= bytes.size

  claim result

  var whole = copy station, divided = copy station
  whole.read(bytes)
  divided.read(bytes[..cut])
  divided.read(bytes[cut..])
  proof replays_join(station, bytes[..cut], bytes[cut..])
  proof_only(identical(whole, divided))
}
