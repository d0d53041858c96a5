fn encode_all(shares: [Share]) -> List<u8> {
  var encoder = Encoder.new()
  for share in shares { encoder.put(share) }
  encoder.finish()
}

fn reads_back(bytes: [u8], shares: [Share]) -> Bool {
  var decoder = Decoder.new(bytes)
  for share in shares {
    if not (share.start <= decoder.peek(share.total) < share.end) { return false }
    decoder.advance(share)
  }

  decoder.finish()
  true
}

test "the format, worked by hand" {
  upper_half = Share { start: 1, end: 2, total: 2 }
  second_quarter = Share { start: 1, end: 2, total: 4 }
  expect encode_all([upper_half, second_quarter]) == [0b1010_0000, 0, 0, 0, 0, 0]
}

test "every step comes back" (shares: List<Share>) {
  expect reads_back(encode_all(shares), shares)

  // This one's proof is only about calls that return.
  expect every_step_comes_back(shares)
}

test "a carry runs back through many bytes" {
  // Middle thirds close in on one half from both sides, and the last step ends up above it.
  var shares = List.filled(12, Share { start: 1, end: 2, total: 3 })
  shares.append(List.filled(12, Share { start: 1, end: 3, total: 4 }))
  expect encode_all(shares).starts_with([0x7f, 0xff, 0xff])

  shares.push(Share { start: 3, end: 4, total: 4 })
  expect encode_all(shares).starts_with([0x80, 0, 0])
  expect reads_back(encode_all(shares), shares)
}

test "the meter is within a byte of the encoder" (shares: List<Share>) {
  var meter = Meter.new()
  for share in shares { meter.put(share) }
  expect ((encode_all(shares).size - window_bytes) * 8000 - meter.cost()).abs() <= 8000
}

test "bytes that are missing or left over are refused" (shares: List<Share>) {
  bytes = encode_all(shares)
  expect reads_back(bytes[..bytes.size - 1], shares) fails Corrupt {}
  expect reads_back(bytes + [0], shares) fails Corrupt {}
}
