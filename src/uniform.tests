import ./range_coder { Encoder }

test "a number with no forecast comes back" (number: Trips) {
  var encoder = Encoder.new()
  write_number(number, edit encoder)
  bytes = encoder.finish()
  var decoder = Decoder.new(bytes)
  restored = read_number(edit decoder)
  expect restored == number
}
