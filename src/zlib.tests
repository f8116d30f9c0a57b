fn plain_adler32(bytes: [u8]) -> Int {
  var low = 1, high = 0
  for byte in bytes {
    low = (low + byte) % 65_521
    high = (high + low) % 65_521
  }

  high * 65_536 + low
}

test "the checksum matches a plain version" (bytes: List<u8>) {
  expect adler32(bytes) == plain_adler32(bytes)
}

test "the checksum of the largest bytes, at the edges of a block" {
  bytes = List.filled(each(4095, 4096, 4097, 20_000), u8(255))
  expect adler32(bytes) == plain_adler32(bytes)
  expect adler32("Wikipedia") == 0x11e60398
}

test "short input compresses as zlib does it" {
  expect compress("") == [0x78, 0x01, 0x03, 0x00, 0, 0, 0, 1]
  expect compress("a") == [0x78, 0x01, 0x4b, 0x04, 0x00, 0x00, 0x62, 0x00, 0x62]
}

test "a long run shrinks" { expect compress(List.filled(100_000, u8(7))).size < 1100 }
