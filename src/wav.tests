import codec

// Python's wave module wrote this header.
test "the header of three samples" {
  expect codec.hex(header(3))
    == "524946462a00000057415645666d7420100000000100010044ac000088580100020010006461746106000000"
}

test "a length that's unknown or too great is left open" {
  bytes = header(each(none, 1 << 31))
  expect bytes.le32(4) == 0xffff_ffff and bytes.le32(40) == 0xffff_ffff
}
