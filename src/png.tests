import codec

// The checksums in these tests come from zlib.
test "a picture of two pixels" {
  var file = List<u8>()
  write(
    1,
    2,
    (y, edit row) => row.extend([u8(10 + y), u8(20 + y), u8(30 + y)]),
    bytes => file.extend(bytes),
  )
  expect codec.hex(file)
    == [
      "89504e470d0a1a0a",
      "0000000d494844520000000100000002080200000016e32170",
      "00000002494441547801ec1a7ed2",
      "0000000949444154000400fbff000a141e497dfe1f",
      "0000000949444154000400fbff000b151f26a395ff",
      "0000000949444154010000ffff01c6007cecc679d0",
      "0000000049454e44ae426082",
    ].join("")
}

test "the checksum of the largest blocks" {
  block = List.filled(max_block_size, u8(255))
  expect adler32(adler32(1, block), block) == 0x94951be5
}
