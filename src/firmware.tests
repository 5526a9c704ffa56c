test "the chunks add up to the software" {
  (size, chunk_count) = each((1, 1), (4095, 1), (4096, 1), (4097, 2), (12_288, 3))
  bytes = List.filled_by(size, at => u8(at % 251))
  firmware = Firmware.of(bytes) else panic("it isn't empty")
  expect firmware.image.chunk_count == chunk_count

  var joined = List<u8>()
  for number in 0..chunk_count { joined.extend(firmware.chunk(number)) }
  expect joined == bytes
}

test "the software is named by its hash" {
  expect Firmware.of("abc".bytes)?.image.id
    == "ba7816bf8f01cfea414140de5dae2223b00361a396177a9cb410ff61f20015ad"
}
