import ./helpers { with_checksum }

test "the published checksum" { expect checksum("123456789") == 0x4b37 }

test "the checksum matches a plain version" (bytes: List<u8>) {
  expect bytes + checksum(bytes).le_bytes() == with_checksum(bytes)
}
