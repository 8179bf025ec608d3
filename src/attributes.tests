import sim
import ./wire { hex }

fn decode(bytes: [u8]) -> Attributes? {
  var input = cursor.new(bytes)
  attributes = read(edit input) catch _ { return none }
  if input.is_at_end() { attributes } else { none }
}

test "each field is read, and the communities are sorted without duplicates" {
  start = "02 04c0000201 0100000005 00 0002 0000fde9 0000fde8"
  attributes = decode(hex("{start} 0003 00000009 00000001 00000009 0002 abcd"))
  expect attributes == Attributes {
    origin: :incomplete,
    next_hop: :v4([192, 0, 2, 1]),
    med: 5,
    local_pref: none,
    as_path: [65_001, 65_000],
    communities: Communities.of([1, 9]),
    other: [0xab, 0xcd],
  }

  expect attributes?.encode() == hex("{start} 0002 00000001 00000009 0002 abcd")
}

test "a bad field is refused" {
  expect decode(hex("00 0400000000 00 00 0000 0000 0000")) is not none
  expect decode(
    hex(
      each(
        "03 0400000000 00 00 0000 0000 0000",
        "00 0500000000 00 00 0000 0000 0000",
        "00 0400000000 02 00 0000 0000 0000",
        "00 0400000000 00 00 ffff 0000 0000",
        "00 0400000000 00 00 0000 0000 0001",
      )
    )
  ) is none
}

// If two different sets had the same bytes, they'd share a bucket under every secret.
test "a set can be read back from its bytes, and not from fewer" (attributes: Attributes) {
  bytes = attributes.encode()
  expect decode(bytes) == attributes
  expect decode(bytes[..Sim.below(bytes.size)]) is none
}

// The numbers came from another implementation of CRC-32.
test "a set's label is the CRC-32 of its bytes, however its communities were written" {
  communities = each("0002 00000003 00000007", "0003 00000007 00000003 00000007")
  (med, label) = each<(Str, Label)>(("00", 0x4faf_cf4a), ("01 00000000", 0x101e_55a0))
  expect decode(hex("00 04c0000201 {med} 00 0001 0000fde8 {communities} 0000"))?.label() == label
}
