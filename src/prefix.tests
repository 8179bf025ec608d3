import ./wire { hex }

fn decode(digits: Str) -> Prefix? { decode_bytes(hex(digits)) }

fn decode_bytes(bytes: [u8]) -> Prefix? {
  var input = cursor.new(bytes)
  prefix = read(edit input) catch _ { return none }
  if input.is_at_end() { prefix } else { none }
}

test "the bits past a prefix's length are ignored" {
  expect decode("04 09 0a80") is some(prefix) and decode("04 09 0aff") == prefix
}

test "prefixes differ by their family, their length and their bits" {
  spellings = [
    "04 00",
    "06 00",
    "04 08 0a",
    "06 08 0a",
    "04 09 0a00",
    "04 09 0a80",
    "04 20 0a000001",
    "06 80 {"ff".repeat(16)}",
  ]
  expect Set.of(spellings.filter_map(digits => decode(digits))).size == spellings.size
}

test "at every length, each bit inside a prefix matters, and no spare bit does" {
  (family, longest) = each((u8(4), 32), (u8(6), 128))
  fill = each(u8(0), u8(0xff))
  for length in 0..=longest {
    sent = concat([[family, u8(length)], List.filled(length.ceil_div(8), fill)])
    prefix = decode_bytes(sent) else panic("that's a valid prefix")
    for bit in 0..length.round_up(8) {
      var flipped = copy sent
      flipped[2 + bit / 8] ^= u8(0x80) >> (bit % 8)
      expect decode_bytes(flipped) is some(other) and (other == prefix) == (bit >= length)
    }
  }
}

test "a bad prefix is refused" {
  expect decode(each("05 00", "04 21 0000000000", "06 81 {"00".repeat(17)}", "04 09 0a", "04"))
    is none
}
