import ./wire { hex }

fn decode(digits: Str) -> Prefix? {
  bytes = hex(digits)
  var input = cursor.new(bytes)
  prefix = read(edit input) catch _ { return none }
  if input.is_at_end() { prefix } else { none }
}

test "the bits past a prefix's length are ignored" {
  expect decode("04 09 0a80") is some(prefix) and decode("04 09 0aff") == prefix
}

test "prefixes differ by their family, their length and their bits" {
  spellings = [
    "04 00",
    "06 00",
    "04 08 0a",
    "06 08 0a",
    "04 09 0a00",
    "04 09 0a80",
    "04 20 0a000001",
    "06 80 {"ff".repeat(16)}",
  ]
  expect Set.of(spellings.filter_map(digits => decode(digits))).size == spellings.size
}

test "a bad prefix is refused" {
  expect decode(each("05 00", "04 21 0000000000", "06 81 {"00".repeat(17)}", "04 09 0a", "04"))
    is none
}
