// A set of path attributes, and its bytes. Two sets match when they're `==`.
import crc
import cursor { Cursor }
import ./communities { Communities }

// The bytes aren't what the protocol allows.
pub data Malformed {}

pub type Origin = igp | egp | incomplete
pub type NextHop = v4([u8; 4]) | v6([u8; 16])
pub type AsPath = List<u32> where it.size <= 65_535
pub type Opaque = List<u8> where it.size <= 65_535

// Unlike an id, a label is the same on every server. Different sets can have the same one.
pub type Label = u32

pub data Attributes {
  origin: Origin,
  next_hop: NextHop,
  med: u32?,
  local_pref: u32?,
  as_path: AsPath,
  communities: Communities,
  other: Opaque,  // any further attributes, which are compared byte for byte
}

pub fn read(edit input: Cursor) -> Attributes {
  // Every field is read as it was sent, except that the communities are sorted and deduplicated.
  claim every sent: Sent {
    if (old input.rest).starts_with(sent.bytes()) {
      succeeds and sent.means(result) and old input.rest == sent.bytes() + input.rest
    }
  }

  origin = read_origin(edit input)
  next_hop = read_next_hop(edit input)
  med = read_optional(edit input)
  local_pref = read_optional(edit input)
  as_path = read_numbers(edit input)
  communities = Communities.of(read_numbers(edit input))
  other = read_opaque(edit input)
  Attributes { origin, next_hop, med, local_pref, as_path, communities, other }
}

fn read_origin(edit input: Cursor) -> Origin {
  claim every origin: Origin {
    if (old input.rest).starts_with(origin_bytes(origin)) {
      succeeds and result == origin and old input.rest == origin_bytes(origin) + input.rest
    }
  }

  Origin.all.get(input.u8()) else fail Malformed {}
}

fn read_next_hop(edit input: Cursor) -> NextHop {
  claim every next_hop: NextHop {
    if (old input.rest).starts_with(next_hop_bytes(next_hop)) {
      succeeds and result == next_hop and old input.rest == next_hop_bytes(next_hop) + input.rest
    }
  }

  match input.u8() {
    4 => :v4(read_array<4>(edit input))
    6 => :v6(read_array<16>(edit input))
    else => fail Malformed {}
  }
}

fn read_array<n>(edit input: Cursor) -> [u8; n] {
  claim succeeds == (n <= (old input.rest).size)
  claim if succeeds { old input.rest == result[..] + input.rest }

  var bytes: [u8; n] = [0; n]
  for index, byte in input.bytes(n) { bytes[index] = byte }
  bytes
}

fn read_optional(edit input: Cursor) -> u32? {
  claim every value: u32? {
    if (old input.rest).starts_with(optional_bytes(value)) {
      succeeds and result == value and old input.rest == optional_bytes(value) + input.rest
    }
  }

  match input.u8() {
    0 => none
    1 => input.be32()
    else => fail Malformed {}
  }
}

fn read_numbers(edit input: Cursor) -> List<u32> {
  claim if succeeds { result.size <= 65_535 }
  claim every numbers: Numbers {
    if (old input.rest).starts_with(numbers_bytes(numbers)) {
      succeeds and result == numbers and old input.rest == numbers_bytes(numbers) + input.rest
    }
  }

  count = input.be16()
  if 4 * Int(count) > input.remaining() { fail Malformed {} }
  var found = List<u32>()
  found.reserve(count)
  for index in 0..Int(count) {
    invariant found.size == index
    invariant every numbers: Numbers {
      if (old input.rest).starts_with(numbers_bytes(numbers)) {
        count == numbers.size
          and found == numbers[..index]
          and old input.rest
            == big_endian_bytes(count, 2) + numbers[..index].flat_map(number_bytes) + input.rest
      }
    }

    found.push(input.be32())
  }

  found
}

fn read_opaque(edit input: Cursor) -> Opaque {
  claim every bytes: Opaque {
    if (old input.rest).starts_with(opaque_bytes(bytes)) {
      succeeds and result == bytes and old input.rest == opaque_bytes(bytes) + input.rest
    }
  }

  size = input.be16()
  copy input.bytes(size)
}

// Sets that match have the same bytes, and no others do, so these are also what's hashed.
pub fn Attributes.encode(self) -> List<u8> {
  claim result == @as_sent().bytes()

  var out: List<u8> = [u8(Int(@origin))]
  match @next_hop {
    :v4(address) => out.extend(concat([[4], address]))
    :v6(address) => out.extend(concat([[6], address]))
  }

  put_optional(edit out, @med)
  put_optional(edit out, @local_pref)
  put_numbers(edit out, @as_path)
  put_numbers(edit out, @communities.values)
  out.put_be16(u16(@other.size))
  out.extend(@other)
  out
}

pub fn Attributes.label(self) -> Label {
  claim result == @checksum()

  crc.crc32(0, @encode())
}

fn put_optional(edit out: List<u8>, value: u32?) {
  claim out == old out + optional_bytes(value)

  out.push(u8(Int(value is not none)))
  if value is some(number) { out.put_be32(number) }
}

fn put_numbers(edit out: List<u8>, numbers: [u32]) {
  require numbers.size <= 65_535
  claim out == old out + numbers_bytes(numbers)

  out.put_be16(u16(numbers.size))
  for index, number in numbers {
    invariant out
      == old out + big_endian_bytes(numbers.size, 2) + numbers[..index].flat_map(number_bytes)

    out.put_be32(number)
  }
}

// ## The format that README.md gives, for the claims above

// A set as a client writes it, with its communities in any order and perhaps repeated.
pub data Sent {
  origin: Origin,
  next_hop: NextHop,
  med: u32?,
  local_pref: u32?,
  as_path: AsPath,
  communities: Numbers,
  other: Opaque,
}

type Numbers = List<u32> where it.size <= 65_535

pub spec fn Sent.bytes(self) -> List<u8> {
  origin_bytes(@origin)
    + next_hop_bytes(@next_hop)
    + optional_bytes(@med)
    + optional_bytes(@local_pref)
    + numbers_bytes(@as_path)
    + numbers_bytes(@communities)
    + opaque_bytes(@other)
}

pub spec fn Sent.means(self, attributes: Attributes) -> Bool {
  attributes.origin == @origin
    and attributes.next_hop == @next_hop
    and attributes.med == @med
    and attributes.local_pref == @local_pref
    and attributes.as_path == @as_path
    and attributes.other == @other
    and every community: u32 {
      attributes.communities.values.has(community) == @communities.has(community)
    }
}

pub spec fn Attributes.as_sent(self) -> Sent {
  Sent {
    origin: @origin,
    next_hop: @next_hop,
    med: @med,
    local_pref: @local_pref,
    as_path: @as_path,
    communities: @communities.values,
    other: @other,
  }
}

// The CRC-32 of the bytes that a reply gives for the set.
pub spec fn Attributes.checksum(self) -> u32 { crc.crc32_of(0, @as_sent().bytes()) }

spec fn origin_bytes(origin: Origin) -> List<u8> {
  match origin {
    :igp => [0]
    :egp => [1]
    :incomplete => [2]
  }
}

spec fn next_hop_bytes(next_hop: NextHop) -> List<u8> {
  match next_hop {
    :v4(address) => [4] + address[..]
    :v6(address) => [6] + address[..]
  }
}

spec fn optional_bytes(value: u32?) -> List<u8> {
  if value is some(number) { [1] + number_bytes(number) } else { [0] }
}

spec fn number_bytes(number: u32) -> List<u8> { big_endian_bytes(Int(number), 4) }

spec fn numbers_bytes(numbers: [u32]) -> List<u8> {
  claim result.size == 2 + 4 * numbers.size by { four_bytes_each(numbers) }

  big_endian_bytes(numbers.size, 2) + numbers.flat_map(number_bytes)
}

proof fn four_bytes_each(numbers: [u32]) {
  claim numbers.flat_map(number_bytes).size == 4 * numbers.size

  if numbers.size > 0 { four_bytes_each(numbers[..numbers.size - 1]) }
}

spec fn opaque_bytes(bytes: [u8]) -> List<u8> { big_endian_bytes(bytes.size, 2) + bytes }
