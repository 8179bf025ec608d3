// A set of path attributes, and its bytes. Two sets match when they're `==`.
import cursor { Cursor }
import ./communities { Communities }

// The bytes aren't what the protocol allows.
pub data Malformed {}

pub type Origin = igp | egp | incomplete
pub type NextHop = v4([u8; 4]) | v6([u8; 16])
pub type AsPath = List<u32> where it.size <= 65_535
pub type Opaque = List<u8> where it.size <= 65_535

pub data Attributes {
  origin: Origin,
  next_hop: NextHop,
  med: u32?,
  local_pref: u32?,
  as_path: AsPath,
  communities: Communities,
  other: Opaque,  // any further attributes, which are compared byte for byte
}

pub fn read(edit input: Cursor) -> Attributes {
  origin = Origin.all.get(input.u8()) else fail Malformed {}
  next_hop: NextHop = match input.u8() {
    4 => :v4(read_array<4>(edit input))
    6 => :v6(read_array<16>(edit input))
    else => fail Malformed {}
  }

  med = read_optional(edit input)
  local_pref = read_optional(edit input)
  as_path = read_numbers(edit input)
  communities = Communities.of(read_numbers(edit input))
  other_size = input.be16()
  other = copy input.bytes(other_size)
  Attributes { origin, next_hop, med, local_pref, as_path, communities, other }
}

fn read_array<n>(edit input: Cursor) -> [u8; n] {
  var bytes: [u8; n] = [0; n]
  for edit byte in bytes { byte = input.u8() }
  bytes
}

fn read_optional(edit input: Cursor) -> u32? {
  match input.u8() {
    0 => none
    1 => input.be32()
    else => fail Malformed {}
  }
}

fn read_numbers(edit input: Cursor) -> List<u32> {
  claim if succeeds { result.size <= 65_535 }

  count = input.be16()
  if 4 * Int(count) > input.remaining() { fail Malformed {} }
  List.filled_by(count, _ => input.be32())
}

// Sets that match have the same bytes, and no others do, so these are also what's hashed.
pub fn Attributes.encode(self) -> List<u8> {
  var out: List<u8> = [u8(Int(@origin))]
  match @next_hop {
    :v4(address) => out.extend(concat([[4], address]))
    :v6(address) => out.extend(concat([[6], address]))
  }

  put_optional(edit out, @med)
  put_optional(edit out, @local_pref)
  put_numbers(edit out, @as_path)
  put_numbers(edit out, @communities.values)
  out.put_be16(u16(@other.size))
  out.extend(@other)
  out
}

fn put_optional(edit out: List<u8>, value: u32?) {
  out.push(u8(Int(value is not none)))
  if value is some(number) { out.put_be32(number) }
}

fn put_numbers(edit out: List<u8>, numbers: [u32]) {
  require numbers.size <= 65_535

  out.put_be16(u16(numbers.size))
  for number in numbers { out.put_be32(number) }
}
