// An IPv4 or IPv6 prefix, and its bytes.
import cursor { Cursor }
import ./attributes { Malformed }

// The bits of `address` past `length` are 0, so a prefix has only one spelling.
pub type Prefix { is_v6: Bool, length: u8, address: [u8; 16] }

pub fn read(edit input: Cursor) -> Prefix {
  claim succeeds == starts_with_prefix(old input.rest)
  claim if succeeds {
    result.is_read_from(old input.rest)
      and input.rest == (old input.rest)[wire_size(old input.rest)..]
  }

  is_v6 = match input.u8() {
    4 => false
    6 => true
    else => fail Malformed {}
  }

  length = input.u8()
  if length > (if is_v6 { 128 } else { 32 }) { fail Malformed {} }

  var address: [u8; 16] = [0; 16]
  whole_bytes = Int(length) / 8
  for index in 0..whole_bytes {
    invariant 2 + index <= (old input.rest).size and input.rest == (old input.rest)[2 + index..]
    invariant every at in 0..16 {
      address[at] == if at < index { (old input.rest)[2 + at] } else { 0 }
    }

    address[index] = input.u8()
  }

  // As in BGP, the last byte's spare bits are ignored.
  bits_left = Int(length) % 8
  if bits_left > 0 { address[whole_bytes] = input.u8() & ~(u8(0xff) >> bits_left) }
  Prefix { is_v6, length, address }
}

// A prefix is sent as a family, a length in bits, and just enough bytes to hold those bits.
pub spec fn starts_with_prefix(wire: [u8]) -> Bool {
  wire.size >= 2
    and ((wire[0] == 4 and wire[1] <= 32) or (wire[0] == 6 and wire[1] <= 128))
    and wire.size >= wire_size(wire)
}

pub spec fn wire_size(wire: [u8]) -> Int { 2 + (Int(wire.get(1) else 0) + 7) / 8 }

// A byte of the address that was sent, with only the bits that the prefix's length covers.
spec fn address_byte(wire: [u8], at: Int) -> Int {
  covered = Int(wire.get(1) else 0) - 8 * at
  byte = Int(wire.get(2 + at) else 0)
  if covered <= 0 {
    0
  } else if covered >= 8 {
    byte
  } else {
    (byte >> (8 - covered)) << (8 - covered)
  }
}

pub spec fn Prefix.is_read_from(self, wire: [u8]) -> Bool {
  starts_with_prefix(wire)
    and @is_v6 == (wire[0] == 6)
    and @length == wire[1]
    and every at in 0..16 { @address[at] == address_byte(wire, at) }
}

// Two prefixes are one route exactly when they were sent with the same family, length and bits.
pub proof fn stay_apart(a: Prefix, a_wire: [u8], b: Prefix, b_wire: [u8]) {
  require a.is_read_from(a_wire), b.is_read_from(b_wire)
  claim (a == b)
    == (a_wire[0] == b_wire[0]
      and a_wire[1] == b_wire[1]
      and every at in 0..16 { address_byte(a_wire, at) == address_byte(b_wire, at) })
}
