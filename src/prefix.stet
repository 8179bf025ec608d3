// An IPv4 or IPv6 prefix, and its bytes.
import cursor { Cursor }
import ./attributes { Malformed }

// The bits of `address` past `length` are 0, so a prefix has only one spelling.
pub type Prefix { is_v6: Bool, length: u8, address: [u8; 16] }

pub fn read(edit input: Cursor) -> Prefix {
  is_v6 = match input.u8() {
    4 => false
    6 => true
    else => fail Malformed {}
  }

  length = input.u8()
  if length > (if is_v6 { 128 } else { 32 }) { fail Malformed {} }

  var address: [u8; 16] = [0; 16]
  whole_bytes = Int(length) / 8
  for index in 0..whole_bytes { address[index] = input.u8() }

  // As in BGP, the last byte's spare bits are ignored.
  bits_left = Int(length) % 8
  if bits_left > 0 { address[whole_bytes] = input.u8() & ~(u8(0xff) >> bits_left) }
  Prefix { is_v6, length, address }
}
