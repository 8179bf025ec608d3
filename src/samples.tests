// Values that several files' tests use.
import crc
import cursor
import ./attributes { Attributes }
import ./communities { Communities }
import ./prefix { Prefix }
import ./sets { Hasher }

// Sets from here differ only in their communities.
pub fn tagged(communities: [u32]) -> Attributes {
  Attributes {
    origin: :igp,
    next_hop: :v4([192, 0, 2, 1]),
    med: none,
    local_pref: none,
    as_path: [65_000, 65_001],
    communities: Communities.of(copy communities),
    other: [],
  }
}

// Sets from here have the same label if they have the same tag. Any bytes that are followed by
// their own CRC-32, low byte first, have the same CRC-32 as any others that are.
pub fn twin(tag: u8, number: u32) -> Attributes {
  bytes = Attributes { ..tagged([number]), other: [0, 0, 0, 0, tag] }.encode()
  checksum = crc.crc32(0, bytes[..bytes.size - 5])
  Attributes { ..tagged([number]), other: concat([checksum.le_bytes(), [tag]]) }
}

// Returns the prefix `number`.0.0.0/8.
pub fn network(number: u8) -> Prefix {
  bytes = [4, 8, number]
  var input = cursor.new(bytes)
  prefix.read(edit input) catch _ { panic("that's a valid prefix") }
}

pub fn at(seconds: Int) -> MonotonicTime {
  MonotonicTime.distant_past() + Duration.from_seconds(seconds)
}

pub const real_hasher = Hasher { secret: [7; 16] }

// With this, every set has the same hash.
pub const colliding_hasher = Hasher { secret: [7; 16], mask: 0 }
