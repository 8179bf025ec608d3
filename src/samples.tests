// Values that several files' tests use.
import ./attributes { Attributes }
import ./communities { Communities }
import ./sets { Hasher }

// Sets from here differ only in their communities.
pub fn tagged(communities: [u32]) -> Attributes {
  Attributes {
    origin: :igp,
    next_hop: :v4([192, 0, 2, 1]),
    med: none,
    local_pref: none,
    as_path: [65_000, 65_001],
    communities: Communities.of(copy communities),
    other: [],
  }
}

pub const real_hasher = Hasher { secret: [7; 16] }

// With this, every set has the same hash.
pub const colliding_hasher = Hasher { secret: [7; 16], mask: 0 }
