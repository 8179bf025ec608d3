// The communities of an attribute set, in the one form in which they're compared and stored.

pub type Communities { pub readonly values: List<u32> } where values.size <= 65_535
  claim every j in 0..@values.size {
    every i in 0..j { @values[i] < @values[j] }
  }

// Sorts the communities, and removes the duplicates.
pub fn Communities.of(take sent: List<u32>) -> Communities {
  require sent.size <= 65_535

  // No community is lost or made up.
  claim every community: u32 { result.values.has(community) == (old sent).has(community) }

  sent.sort()
  sent.dedup()
  Communities { values: sent }
}

// Two lists match exactly when they have the same members, in any order and however often.
pub proof fn only_members_matter(a: List<u32>, b: List<u32>) {
  require a.size <= 65_535, b.size <= 65_535
  claim (Communities.of(a) == Communities.of(b))
    == every community: u32 { a.has(community) == b.has(community) }

  if every community: u32 { a.has(community) == b.has(community) } {
    same_members_sorted(Communities.of(a).values, Communities.of(b).values, (x, y) => x < y)
  }
}

expect Communities.of([7, 0xffff_ffff, 7, 0, 7]).values == [0, 7, 0xffff_ffff]
expect Communities.of([]).values.is_empty()
