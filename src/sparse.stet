// Maps that give memory back. An ordinary one keeps the memory of entries that were removed, which
// could leave the server full with nothing in it. So use these for anything that grows with the
// stored data. Other modules can look through one's `map`, but only its methods can remove an
// entry.
import sorted { SortedMap }

pub type ShrinkingMap<K: Key, V> {
  pub readonly map: Map<K, V> = Map(),
  peak: Size = 0,  // the most entries that a removal has left in it, since it last shrank
}

pub fn ShrinkingMap.new<K: Key, V>() -> ShrinkingMap<K, V> { ShrinkingMap {} }

pub fn ShrinkingMap.get<K: Key, V>(self, key: K) -> edit V? { @map.get(key) }

pub fn ShrinkingMap.get_or_insert<K: Key + Copy, V>(edit self, key: K, take value: V) -> edit V {
  from key

  @map.get_or_insert(key, value)
}

pub fn ShrinkingMap.put<K: Key, V>(edit self, take key: K, take value: V) -> ignorable V? {
  @map.put(key, value)
}

// The last entry moves into the gap.
pub fn ShrinkingMap.remove<K: Key, V>(edit self, key: K) -> ignorable V? {
  removed = @map.swap_remove(key)
  @peak = max(@peak, @map.size)
  if is_worth_shrinking(@map.size, @peak) {
    @map.shrink_to_fit()
    @peak = @map.size
  }

  removed
}

// Shrinking copies the entries, so it waits until there are few enough for a full server to copy.
pub fn is_worth_shrinking(size: Size, peak: Size) -> Bool { size < peak / 8 }

// A SortedMap keeps each of its blocks until that's almost empty, so it can take a hundred times
// the room of its entries. This one copies them into full blocks once half as many have been
// removed as are left, which costs each removal two copies at most.
pub type PackedMap<K: Key + Ordered, V> {
  pub readonly map: SortedMap<K, V> = SortedMap.new(),
  removed: Size = 0,  // since it was last repacked
}
  claim @map.is_valid()

pub fn PackedMap.new<K: Key + Ordered, V>() -> PackedMap<K, V> { PackedMap {} }

pub fn PackedMap.get<K: Key + Ordered, V>(self, key: K) -> read V? { @map.get(key) }

pub fn PackedMap.put<K: Key + Ordered, V>(edit self, take key: K, take value: V) -> ignorable V? {
  @map.put(key, value)
}

pub fn PackedMap.remove<K: Key + Ordered + Copy, V: Copy>(edit self, key: K) {
  _ = @map.remove(key)
  @removed += 1
  if @removed < @map.size / 2 + min_removed { return }
  repack(edit @map)
  @removed = 0
}

// The room of fewer entries than this isn't worth the copying.
const min_removed = 2000

fn repack<K: Key + Ordered + Copy, V: Copy>(edit map: SortedMap<K, V>) {
  proved require map.is_valid()
  claim map.is_valid() and identical(map.entries(), (old map).entries())

  var packed = SortedMap<K, V>.new()
  for entry in map.iter() {
    invariant packed.is_valid() and packed.size + _rest.entries().size == map.size
    invariant identical(packed.entries(), map.entries()[..packed.size])
    invariant identical(_rest.entries(), map.entries()[packed.size..])

    spec at = packed.size
    prove identical(entry, map.entries()[at])
    proof goes_last(map.entries(), at)
    _ = packed.put(entry.key, entry.value)
    prove identical(packed.entries(), map.entries()[..at] + [map.entries()[at]])
  }

  map = packed
}

// Putting a map's entries in order adds each one at the end.
proof fn goes_last<K: Key + Ordered, V>(entries: [sorted.Entry<K, V>], at: Size) {
  require sorted.is_ascending(entries), at < entries.size
  claim identical(sorted.with_entry(entries[..at], entries[at]), entries[..at] + [entries[at]])

  all_are_below(entries[..at], entries[at].key)
}

proof fn all_are_below<K: Key + Ordered, V>(entries: [sorted.Entry<K, V>], key: K) {
  require every entry in entries { sorted.lt(entry.key, key) }
  claim sorted.count_below(entries, key) == entries.size

  if entries.size > 0 { all_are_below(entries[1..], key) }
}
