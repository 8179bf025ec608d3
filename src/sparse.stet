// A Map keeps the memory of entries that were removed, which could leave the server full with
// nothing in it. So each Map that grows with the stored data is shrunk here, and each
// SortedMap is repacked.
import sorted { SortedMap }

// Shrinking copies the entries, so it waits until there are few enough for a full server to copy.
pub fn is_worth_shrinking(size: Size, peak: Size) -> Bool { size < peak / 8 }

// Call this after a removal. `peak` is the most entries that the Map has had since it last shrank.
pub fn shrink<K: Key, V>(edit map: Map<K, V>, edit peak: Size) {
  peak = max(peak, map.size)
  if not is_worth_shrinking(map.size, peak) { return }
  map.shrink_to_fit()
  peak = map.size
}

// Call this after a removal. A SortedMap keeps each of its blocks until that's almost empty, so it
// can take a hundred times the room of its entries. This copies them into full blocks once half as
// many have been removed as are left, which costs each removal two copies at most.
pub fn repack<K: Key + Ordered + Copy, V: Copy>(edit map: SortedMap<K, V>, edit removed: Size) {
  proved require map.is_valid()
  claim map.is_valid() and identical(map.entries(), (old map).entries())

  removed += 1
  if removed < map.size / 2 + min_removed { return }

  var packed = SortedMap<K, V>.new()
  for entry in map.iter() {
    invariant packed.is_valid() and packed.size + _rest.entries().size == map.size
    invariant identical(packed.entries(), map.entries()[..packed.size])
    invariant identical(_rest.entries(), map.entries()[packed.size..])

    spec at = packed.size
    prove identical(entry, map.entries()[at])
    proof map.is_ascending_when_valid()
    proof goes_last(map.entries(), at)
    _ = packed.put(entry.key, entry.value)
    prove identical(packed.entries(), map.entries()[..at] + [map.entries()[at]])
    prove packed.size == at + 1
  }

  map = packed
  removed = 0
}

// Putting a map's entries in order adds each one at the end.
proof fn goes_last<K: Key + Ordered, V>(entries: [sorted.Entry<K, V>], at: Size) {
  require sorted.is_ascending(entries), at < entries.size
  claim identical(sorted.with_entry(entries[..at], entries[at]), entries[..at] + [entries[at]])

  all_are_below(entries[..at], entries[at].key)
}

proof fn all_are_below<K: Key + Ordered, V>(entries: [sorted.Entry<K, V>], key: K) {
  require every entry in entries { sorted.lt(entry.key, key) }
  claim sorted.count_below(entries, key) == entries.size

  if entries.size > 0 { all_are_below(entries[1..], key) }
}

// The room of fewer entries than this isn't worth the copying.
const min_removed = 2000
