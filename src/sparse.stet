// A Map keeps the memory of entries that were removed, which could leave the server full with
// nothing in it. So each Map that grows with the stored data is shrunk here.

// Call this after a removal. `peak` is the most entries that the Map has had since it last shrank.
// Shrinking copies the entries, so it waits until there are few enough for a full server to copy.
pub fn shrink<K: Key, V>(edit map: Map<K, V>, edit peak: Size) {
  peak = max(peak, map.size)
  if map.size >= peak / 8 { return }
  map.shrink_to_fit()
  peak = map.size
}
