// Which collector has each name.
import sorted { SortedMap }
import ./routes { Collector }
import ./sparse

pub type Name = List<u8> where 1 <= it.size <= 64

pub type Names {
  by_name: SortedMap<List<u8>, Collector> = SortedMap.new(),
  by_collector: Map<Collector, Name> = Map(),
  peak: Size = 0,
}
  claim @by_name.is_valid()
  // No two collectors have the same name.
  claim every who, name in @by_collector { @by_name.get(name) == who }
  claim every entry in @by_name.entries() { @by_collector.get(entry.value) == entry.key }

pub fn Names.new() -> Names {
  claim every who: Collector { result.name_of(who) is none }

  Names {}
}

pub fn Names.name_of(self, collector: Collector) -> read Name? { @by_collector.get(collector) }

// Returns the collector that had the name, and now has none.
pub fn Names.give(edit self, name: Name, collector: Collector) -> Collector? {
  proved require @name_of(collector) is none
  claim every who: Collector { (result == who) == ((old self).name_of(who) == name) }
  claim every who: Collector {
    @name_of(who)
      == if who == collector {
        some(name)
      } else if result == who {
        none
      } else {
        (old self).name_of(who)
      }
  }

  earlier = @by_name.put(name, collector)
  if earlier is some(other) { @by_collector.swap_remove(other) }
  @by_collector[collector] = name
  earlier
}

pub fn Names.forget(edit self, collector: Collector) {
  claim every who: Collector {
    @name_of(who) == if who == collector { none } else { (old self).name_of(who) }
  }

  name = @by_collector.swap_remove(collector) else return
  sparse.shrink(edit @by_collector, edit @peak)
  _ = @by_name.remove(name)
}

// Returns up to `limit` names in byte order, starting after the given one, with their collectors.
pub fn Names.list(self, after: Name?, limit: Size) -> List<(Name, Collector)> {
  var found = List<(Name, Collector)>()
  for entry in @by_name.iter().greater_than(after else []) {
    if found.size == limit { break }
    found.push((entry.key, entry.value))
  }

  found
}
