// Which collector has each name.
import ./arrivals { Arrival }
import ./routes { Collector }
import ./sparse { PackedMap, ShrinkingMap }

pub type Name = List<u8> where 1 <= it.size <= 64

// The last connection to take a name.
data Holder { collector: Collector, arrival: Arrival }

pub type Names {
  by_name: PackedMap<List<u8>, Holder> = PackedMap(),
  by_collector: ShrinkingMap<Collector, Name> = ShrinkingMap(),
}
  // No two collectors have the same name.
  claim every who, name in @by_collector.map { @by_name.get(name)?.collector == who }
  claim every entry in @by_name.map.entries() {
    @by_collector.get(entry.value.collector) == entry.key
  }

pub fn Names.new() -> Names {
  claim every who: Collector { result.name_of(who) is none }

  Names {}
}

pub fn Names.name_of(self, collector: Collector) -> read Name? { @by_collector.get(collector) }

// When the connection that last took the name was opened, or none if the name isn't kept.
pub fn Names.arrival_of(self, name: Name) -> Arrival? {
  claim result is none or any who: Collector { @name_of(who) == name }
  claim every who: Collector {
    if @name_of(who) == name { result is not none }
  }

  holder = try @by_name.get(name)
  holder.arrival
}

// Returns the collector that had the name, and now has none.
pub fn Names.give(edit self, name: Name, collector: Collector, arrival: Arrival) -> Collector? {
  proved require @name_of(collector) is none
  claim every who: Collector { (result == who) == ((old self).name_of(who) == name) }
  claim every who: Collector {
    @name_of(who)
      == if who == collector {
        some(name)
      } else if result == who {
        none
      } else {
        (old self).name_of(who)
      }
  }

  claim every other: Name {
    @arrival_of(other) == if other == name { some(arrival) } else { (old self).arrival_of(other) }
  }

  earlier = @by_name.put(name, Holder { collector, arrival })?.collector
  if earlier is some(other) { @by_collector.remove(other) }
  @by_collector.put(collector, name)
  earlier
}

pub fn Names.forget(edit self, collector: Collector) {
  claim every who: Collector {
    @name_of(who) == if who == collector { none } else { (old self).name_of(who) }
  }

  claim every name: Name {
    @arrival_of(name) is none or @arrival_of(name) == (old self).arrival_of(name)
  }

  name = @by_collector.remove(collector) else return
  @by_name.remove(name)
}

// Returns up to `limit` names in byte order, starting after the given one, with their collectors.
pub fn Names.list(self, after: Name?, limit: Size) -> List<(Name, Collector)> {
  var found = List<(Name, Collector)>()
  for entry in @by_name.map.iter().greater_than(after else []) {
    invariant every entry in _rest.entries() { @name_of(entry.value.collector) == entry.key }

    if found.size == limit { break }
    found.push((entry.key, entry.value.collector))
  }

  found
}
