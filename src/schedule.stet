// When each collector that has stale routes is next swept.
import ./routes { Collector }
import ./sparse { PackedMap, ShrinkingMap }

pub type Schedule {
  turns: ShrinkingMap<Collector, MonotonicTime> = ShrinkingMap(),
  in_order: PackedMap<(MonotonicTime, Collector), ()> = PackedMap(),
  // The latest time that `pop_due` was given.
  pub readonly clock: MonotonicTime = MonotonicTime.distant_past(),
}
  claim every who, time in @turns.map { @in_order.map.has((time, who)) }
  claim every entry in @in_order.map.entries() { @turns.get(entry.key.1) == entry.key.0 }

pub fn Schedule.new() -> Schedule {
  claim every who: Collector { result.turn_of(who) is none }

  Schedule {}
}

pub spec fn Schedule.turn_of(self, collector: Collector) -> MonotonicTime? { @turns.get(collector) }

// The collector's turn comes by this time, or has already come.
pub spec fn Schedule.comes_by(self, collector: Collector, time: MonotonicTime) -> Bool {
  @turn_of(collector) is some(turn) and turn <= max(time, @clock)
}

pub fn Schedule.next_turn(self) -> MonotonicTime? {
  claim every who: Collector {
    if @turn_of(who) is some(turn) { result is some(first) and first <= turn }
  }

  (try @in_order.map.first()).key.0
}

// Gives the collector a turn at this time, unless it has an earlier one. If the time has passed, it
// goes behind those that are already waiting, so that one with millions of routes holds nobody up.
pub fn Schedule.add(edit self, collector: Collector, time: MonotonicTime) {
  claim @comes_by(collector, time) and @clock == old @clock
  claim if (old self).turn_of(collector) is some(turn) { @comes_by(collector, turn) }
  claim if (old self).turn_of(collector) is none { @turn_of(collector) == max(time, @clock) }
  claim every who: Collector { who == collector or @turn_of(who) == (old self).turn_of(who) }

  wanted = max(time, @clock)
  turn = min(wanted, @remove(collector) else wanted)
  @turns.put(collector, turn)
  @in_order.put((turn, collector), ())
}

// Returns the turn that the collector had.
pub fn Schedule.remove(edit self, collector: Collector) -> ignorable MonotonicTime? {
  claim result == (old self).turn_of(collector) and @clock == old @clock
  claim every who: Collector {
    @turn_of(who) == if who == collector { none } else { (old self).turn_of(who) }
  }

  turn = try @turns.remove(collector)
  @in_order.remove((turn, collector))
  turn
}

// Removes and returns the collector that has waited longest, if any turn has come.
pub fn Schedule.pop_due(edit self, now: MonotonicTime) -> Collector? {
  claim @clock == max(old @clock, now)
  claim every who: Collector {
    if (old self).comes_by(who, now) { result is not none }
  }

  claim if result is some(who) { (old self).comes_by(who, now) }
  claim every who: Collector {
    @turn_of(who) == if result == who { none } else { (old self).turn_of(who) }
  }

  @clock = max(@clock, now)
  (turn, collector) = (try @in_order.map.first()).key
  if turn > @clock { return none }
  @remove(collector)
  collector
}
