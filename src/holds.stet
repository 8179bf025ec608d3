// Which of a named collector's routes are stale, and when each of those is due to be withdrawn.
//
// A route is known here by its position in the collector's Map. Every route has a slot from the
// start, so becoming stale or fresh takes no memory.

pub type Holds {
  pub readonly dues: List<MonotonicTime?> = [],  // none for a route that's fresh
  pub readonly stale: Size = 0,
}
  claim @stale == @dues.count(due => due is not none)

pub fn Holds.new() -> Holds {
  claim result.dues.is_empty()

  Holds {}
}

// Adds fresh routes at the end, where a Map puts its new entries.
pub fn Holds.grow_to(edit self, size: Size) {
  claim @dues.size == max(size, (old @dues).size) and @stale == old @stale
  claim every at, due in @dues {
    due == if at < (old @dues).size { (old @dues)[at] } else { none }
  }

  @dues.grow_to(size, none)
}

// The last route moves into the gap, as it does in a Map.
pub fn Holds.swap_remove(edit self, at: Size) {
  proved require at < @dues.size
  claim @dues.size == (old @dues).size - 1 and @stale <= old @stale
  claim every other, due in @dues {
    due == (old @dues)[if other == at { @dues.size } else { other }]
  }

  if @dues.swap_remove(at) is not none { @stale -= 1 }
}

pub fn Holds.shrink_to_fit(edit self) {
  claim @dues == old @dues and @stale == old @stale

  @dues.shrink_to_fit()
}

pub fn Holds.refresh(edit self, at: Size) {
  proved require at < @dues.size
  claim @dues == (old @dues).with_item_at(at, none)

  if @dues[at].take() is not none { @stale -= 1 }
}

// A route that's already stale keeps its time.
pub fn Holds.make_stale(edit self, until: MonotonicTime) {
  claim @dues.size == (old @dues).size and @stale == @dues.size
  claim every at, due in @dues { due == ((old @dues)[at] else until) }

  if @stale == @dues.size { return }
  for edit due in @dues { due = due else until }
  @stale = @dues.size
}
