// Which of a named collector's routes are stale, and when each of those is due to be withdrawn.
//
// A route is known here by its position in the collector's Map. Every route has a slot from the
// start, so becoming stale or fresh takes no memory.

pub type Holds {
  pub readonly dues: List<MonotonicTime?> = [],  // none for a route that's fresh
  pub readonly stale: Size = 0,
  cursor: Size = 0,  // where the last search for due routes stopped
}
  claim @stale == @dues.count(due => due is not none)

pub fn Holds.new() -> Holds {
  claim result.dues.is_empty()

  Holds {}
}

// Adds fresh routes at the end, where a Map puts its new entries.
pub fn Holds.grow_to(edit self, size: Size) {
  claim @dues.size == max(size, (old @dues).size) and @stale == old @stale
  claim every at, due in @dues {
    due == if at < (old @dues).size { (old @dues)[at] } else { none }
  }

  @dues.grow_to(size, none)
}

// The last route moves into the gap, as it does in a Map.
pub fn Holds.swap_remove(edit self, at: Size) {
  proved require at < @dues.size
  claim @dues.size == (old @dues).size - 1 and @stale <= old @stale
  claim every other, due in @dues {
    due == (old @dues)[if other == at { @dues.size } else { other }]
  }

  if @dues.swap_remove(at) is not none { @stale -= 1 }
}

pub fn Holds.shrink_to_fit(edit self) {
  claim @dues == old @dues and @stale == old @stale

  @dues.shrink_to_fit()
}

pub fn Holds.refresh(edit self, at: Size) {
  proved require at < @dues.size
  claim @dues == (old @dues).with_item_at(at, none)

  if @dues[at].take() is not none { @stale -= 1 }
}

// A route that's already stale keeps its time.
pub fn Holds.make_stale(edit self, until: MonotonicTime) {
  claim @dues.size == (old @dues).size and @stale == @dues.size
  claim every at, due in @dues { due == ((old @dues)[at] else until) }

  if @stale == @dues.size { return }
  for edit due in @dues { due = due else until }
  @stale = @dues.size
}

// Makes every stale route due, whatever the time is.
pub fn Holds.make_due(edit self) {
  claim @dues.size == (old @dues).size and @stale == old @stale
  claim every at, due in @dues {
    due == if (old @dues)[at] is none { none } else { some(MonotonicTime.distant_past()) }
  }

  if @stale == 0 { return }
  for edit due in @dues {
    if due is not none { due = MonotonicTime.distant_past() }
  }
}

pub fn is_due(due: MonotonicTime?, now: MonotonicTime) -> Bool { due is some(time) and time <= now }

// Returns the positions of `limit` routes that are due, or of all of them if there are fewer.
pub fn Holds.find_due(edit self, now: MonotonicTime, limit: Size) -> List<Size> {
  claim @dues == old @dues and @stale == old @stale
  claim result.size <= limit and are_due(@dues, result, now)
  claim result.size == limit or every at, due in @dues {
    if is_due(due, now) { result.has(at) }
  }

  // It goes on from the last search, so that each batch doesn't pass the same fresh routes. It goes
  // backward, since a Map gives up its last entries most cheaply.
  var found = List<Size>()
  if @stale == 0 { return found }
  start = min(@cursor, @dues.size)
  search(@dues, 0, start, now, limit, edit found)
  search(@dues, start, @dues.size, now, limit, edit found)
  @cursor = if found.size == limit { found.last() else 0 } else { 0 }
  found
}

// These are the positions of different routes, which are all due.
pub spec fn are_due(dues: [MonotonicTime?], found: [Size], now: MonotonicTime) -> Bool {
  (every at in found { at < dues.size and is_due(dues[at], now) }) and every j in 0..found.size {
    every i in 0..j { found[i] != found[j] }
  }
}

fn search(
  dues: [MonotonicTime?],
  start: Size,
  end: Size,
  now: MonotonicTime,
  limit: Size,
  edit found: List<Size>,
) {
  proved require start <= end <= dues.size and found.size <= limit and are_due(dues, found, now)
  proved require every at in found { not start <= at < end }
  claim (old found).size <= found.size <= limit and are_due(dues, found, now)
  claim every at in found { start <= at < end or (old found).has(at) }
  claim every at in old found { found.has(at) }
  claim found.size == limit or every at in start..end {
    if is_due(dues[at], now) { found.has(at) }
  }

  for at in reverse start..end {
    if found.size == limit { return }
    if is_due(dues[at], now) { found.push(at) }
  }
}

// When the first of the stale routes is due.
pub fn Holds.earliest(self) -> MonotonicTime? {
  claim every due in @dues {
    if due is some(time) { result is some(soonest) and soonest <= time }
  }

  claim result is none or @dues.has(result)

  var first: MonotonicTime? = none
  if @stale == 0 { return first }
  for due in @dues {
    if due is some(time) { first = min(time, first else time) }
  }

  first
}
