// Remembers which sets changed, in order. Only a set's latest change is kept, so the log is as long
// as the table, plus the sets that were freed most recently.
import ./sets { SetId }
import ./sparse { PackedMap, ShrinkingMap }

// Each change has the next version, starting from 1.
pub type Version = Size

// A count of 0 means that the set was freed.
pub data Change { id: SetId, count: Size }

// A reader has seen the changes up to `seen`. It began when the log was at `began`, so it never
// knew the sets that had been freed by then.
pub data Position { seen: Version, began: Version }

pub data Page { changes: List<Change>, next: Position, has_more: Bool }

pub type ChangeLog {
  pub readonly max_freed: Size,
  newest: Version = 0,
  entries: PackedMap<Version, Change> = PackedMap(),
  stored: ShrinkingMap<SetId, Version> = ShrinkingMap(),  // where each stored set is in `entries`
  freed: Deque<Version> = Deque(),  // where the freed ones are, oldest first
  forgotten: Version = 0,  // the newest of those that `freed` had no room for
  history: ProofOnly<SpecMap<SetId, Latest>> = proof_only(SpecMap<SetId, Latest>()),
}
  claim @forgotten <= @newest
  // Each set's latest change is in the log, unless it freed the set and has been forgotten.
  claim every id: SetId {
    @version_of(id) <= @newest
      and (@entries.get(@version_of(id)) == Change { id, count: @count_of(id) }
        or (@count_of(id) == 0 and @version_of(id) <= @forgotten))
  }
  // No count in the log is out of date.
  claim every version: Version {
    if @entries.get(version) is some(change) {
      0 < version <= @version_of(change.id)
        and change.count == if version == @version_of(change.id) { @count_of(change.id) } else { 0 }
    }
  }
  claim every id: SetId {
    @stored.get(id) == if @count_of(id) > 0 { some(@version_of(id)) } else { none }
  }
  // `freed` lists changes that freed a set, in order.
  claim every i in 0..@freed.size { @forgotten < @freed[i] <= @newest }
  claim every i in 0..@freed.size {
    @entries.get(@freed[i]) is some(change) and change.count == 0
  }
  claim every j in 0..@freed.size {
    every i in 0..j { @freed[i] < @freed[j] }
  }
  // Nothing is forgotten while there's room for it.
  claim @forgotten == 0 or @freed.size >= @max_freed

// A set's latest change. The proofs remember it even after the log has forgotten it.
data Latest { version: Version, count: Size }

// The count that was last recorded for the set, or 0 if none was.
pub spec fn ChangeLog.count_of(self, id: SetId) -> Size { @history.get(id)?.count else 0 }

spec fn ChangeLog.version_of(self, id: SetId) -> Version { @history.get(id)?.version else 0 }

pub fn ChangeLog.new(max_freed: Size) -> ChangeLog {
  claim result.max_freed == max_freed
  claim every id: SetId { result.count_of(id) == 0 }

  ChangeLog { max_freed }
}

pub fn ChangeLog.record(edit self, change: Change) {
  claim every id: SetId {
    @count_of(id) == if id == change.id { change.count } else { (old self).count_of(id) }
  }

  claim @continues(old self)
  claim if old @freed.size <= @max_freed { @freed.size <= @max_freed }

  @newest += 1
  @history =
    proof_only(@history.with_entry(change.id, Latest { version: @newest, count: change.count }))
  if @stored.put(change.id, @newest) is some(earlier) { @entries.remove(earlier) }

  @entries.put(@newest, change)
  if change.count > 0 { return }

  @stored.remove(change.id)
  @freed.push_back(@newest)
  if @freed.size > @max_freed { @forget_oldest() }
}

fn ChangeLog.forget_oldest(edit self) {
  require @freed.size > @max_freed
  claim identical(@history, old @history)
    and @newest == old @newest
    and @max_freed == old @max_freed
  claim @freed.size == old @freed.size - 1

  oldest = @freed.pop_front() else never
  prove oldest == (old @freed)[0]
  prove every i in 0..@freed.size { @freed[i] == (old @freed)[i + 1] }
  @entries.remove(oldest)
  @forgotten = oldest
}

// Reading from here lists every stored set, and goes on to the changes since.
pub fn ChangeLog.start(self) -> Position {
  claim not @refuses(result)
  claim every id: SetId { @keeps_up(result, id, 0) }

  Position { seen: 0, began: @newest }
}

// Returns up to `limit` changes, oldest first. Returns none if the reader may have missed a set
// being freed, or if the position is one that the log hasn't reached.
pub fn ChangeLog.read(self, from: Position, limit: Size) -> Page? {
  claim (result is none) == @refuses(from)
  claim if result is some(page) { @is_next_page(from, page) }
  claim if result is some(page) {
    page.changes.size <= limit and (not page.has_more or page.changes.size == limit)
  }

  if not @forgotten <= max(from.seen, from.began) <= @newest { return none }

  var changes = List<Change>(), next = from
  for entry in @entries.map.iter().greater_than(from.seen) {
    // The position only moves forward, and the page stays within its limit.
    invariant next.began == from.began
      and from.seen <= next.seen <= @newest
      and changes.size <= limit
    invariant every entry in _rest.entries() {
      next.seen < entry.key and @entries.get(entry.key) == entry.value
    }

    invariant every j in 0.._rest.entries().size {
      every i in 0..j { _rest.entries()[i].key < _rest.entries()[j].key }
    }

    invariant every id: SetId {
      if @is_unread(next, id) {
        any entry in _rest.entries() { entry.key == @version_of(id) }
      }
    }

    // A reader who stopped here, with the changes so far, would have missed nothing.
    invariant every id: SetId {
      every known: Size {
        if @keeps_up(from, id, known) { @keeps_up(next, id, count_after(changes, id, known)) }
      }
    }

    if entry.value.count == 0 and entry.key <= from.began { continue }
    if changes.size == limit { return Page { changes, next, has_more: true } }
    changes.push(entry.value)
    next.seen = entry.key
  }

  Page { changes, next: Position { ..from, seen: @newest }, has_more: false }
}

// ## What a reader knows
// A reader begins at `start`, and takes every count to be 0, so `keeps_up` is true of it. Each
// `record` and each page that it reads leave that true, and so the last page leaves it knowing
// every count. The only other way for a `read` to end is that it's refused.

// What a reader takes a set's count to be after these changes, if it took it to be `known` before.
pub spec fn count_after(changes: [Change], id: SetId, known: Size) -> Size {
  last = changes.last() else return known
  if last.id == id { last.count } else { count_after(changes[..changes.size - 1], id, known) }
}

// A reader at this position, who takes the set's count to be `known`, has missed nothing: it's
// right, or the set has a change that it has yet to read.
pub spec fn ChangeLog.keeps_up(self, position: Position, id: SetId, known: Size) -> Bool {
  max(position.seen, position.began) <= @newest
    and (known == @count_of(id) or @is_unread(position, id))
}

spec fn ChangeLog.is_unread(self, position: Position, id: SetId) -> Bool {
  position.seen < @version_of(id) and (@count_of(id) > 0 or position.began < @version_of(id))
}

pub spec fn ChangeLog.refuses(self, position: Position) -> Bool {
  not @forgotten <= max(position.seen, position.began) <= @newest
}

// A reader who has missed nothing still hasn't after this page, and after the last page it knows
// every count.
pub spec fn ChangeLog.is_next_page(self, from: Position, page: Page) -> Bool {
  not @refuses(page.next)
    and (page.changes.size == 0 or from.seen < page.next.seen)
    and every id: SetId {
      every known: Size {
        if @keeps_up(from, id, known) {
          @keeps_up(page.next, id, count_after(page.changes, id, known))
            and (page.has_more or count_after(page.changes, id, known) == @count_of(id))
        }
      }
    }
}

// Whoever had missed nothing in the earlier log has missed nothing in this one.
pub spec fn ChangeLog.continues(self, earlier: ChangeLog) -> Bool {
  @max_freed == earlier.max_freed and every position: Position {
    every id: SetId {
      every known: Size {
        if earlier.keeps_up(position, id, known) { @keeps_up(position, id, known) }
      }
    }
  }
}

// A reader is refused only if the log has forgotten a change that came after its position, and
// `max_freed` more sets have been freed since that one.
pub proof fn refuses_only_far_behind(log: ChangeLog, position: Position) {
  require log.refuses(position), max(position.seen, position.began) <= log.newest
  claim max(position.seen, position.began) < log.forgotten and log.freed.size >= log.max_freed
  claim every version in log.freed {
    log.forgotten < version and log.entries.get(version) is some(change) and change.count == 0
  }
}
