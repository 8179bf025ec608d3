// Remembers which sets changed, in order. Only a set's latest change is kept, so the log is as long
// as the table, plus the sets that were freed most recently.
import sorted { SortedMap }
import ./sets { SetId }

// Each change has the next version, starting from 1.
pub type Version = Size

// A count of 0 means that the set was freed.
pub data Change { id: SetId, count: Size }

// A reader has seen the changes up to `seen`. It began when the log was at `began`, so it never
// knew the sets that had been freed by then.
pub data Position { seen: Version, began: Version }

pub data Page { changes: List<Change>, next: Position, has_more: Bool }

pub type ChangeLog {
  max_freed: Size,
  newest: Version = 0,
  entries: SortedMap<Version, Change> = SortedMap.new(),
  stored: Map<SetId, Version> = Map(),  // where each stored set is in `entries`
  freed: Deque<Version> = Deque(),      // where the freed ones are, oldest first
  forgotten: Version = 0,               // the newest of those that `freed` had no room for
}

pub fn ChangeLog.new(max_freed: Size) -> ChangeLog { ChangeLog { max_freed } }

pub fn ChangeLog.record(edit self, change: Change) {
  @newest += 1
  if @stored.put(change.id, @newest) is some(earlier) { _ = @entries.remove(earlier) }
  _ = @entries.put(@newest, change)
  if change.count > 0 { return }

  @stored.swap_remove(change.id)
  @freed.push_back(@newest)
  if @freed.size > @max_freed and @freed.pop_front() is some(oldest) {
    _ = @entries.remove(oldest)
    @forgotten = oldest
  }
}

// Reading from here lists every stored set, and goes on to the changes since.
pub fn ChangeLog.start(self) -> Position { Position { seen: 0, began: @newest } }

// Returns up to `limit` changes, oldest first. Returns none if the reader may have missed a set
// being freed, or if the position is one that the log hasn't reached.
pub fn ChangeLog.read(self, from: Position, limit: Size) -> Page? {
  if not @forgotten <= max(from.seen, from.began) <= @newest { return none }

  var changes = List<Change>(), next = from
  for entry in @entries.iter().greater_than(from.seen) {
    if entry.value.count == 0 and entry.key <= from.began { continue }
    if changes.size == limit { return Page { changes, next, has_more: true } }
    changes.push(entry.value)
    next.seen = entry.key
  }

  Page { changes, next: Position { ..from, seen: @newest }, has_more: false }
}
